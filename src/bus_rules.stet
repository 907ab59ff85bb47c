// The rules of the reshuffle, stated for the claims in bus.stet. None of this is built. It shares
// only the table of moods with the code, so that one slip can't change both.
part of bus

// Whether `rider` is who sits in this seat. It's none for an empty seat, and past either end.
spec fn Bus.has_in(self, seat: Int, rider: Rider?) -> Bool {
  if 0 <= seat < @seats.size { @seats[seat] == rider } else { rider is none }
}

spec fn Bus.mood_in(self, seat: Int) -> Mood? {
  if 0 <= seat < @seats.size and @seats[seat] is some(rider) { rider.mood } else { none }
}

// The discomfort of a mood in the seat `to`, with the seat `from` empty.
spec fn Bus.unease(self, mood: Mood, from: Int, to: Int) -> Int {
  discomfort(
    mood,
    if to - 1 == from { none } else { @mood_in(to - 1) },
    if to + 1 == from { none } else { @mood_in(to + 1) },
  )
}

spec fn Bus.is_better(self, mood: Mood, from: Int, to: Int) -> Bool {
  0 <= to < @seats.size
    and @seats[to] is none
    and @unease(mood, from, to) < @unease(mood, from, from)
}

spec fn Bus.has_better_seat(self, mood: Mood, from: Int) -> Bool {
  any to in 0..@seats.size { @is_better(mood, from, to) }
}

// The nearest better seat, with ties going toward the front.
spec fn Bus.is_first_choice(self, mood: Mood, from: Int, to: Int) -> Bool {
  @is_better(mood, from, to) and every other in 0..@seats.size {
    if @is_better(mood, from, other) {
      (to - from).abs() < (other - from).abs()
        or ((to - from).abs() == (other - from).abs() and to <= other)
    }
  }
}

// Whether `other` is a second better seat, just as near as `to`.
spec fn Bus.is_tie(self, mood: Mood, from: Int, to: Int, other: Int) -> Bool {
  other != to and (other - from).abs() == (to - from).abs() and @is_better(mood, from, other)
}

spec fn Bus.can_change(self, seat: Int) -> Bool {
  0 <= seat < @seats.size
    and @seats[seat] is some(rider)
    and (@mood_in(seat - 1) == rule_for(rider.mood).beside
      or @mood_in(seat + 1) == rule_for(rider.mood).beside)
    and every step in @steps {
      step.rider.passenger != rider.passenger or step.action is :move(_)
    }
}

spec fn Bus.can_move(self, seat: Int) -> Bool {
  0 <= seat < @seats.size
    and @seats[seat] is some(rider)
    and @has_better_seat(rider.mood, seat)
    and every step in @steps {
      step.rider.passenger != rider.passenger or step.action is :change(_)
    }
}

pub spec fn Bus.is_settled(self) -> Bool {
  every seat in 0..@seats.size { not @can_change(seat) and not @can_move(seat) }
}

// Whether the rules call for this step next, and all that it gives as its reason is true.
spec fn Bus.is_due(self, step: Step) -> Bool {
  seat = step.seat
  seat < @seats.size and @seats[seat] == step.rider and match step.action {
    :change(cause) => @can_change(seat)
      and (every earlier in 0..seat { not @can_change(earlier) })
      and cause.mood == rule_for(step.rider.mood).beside
      and @has_in(if @mood_in(seat - 1) == cause.mood { seat - 1 } else { seat + 1 }, cause)
    :move(move) => @can_move(seat)
      and (every other in 0..@seats.size { not @can_change(other) })
      and (every earlier in 0..seat { not @can_move(earlier) })
      and @is_first_choice(step.rider.mood, seat, move.to)
      and @has_in(seat - 1, move.ahead)
      and @has_in(seat + 1, move.behind)
      and if move.tied_with is some(other) {
        other > move.to and @is_tie(step.rider.mood, seat, move.to, other)
      } else {
        every other in 0..@seats.size { not @is_tie(step.rider.mood, seat, move.to, other) }
      }
  }
}

// The rules never leave a choice of steps.
pub proof fn one_step_is_due(bus: Bus, one: Step, other: Step) {
  require bus.is_due(one), bus.is_due(other)

  claim one == other
}

// Whether the seats are those of `before`, with just this step taken.
spec fn Bus.follows(self, before: Bus, step: Step) -> Bool {
  @seats.size == before.seats.size and every seat in 0..@seats.size {
    match step.action {
      :change(_) if seat == step.seat => @seats[seat] is some(rider)
        and rider.passenger == step.rider.passenger
        and rider.mood == rule_for(step.rider.mood).becomes
      :move(_) if seat == step.seat => @seats[seat] is none
      :move(move) if seat == move.to => @seats[seat] == step.rider
      else => @seats[seat] == before.seats[seat]
    }
  }
}

// Whether this is `before`, with the step that's due recorded and taken, and nothing else changed.
pub spec fn Bus.is_step_after(self, before: Bus) -> Bool {
  @steps.last() is some(step)
    and @steps == before.steps + [step]
    and before.is_due(step)
    and @follows(before, step)
}

// Whether some number of steps, which may be none, lead here from `before`.
pub spec fn Bus.is_steps_after(self, before: Bus) -> Bool {
  decreases @steps.size

  claim if result {
    self == before or (@steps.size > before.steps.size and not before.is_settled())
  }

  self == before
    or any previous: Bus { @is_step_after(previous) and previous.is_steps_after(before) }
}

proof fn one_bus_is_next(before: Bus, one: Bus, other: Bus) {
  require one.is_step_after(before), other.is_step_after(before)

  claim one == other

  // Both took the same step, and it decides every seat.
  one_step_is_due(before, one.steps[one.steps.size - 1], other.steps[other.steps.size - 1])
}

// Of two buses that come from the same start, the one with more steps has passed through the other.
pub proof fn steps_never_fork(start: Bus, earlier: Bus, later: Bus) {
  require earlier.is_steps_after(start), later.is_steps_after(start)
  require earlier.steps.size <= later.steps.size
  decreases earlier.steps.size + later.steps.size

  claim later.is_steps_after(earlier)

  if earlier == start { return }
  if earlier.steps.size < later.steps.size {
    prove every previous: Bus {
      if later.is_step_after(previous) and previous.is_steps_after(start) {
        previous.is_steps_after(earlier)
      }
    } by {
      steps_never_fork(start, earlier, previous)
    }
  } else {
    prove every one: Bus, other: Bus {
      if earlier.is_step_after(one)
          and one.is_steps_after(start)
          and later.is_step_after(other)
          and other.is_steps_after(start) {
        earlier == later
      }
    } by {
      steps_never_fork(start, one, other)
      one_bus_is_next(one, earlier, later)
    }
  }
}

// Each step uses up one passenger's change or their move.
pub proof fn steps_are_few(bus: Bus) {
  claim bus.steps.size <= 2 * max_passengers

  pigeonhole_in_range(
    bus.steps,
    step => 2 * step.rider.passenger + (if step.action is :move(_) { 1 } else { 0 }),
    0,
    2 * max_passengers,
  )
}
