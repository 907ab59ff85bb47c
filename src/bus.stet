// The seats, and the reshuffle that follows boarding. Seat 0 is at the front.
part bus_rules

import ./moods { Discomfort, Mood, discomfort, rule_for }

// This many tickets fit across a screen of 80 columns.
pub const max_passengers = 8

// A passenger's place in the order of boarding.
pub type Passenger = Int where 0 <= it < max_passengers

pub data Rider { passenger: Passenger, mood: Mood }

// One step of a reshuffle. `rider` and `seat` are as they were before it.
pub data Step { rider: Rider, seat: Size, action: Action }

pub type Action = change(cause: Rider) | move(Move)

// `ahead` and `behind` are the neighbors that the mover leaves. `tied_with` is a seat further back
// that was as near and also better.
pub data Move { to: Size, ahead: Rider?, behind: Rider?, tied_with: Size? }

// Why someone who is uncomfortable on a settled bus stays where they are.
pub type Excuse = has_moved | no_better_seat

pub type Bus {
  pub readonly seats: List<Rider?>,
  // What has happened since the bus came to this stop.
  pub readonly steps: List<Step> = [],
}
  // Nobody is in two seats.
  claim every a in 0..@seats.size, b in 0..@seats.size {
    if @seats[a] is some(one) and @seats[b] is some(other) and a != b {
      one.passenger != other.passenger
    }
  }
  // Nobody moves twice at one stop, or changes mood twice.
  claim every later in 0..@steps.size, earlier in 0..later {
    @steps[earlier].rider.passenger != @steps[later].rider.passenger
      or (@steps[earlier].action is :move(_)) != (@steps[later].action is :move(_))
  }

pub fn Bus.new(seat_count: Size) -> Bus { Bus { seats: List.filled(seat_count, none) } }

// Returns none for an empty seat, and for one past either end of the bus.
pub fn Bus.rider_at(self, seat: Int) -> Rider? {
  if 0 <= seat < @seats.size { @seats[seat] } else { none }
}

pub fn Bus.is_free(self, seat: Int) -> Bool { 0 <= seat < @seats.size and @seats[seat] is none }

pub spec fn Bus.carries(self, passenger: Int) -> Bool {
  any seat in 0..@seats.size { @seats[seat] is some(rider) and rider.passenger == passenger }
}

pub fn Bus.seat_of(self, passenger: Passenger) -> Size? {
  @seats.find_where(seat => seat is some(rider) and rider.passenger == passenger)
}

pub fn Bus.board(edit self, rider: Rider, seat: Size) {
  proved require @is_free(seat), not @carries(rider.passenger)

  claim @seats.size == (old @seats).size and @seats[seat] == rider
  claim every other in 0..@seats.size { other == seat or @seats[other] == (old @seats)[other] }

  @seats[seat] = rider
}

// Returns the mood in which the passenger steps off.
pub fn Bus.let_off(edit self, passenger: Passenger) -> Mood {
  proved require @carries(passenger)

  claim @seats.size == (old @seats).size and every seat in 0..@seats.size {
    if (old @seats)[seat] is some(rider) and rider.passenger == passenger {
      @seats[seat] is none and result == rider.mood
    } else {
      @seats[seat] == (old @seats)[seat]
    }
  }

  claim every other: Int {
    @carries(other) == (other != passenger and (old self).carries(other))
  }

  seat = @seat_of(passenger) else panic("only someone who has boarded is let off")
  rider = @seats[seat] else panic("seat_of finds a seat that's taken")
  @seats[seat] = none
  rider.mood
}

// At a new stop, everyone may change and move again.
pub fn Bus.start_stop(edit self) { @steps.clear() }

fn Bus.has_changed(self, passenger: Passenger) -> Bool {
  @steps.any(step => step.rider.passenger == passenger and step.action is :change(_))
}

fn Bus.has_moved(self, passenger: Passenger) -> Bool {
  @steps.any(step => step.rider.passenger == passenger and step.action is :move(_))
}

// The neighbor who would change the mood of whoever is in `seat`. The one ahead is named if both
// would.
fn Bus.cause_of_change(self, seat: Size) -> Rider? {
  rider = try @rider_at(seat)
  if @has_changed(rider.passenger) { return none }
  wanted = rule_for(rider.mood).beside
  if @rider_at(seat - 1) is some(ahead) and ahead.mood == wanted { return ahead }
  if @rider_at(seat + 1) is some(behind) and behind.mood == wanted { return behind }
  none
}

// How a passenger in this mood would like the seat `to`, once they had left the seat `from`.
pub fn Bus.discomfort_at(self, mood: Mood, from: Size, to: Size) -> Discomfort {
  ahead = if to - 1 == from { none } else { @rider_at(to - 1) }
  behind = if to + 1 == from { none } else { @rider_at(to + 1) }
  discomfort(mood, ahead?.mood, behind?.mood)
}

fn Bus.suits_better(self, mood: Mood, from: Size, to: Int) -> Bool {
  @is_free(to) and @discomfort_at(mood, from, to) < @discomfort_at(mood, from, from)
}

fn Bus.nearest_better_seat(self, mood: Mood, from: Size) -> Size? {
  require from < @seats.size

  claim if result is some(to) {
    @is_first_choice(mood, from, to)
  } else {
    not @has_better_seat(mood, from)
  }

  for distance in 0..@seats.size {
    invariant every seat in 0..@seats.size {
      if (seat - from).abs() < distance { not @is_better(mood, from, seat) }
    }

    if @suits_better(mood, from, from - distance) { return from - distance }
    if @suits_better(mood, from, from + distance) { return from + distance }
  }

  none
}

// The move that whoever is in `seat` would make.
fn Bus.move_from(self, seat: Size) -> Move? {
  rider = try @rider_at(seat)
  if @has_moved(rider.passenger) { return none }
  to = try @nearest_better_seat(rider.mood, seat)
  opposite = seat + (seat - to)
  Move {
    to,
    ahead: @rider_at(seat - 1),
    behind: @rider_at(seat + 1),
    tied_with: if @suits_better(rider.mood, seat, opposite) { opposite } else { none },
  }
}

// Moods change before anyone moves, and the front goes first. Returns none once the bus has
// settled.
pub fn Bus.next_step(self) -> Step? uses nothing {
  claim if result is some(step) { @is_due(step) } else { @is_settled() }

  for seat, occupant in @seats {
    if occupant is some(rider) and @cause_of_change(seat) is some(cause) {
      return Step { rider, seat, action: :change(cause) }
    }
  }

  for seat, occupant in @seats {
    if occupant is some(rider) and @move_from(seat) is some(move) {
      return Step { rider, seat, action: :move(move) }
    }
  }

  none
}

// Returns none for an empty seat, and for someone who is comfortable.
pub fn Bus.excuse_for(self, seat: Size) -> Excuse? {
  proved require seat < @seats.size and @is_settled()

  claim if @seats[seat] is some(rider) and @unease(rider.mood, seat, seat) > 0 {
    moved = any step in @steps {
      step.rider.passenger == rider.passenger and step.action is :move(_)
    }

    if moved {
      result == :has_moved
    } else {
      result == :no_better_seat and not @has_better_seat(rider.mood, seat)
    }
  } else {
    result is none
  }

  rider = try @seats[seat]
  if @discomfort_at(rider.mood, seat, seat) == 0 { return none }
  if @has_moved(rider.passenger) { :has_moved } else { :no_better_seat }
}

// Takes the next step. Returns false if the bus had already settled.
pub fn Bus.advance(edit self) -> Bool {
  claim result == not (old self).is_settled()
  claim if not result { self == old self }

  // The step that's recorded is the one that the rules call for, and it's all that happens.
  claim if result { @is_step_after(old self) }

  // Nobody vanishes or appears.
  claim every passenger: Passenger { @carries(passenger) == (old self).carries(passenger) }

  // Someone who is comfortable keeps their seat.
  claim @seats.size == (old @seats).size and every seat in 0..@seats.size {
    if (old @seats)[seat] is some(rider) and (old self).unease(rider.mood, seat, seat) == 0 {
      @seats[seat] is some(now) and now.passenger == rider.passenger
    }
  }

  step = @next_step() else return false
  match step.action {
    :change(_) => @seats[step.seat] = Rider {
      ..step.rider,
      mood: rule_for(step.rider.mood).becomes,
    }
    :move(move) => {
      @seats[step.seat] = none
      @seats[move.to] = step.rider
    }
  }

  @steps.push(step)
  true
}

pub fn Bus.settle(edit self) {
  claim terminates
  claim @is_settled() and @is_steps_after(old self)
  claim @seats.size == (old @seats).size and (old @steps).is_prefix_of(@steps)
  claim every passenger: Passenger { @carries(passenger) == (old self).carries(passenger) }

  while @advance() {
    decreases 2 * max_passengers - @steps.size

    proof steps_are_few(self)
  }
}
