// A route as the player has it: the attempt that's under way, and what's remembered from earlier
// ones. It knows nothing about the screen.
part game_rules, game_saving

import ./bus { max_passengers, steps_are_few }
import ./ride { Ride, only_the_seat_is_chosen }
import ./route { Route }
import ./solver { can_be_won, is_winning_seat }

// A reply to the player, which takes the place of the prompt.
pub type Notice = seat_taken(Size) | no_such_seat(Size) | nothing_to_undo | hint(Hint)

pub type Hint = take_seat(Size) | undo_seats(Int)

// One try at a route: the ride as it is now, the cursor, and the way that it came.
pub type Attempt {
  pub readonly ride: Ride,
  pub readonly cursor: Size = 0,
  // The ride as it was before each seating, step and drive, oldest first.
  past: List<Ride> = [],
}
  // Whatever was undone, paused or skipped, the ride has come from the route's start by the rules.
  claim leads_to(@past, @ride)

  // The cursor is on a seat, and while someone is waiting, on a free one.
  claim can_have_cursor(@ride, @cursor)

// The ride at this moment. Moment 0 is the route's start, and each seating, step or drive leads to
// the next, so the last is `past.size`, which is now.
fn Attempt.ride_at(self, moment: Size) -> read Ride { @past.get(moment) else @ride }

// The other claims use `ride_at` too, so they couldn't catch a slip in it.
claim every attempt: Attempt, moment: Size {
  attempt.ride_at(moment)
    == if moment < attempt.past.size { attempt.past[moment] } else { attempt.ride }
}

pub type Game {
  pub readonly current: Attempt,
  pub readonly notice: Notice? = none,
  // While this is true, the reshuffle waits for the player to take each step.
  pub readonly is_paused: Bool = false,
  // Whether this route has ever been won. Undoing or restarting doesn't take that away.
  pub readonly was_won: Bool = false,
  // What a restart took away, which undoing it puts back. It's kept until someone is seated.
  before_restart: Attempt? = none,
  // The seat that was last chosen for each passenger who has ever been seated, in ticket order.
  last_seats: List<Size> = [],
}
  // The attempt before a restart is kept, untouched, for just as long as nobody has been seated.
  claim if @before_restart is some(kept) {
    kept.ride.route == @current.ride.route and @current.ride.boarded == 0 and kept.ride.boarded > 0
  }

  claim every method {
    if (old @before_restart) is not none and @current.ride.boarded == 0 {
      @before_restart == old @before_restart
    }
  }

  // The remembered seats are the route's, and are those that were chosen for everyone seated in
  // either attempt.
  claim @last_seats.size <= @current.ride.route.tickets.size
  claim every seat in @last_seats { seat < @current.ride.route.seat_count }
  claim every attempt in [@current, @before_restart else @current] {
    attempt.is_seated_by(@last_seats)
  }

  // Only seating a passenger changes what's remembered, and only for them.
  claim every method {
    @last_seats == old @last_seats or any seat in 0..@current.ride.route.seat_count {
      @current.ride.is_seating_after(old @current.ride, seat)
        and is_seat_remembered(seat, old @current.ride.boarded, old @last_seats, @last_seats)
    }
  }

  // A route is ticked as won when every ticket is met, and only then. It stays ticked.
  claim every attempt in [@current, @before_restart else @current] {
    if attempt.ride.meets_every_ticket() { @was_won }
  }
  claim every method {
    @was_won == (old @was_won or @current.ride.meets_every_ticket())
  }
  claim every method { @current.ride.route == old @current.ride.route }

  // A pause never carries over to another reshuffle.
  claim every method {
    if @current.ride.stop != old @current.ride.stop
        or @current.ride.boarded != old @current.ride.boarded {
      not @is_paused
    }
  }

  // A notice is true for as long as it shows, and goes once the cursor or the ride moves on.
  claim if @notice is some(notice) { notice.is_true_of(@current) }
  claim every method {
    if @notice is not none and @notice == old @notice {
      @current.cursor == old @current.cursor and @current.ride == old @current.ride
    }
  }

pub fn Game.new(take route: Route) -> Game {
  claim result.current.ride.route == route
    and result.current.ride.is_at_start()
    and not result.was_won
  claim result.remembers_no_seats()

  Game { current: Attempt { ride: Ride.new(route) } }
}

// Moves the cursor to the next free seat in this direction, if there is one.
pub fn Game.move_cursor(edit self, direction: Int) {
  require direction == 1 or direction == -1

  claim @current.ride == old @current.ride

  @notice = none
  var seat = @current.cursor + direction
  while @current.ride.bus.rider_at(seat) is not none { seat += direction }
  if @current.ride.bus.is_free(seat) { @current.cursor = seat }
}

pub fn Game.choose_seat(edit self, seat: Size) {
  claim if (old @current.ride).is_anyone_waiting()
      and seat < @current.ride.route.seat_count
      and (old @current.ride).bus.seats[seat] is none {
    @current.ride.is_seating_after(old @current.ride, seat)
      and is_seat_remembered(seat, old @current.ride.boarded, old @last_seats, @last_seats)
      and is_offered(@current.cursor, @current.ride, @last_seats, seat)
  } else {
    @current.ride == old @current.ride and @last_seats == old @last_seats
  }

  if @current.ride.phase() is not :seating(_) { return }
  proof boarded_only_grows(@current.past, @current.ride)
  before = @current.ride
  if not @current.ride.seat_next(seat) {
    is_taken = @current.ride.bus.rider_at(seat) is not none
    @notice = if is_taken { :seat_taken(seat) } else { :no_such_seat(seat) }
    return
  }

  @notice = none
  @before_restart = none
  if before.boarded < @last_seats.size {
    @last_seats[before.boarded] = seat
  } else {
    @last_seats.push(seat)
  }

  @current.past.push(before)
  @current.cursor = starting_cursor(@current.ride, @last_seats, seat)
  @is_paused = false
  prove @current.is_seated_by(@last_seats)
}

// Where the cursor goes from `seat`. If someone is waiting, that's the free seat nearest the one
// that they were last given, or nearest `seat` if they've never had one.
fn starting_cursor(ride: Ride, last_seats: [Size], seat: Size) -> Size {
  claim if seat < ride.bus.seats.size { can_have_cursor(ride, result) }
  claim is_offered(result, ride, last_seats, seat)

  if ride.phase() is not :seating(_) { return seat }
  var free_seats = List<Size>()
  for other in 0..ride.bus.seats.size {
    invariant every free in free_seats { ride.bus.is_free(free) }
    invariant every passed in 0..other {
      if ride.bus.is_free(passed) { free_seats.has(passed) }
    }

    if ride.bus.is_free(other) { free_seats.push(other) }
  }

  wanted = last_seats.get(ride.boarded) else seat
  nearest = free_seats.min_by(free => (free - wanted).abs())
  nearest else panic("every route has a seat for everyone aboard")
}

pub fn Game.step(edit self) {
  claim if (old @current.ride).is_step_due() {
    @current.ride.is_step_after(old @current.ride)
  } else {
    self == old self
  }

  claim @is_paused == old @is_paused

  if @current.ride.phase() is not :reshuffling { return }
  @current.past.push(@current.ride)
  @current.ride.advance()
}

pub fn Game.skip_reshuffle(edit self) {
  claim terminates
  claim if (old @current.ride).is_step_due() {
    @current.ride.is_reshuffle_after(old @current.ride)
  } else {
    self == old self
  }

  while @current.ride.phase() is :reshuffling {
    // Skipping takes the same steps as watching, and does nothing else.
    invariant @current.ride.differs_only_in_bus(old @current.ride)
      and @current.ride.bus.is_steps_after(old @current.ride.bus)
    decreases 2 * max_passengers - @current.ride.bus.steps.size

    @step()
    proof steps_are_few(@current.ride.bus)
  }
}

pub fn Game.pause_or_play(edit self) {
  // Nothing else changes, so it takes no step.
  claim self == Game { ..old self, is_paused: not old @is_paused }

  @is_paused = not @is_paused
}

pub fn Game.step_and_pause(edit self) {
  claim if (old @current.ride).is_step_due() {
    @current.ride.is_step_after(old @current.ride)
  } else {
    @current.ride == old @current.ride
  }

  claim @is_paused

  @is_paused = true
  @step()
}

// Goes back one step, but no further than the start of this stop's reshuffle.
pub fn Game.step_back(edit self) {
  claim @is_paused
  claim if (old @current.ride).bus.steps.is_empty() {
    @current.ride == old @current.ride
  } else {
    (old @current.ride).is_step_after(@current.ride)
  }

  @is_paused = true
  if @current.ride.bus.steps.is_empty() { return }
  @current.ride = @current.past.pop() else panic("the ride is saved before each step")
}

pub fn Game.drive_on(edit self) {
  require @current.ride.phase() is :settled

  claim @current.ride.is_drive_after(old @current.ride)
  claim is_offered(@current.cursor, @current.ride, @last_seats, old @current.cursor)

  @notice = none
  @current.past.push(@current.ride)
  @current.ride.drive_on()
  if @current.ride.is_won() { @was_won = true }
  @current.cursor = starting_cursor(@current.ride, @last_seats, @current.cursor)
  @is_paused = false
}

pub fn Game.can_undo_restart(self) -> Bool { @before_restart is not none }

// Takes back a restart, or else the last choice of a seat and all that followed from it.
pub fn Game.undo(edit self) {
  claim if (old @before_restart) is some(kept) {
    @current == kept and @notice is none and not @is_paused
  } else if old @current.ride.boarded == 0 {
    @current.ride == old @current.ride
  } else {
    (old @current).past.has(@current.ride)
      and @current.ride.is_anyone_waiting()
      and @current.ride.boarded == old @current.ride.boarded - 1
      and @last_seats.get(@current.ride.boarded) == @current.cursor
  }

  claim @last_seats == old @last_seats

  if @before_restart.take() is some(kept) {
    (@current, @notice, @is_paused) = (kept, none, false)
    return
  }

  moment = @current.past.find_last_where(earlier => earlier.phase() is :seating(_)) else {
    proof nobody_boards(@current, 0)
    @notice = :nothing_to_undo
    return
  }

  proof nobody_boards(@current, moment + 1)

  // The cursor goes to the seat that was chosen.
  chosen = @current.ride_at(moment + 1).bus.seat_of(@current.past[moment].boarded)
  @current.cursor = chosen else panic("that passenger had just sat down")
  @notice = none
  @current.ride = @current.past[moment]
  @current.past.truncate(moment)
  @is_paused = false
  prove @current.is_seated_by(@last_seats)
}

pub fn Game.restart(edit self) {
  claim if old @current.ride.boarded == 0 {
    self == old self
  } else {
    @current.ride.is_at_start()
      and @before_restart == old @current
      and is_offered(@current.cursor, @current.ride, @last_seats, 0)
  }

  if @current.ride.boarded == 0 { return }
  ride = Ride.new(@current.ride.route)
  cursor = starting_cursor(ride, @last_seats, 0)
  @before_restart = replace(edit @current, Attempt { ride, cursor })
  @notice = none
  @is_paused = false
}

// Points to a seat that can still win, or says how far back the last such choice was.
pub fn Game.hint(edit self) {
  require @current.ride.phase() is :seating(_)

  claim @current.ride == old @current.ride
  claim @notice is some(:hint(_))

  // The search can take half a second, and a key that's held down asks many times in that.
  if @notice is some(:hint(_)) { return }

  if solver.winning_seats(@current.ride) is some(seats) {
    @current.cursor = seats[0]
    @notice = :hint(:take_seat(seats[0]))
    return
  }

  var undos = 0
  for moment, earlier in reverse @current.past {
    invariant undos == @current.ride.boarded - @current.ride_at(moment).boarded
    invariant every later in moment..@current.past.size {
      not (@current.past[later].is_anyone_waiting() and can_be_won(@current.past[later]))
    }

    if earlier.phase() is not :seating(_) { continue }
    undos += 1
    if solver.winning_seats(earlier) is not none {
      @notice = :hint(:undo_seats(undos))
      return
    }
  }

  panic("every route can be won from its start")
}
