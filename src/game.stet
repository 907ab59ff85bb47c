// A ride as the player has it, with a cursor for choosing seats and a history to go back through.
// It knows nothing about the screen.
part game_saving

import ./bus { max_passengers, steps_are_few }
import ./ride { Ride, only_the_seat_is_chosen }
import ./route { Route }
import ./solver { can_be_won, is_winning_seat }

// A reply to the player, which takes the place of the prompt.
pub type Notice = seat_taken(Size) | no_such_seat(Size) | nothing_to_undo | hint(Hint)

pub type Hint = take_seat(Size) | undo_seats(Int)

// What a restart takes from a game, and undoing it puts back.
data OldRide { ride: Ride, cursor: Size, past: List<Ride> }

pub type Game {
  pub readonly ride: Ride,
  pub readonly cursor: Size = 0,
  pub readonly notice: Notice? = none,
  // While this is true, the reshuffle waits for the player to take each step.
  pub readonly is_paused: Bool = false,
  // Whether this route has ever been won. Undoing or restarting doesn't take that away.
  pub readonly was_won: Bool = false,
  // The ride as it was before each seating, step and drive, oldest first.
  past: List<Ride> = [],
  // This is kept from a restart until someone is seated.
  before_restart: OldRide? = none,
  // The seat that was last chosen for each passenger who has ever been seated, in ticket order.
  last_seats: List<Size> = [],
}
  // Whatever was undone, paused or skipped, the ride has come from the route's start by the rules.
  claim leads_to(@past, @ride)

  // So has a ride that can be brought back.
  claim if @before_restart is some(kept) {
    leads_to(kept.past, kept.ride) and kept.ride.route == @ride.route
  }

  // The cursor is on a seat, and while someone is waiting, on a free one.
  claim can_have_cursor(@ride, @cursor)
  claim if @before_restart is some(kept) { can_have_cursor(kept.ride, kept.cursor) }

  // The old ride is kept, untouched, for just as long as nobody has been seated.
  claim if @before_restart is some(kept) { @ride.boarded == 0 and kept.ride.boarded > 0 }
  claim every method {
    if (old @before_restart) is not none and @ride.boarded == 0 {
      @before_restart == old @before_restart
    }
  }

  // The remembered seats are the route's, and are those that were chosen for everyone seated in the
  // ride, or in one that can be brought back.
  claim @last_seats.size <= @ride.route.tickets.size
  claim every seat in @last_seats { seat < @ride.route.seat_count }
  claim is_seated_by(@last_seats, @past, @ride)
  claim if @before_restart is some(kept) { is_seated_by(@last_seats, kept.past, kept.ride) }

  // Only seating a passenger changes what's remembered, and only for them.
  claim every method {
    @last_seats == old @last_seats or any seat in 0..@ride.route.seat_count {
      @ride.is_seating_after(old @ride, seat)
        and is_given(seat, (old @ride).boarded, old @last_seats, @last_seats)
    }
  }

  // A route is ticked as won when every ticket is met, and only then. It stays ticked.
  claim if @ride.meets_every_ticket() { @was_won }
  claim if @before_restart is some(kept) and kept.ride.meets_every_ticket() { @was_won }
  claim every method { @was_won == (old @was_won or @ride.meets_every_ticket()) }
  claim every method { @ride.route == (old @ride).route }

  // A pause never carries over to another reshuffle.
  claim every method {
    if @ride.stop != (old @ride).stop or @ride.boarded != (old @ride).boarded { not @is_paused }
  }

  // A notice is true for as long as it shows, and goes once the cursor or the ride moves on.
  claim if @notice is some(notice) { is_true(notice, @ride, @cursor, @past) }
  claim every method {
    if @notice is not none and @notice == old @notice {
      @cursor == old @cursor and @ride == old @ride
    }
  }

pub fn Game.new(take route: Route) -> Game {
  claim result.ride.route == route and result.ride.is_at_start() and not result.was_won
  claim result.remembers_no_seats()

  Game { ride: Ride.new(route) }
}

// Moves the cursor to the next free seat in this direction, if there is one.
pub fn Game.move_cursor(edit self, direction: Int) {
  require direction == 1 or direction == -1

  claim @ride == old @ride

  @notice = none
  var seat = @cursor + direction
  while @ride.bus.rider_at(seat) is not none { seat += direction }
  if @ride.bus.is_free(seat) { @cursor = seat }
}

pub fn Game.choose_seat(edit self, seat: Size) {
  claim if (old @ride).is_anyone_waiting()
      and seat < @ride.route.seat_count
      and (old @ride).bus.seats[seat] is none {
    @ride.is_seating_after(old @ride, seat)
      and is_given(seat, (old @ride).boarded, old @last_seats, @last_seats)
      and is_offered(@cursor, @ride, @last_seats, seat)
  } else {
    @ride == old @ride and @last_seats == old @last_seats
  }

  if @ride.phase() is not :seating(_) { return }
  proof boarded_only_grows(@past, @ride)
  before = @ride
  if not @ride.seat_next(seat) {
    is_taken = @ride.bus.rider_at(seat) is not none
    @notice = if is_taken { :seat_taken(seat) } else { :no_such_seat(seat) }
    return
  }

  @notice = none
  @before_restart = none
  if before.boarded < @last_seats.size {
    @last_seats[before.boarded] = seat
  } else {
    @last_seats.push(seat)
  }

  @past.push(before)
  @cursor = starting_cursor(@ride, @last_seats, seat)
  @is_paused = false
}

pub fn Game.step(edit self) {
  claim if (old @ride).is_step_due() { @ride.is_step_after(old @ride) } else { self == old self }
  claim @is_paused == old @is_paused

  if @ride.phase() is not :reshuffling { return }
  @past.push(@ride)
  @ride.advance()
}

pub fn Game.skip_reshuffle(edit self) {
  claim terminates
  claim if (old @ride).is_step_due() {
    @ride.is_reshuffle_after(old @ride)
  } else {
    self == old self
  }

  while @ride.phase() is :reshuffling {
    // Skipping takes the same steps as watching, and does nothing else.
    invariant @ride.differs_only_in_bus(old @ride) and @ride.bus.is_steps_after((old @ride).bus)
    decreases 2 * max_passengers - @ride.bus.steps.size

    @step()
    proof steps_are_few(@ride.bus)
  }
}

pub fn Game.pause_or_play(edit self) {
  // Nothing else changes, so it takes no step.
  claim self == Game { ..old self, is_paused: not old @is_paused }

  @is_paused = not @is_paused
}

pub fn Game.step_and_pause(edit self) {
  claim if (old @ride).is_step_due() { @ride.is_step_after(old @ride) } else { @ride == old @ride }
  claim @is_paused

  @is_paused = true
  @step()
}

// Goes back one step, but no further than the start of this stop's reshuffle.
pub fn Game.step_back(edit self) {
  claim @is_paused
  claim if (old @ride).bus.steps.is_empty() {
    @ride == old @ride
  } else {
    (old @ride).is_step_after(@ride)
  }

  @is_paused = true
  if @ride.bus.steps.is_empty() { return }
  @ride = @past.pop() else panic("the ride is saved before each step")
}

pub fn Game.drive_on(edit self) {
  require @ride.phase() is :settled

  claim @ride.is_drive_after(old @ride)
  claim is_offered(@cursor, @ride, @last_seats, old @cursor)

  @notice = none
  @past.push(@ride)
  @ride.drive_on()
  if @ride.is_won() { @was_won = true }
  @cursor = starting_cursor(@ride, @last_seats, @cursor)
  @is_paused = false
}

pub fn Game.can_undo_restart(self) -> Bool { @before_restart is not none }

// Takes back a restart, or else the last choice of a seat and all that followed from it.
pub fn Game.undo(edit self) {
  claim if (old @before_restart) is some(kept) {
    @ride == kept.ride
      and @cursor == kept.cursor
      and @past == kept.past
      and @notice is none
      and not @is_paused
  } else if (old @ride).boarded == 0 {
    @ride == old @ride
  } else {
    (old @past).has(@ride)
      and @ride.is_anyone_waiting()
      and @ride.boarded == (old @ride).boarded - 1
      and @last_seats.get(@ride.boarded) == @cursor
  }

  claim @last_seats == old @last_seats

  if @before_restart is some(OldRide { ride, cursor, past }) {
    self = Game { ride, cursor, past, was_won: @was_won, last_seats: @last_seats }
    return
  }

  index = @past.find_last_where(earlier => earlier.phase() is :seating(_)) else {
    proof nobody_boards(@past, 0, @ride)
    @notice = :nothing_to_undo
    return
  }

  proof nobody_boards(@past, index + 1, @ride)

  // The cursor goes to the seat that was chosen.
  seated = @past.get(index + 1) else @ride
  @cursor = seated.bus.seat_of(@past[index].boarded) else panic("that passenger had just sat down")
  @notice = none
  @ride = @past[index]
  @past.truncate(index)
  @is_paused = false
}

pub fn Game.restart(edit self) {
  claim if (old @ride).boarded == 0 {
    self == old self
  } else {
    @ride.is_at_start()
      and @before_restart == OldRide { ride: old @ride, cursor: old @cursor, past: old @past }
      and is_offered(@cursor, @ride, @last_seats, 0)
  }

  if @ride.boarded == 0 { return }
  before_restart = OldRide { ride: @ride, cursor: @cursor, past: @past }
  ride = Ride.new(@ride.route)
  self = Game {
    ride,
    cursor: starting_cursor(ride, @last_seats, 0),
    was_won: @was_won,
    before_restart,
    last_seats: @last_seats,
  }
}

// Points to a seat that can still win, or says how far back the last such choice was.
pub fn Game.hint(edit self) {
  require @ride.phase() is :seating(_)

  claim @ride == old @ride
  claim @notice is some(:hint(_))

  // The search can take half a second, and a key that's held down asks many times in that.
  if @notice is some(:hint(_)) { return }

  if solver.winning_seats(@ride) is some(seats) {
    @cursor = seats[0]
    @notice = :hint(:take_seat(seats[0]))
    return
  }

  var undos = 0
  for index, earlier in reverse @past {
    invariant undos == @ride.boarded - (@past.get(index) else @ride).boarded
    invariant every later in index..@past.size {
      not (@past[later].is_anyone_waiting() and can_be_won(@past[later]))
    }

    if earlier.phase() is not :seating(_) { continue }
    undos += 1
    if solver.winning_seats(earlier) is not none {
      @notice = :hint(:undo_seats(undos))
      return
    }
  }

  panic("every route can be won from its start")
}

// Whether `past` goes from the route's start to `ride`, by one seating, step or drive at a time.
spec fn leads_to(past: [Ride], ride: Ride) -> Bool {
  (past.first() else ride).is_at_start()
    and (every index in 1..past.size { past[index].comes_after(past[index - 1]) })
    and (if past.last() is some(before) { ride.comes_after(before) } else { true })
    and every earlier in past { earlier.route == ride.route }
}

spec fn can_have_cursor(ride: Ride, cursor: Size) -> Bool {
  cursor < ride.bus.seats.size
    and if ride.is_anyone_waiting() { ride.bus.seats[cursor] is none } else { true }
}

// Whether everyone who was seated on the way to `ride` was given their seat in `seats`.
spec fn is_seated_by(seats: [Size], past: [Ride], ride: Ride) -> Bool {
  ride.boarded <= seats.size and every index in 0..past.size {
    next = past.get(index + 1) else ride
    passenger = past[index].boarded
    next.boarded == passenger
      or (passenger < seats.size and next.is_seating_after(past[index], seats[passenger]))
  }
}

// Whether `after` has this seat for this passenger, and is otherwise `before`.
spec fn is_given(seat: Int, passenger: Size, before: [Size], after: [Size]) -> Bool {
  after.size == max(before.size, passenger + 1)
    and after[passenger] == seat
    and every other in 0..before.size { other == passenger or after[other] == before[other] }
}

// Whether the cursor starts where it should. Whoever is waiting is offered their last seat if it's
// free, and otherwise one as near as any. For someone who has never had one, `from` stands in.
spec fn is_offered(cursor: Size, ride: Ride, last_seats: [Size], from: Size) -> Bool {
  if not ride.is_anyone_waiting() { return cursor == from }
  wanted = if ride.boarded < last_seats.size { last_seats[ride.boarded] } else { from }
  ride.bus.is_free(cursor) and every seat in 0..ride.bus.seats.size {
    if ride.bus.is_free(seat) { (cursor - wanted).abs() <= (seat - wanted).abs() }
  }
}

pub spec fn Game.remembers_no_seats(self) -> Bool { @last_seats.is_empty() }

spec fn is_true(notice: Notice, ride: Ride, cursor: Size, past: [Ride]) -> Bool {
  seats = ride.bus.seats
  match notice {
    :seat_taken(seat) => ride.is_anyone_waiting() and seat < seats.size and seats[seat] is not none
    :no_such_seat(seat) => ride.is_anyone_waiting() and seat >= seats.size
    :nothing_to_undo => ride.boarded == 0
    :hint(:take_seat(seat)) => seat == cursor and is_winning_seat(ride, seat)
    :hint(:undo_seats(count)) => ride.is_anyone_waiting()
      and not can_be_won(ride)
      and any index in 0..past.size {
        is_last_chance(past, index) and count == ride.boarded - past[index].boarded
      }
  }
}

// Whether `past[index]` is the latest choice of a seat from which the ride could be won.
spec fn is_last_chance(past: [Ride], index: Int) -> Bool {
  0 <= index < past.size and every later in index..past.size {
    (past[later].is_anyone_waiting() and can_be_won(past[later])) == (later == index)
  }
}

// Where the cursor goes from `seat`. If someone is waiting, that's the free seat nearest the one
// that they were last given, or nearest `seat` if they've never had one.
fn starting_cursor(ride: Ride, last_seats: [Size], seat: Size) -> Size {
  claim if seat < ride.bus.seats.size { can_have_cursor(ride, result) }
  claim is_offered(result, ride, last_seats, seat)

  if ride.phase() is not :seating(_) { return seat }
  var free_seats = List<Size>()
  for other in 0..ride.bus.seats.size {
    invariant every free in free_seats { ride.bus.is_free(free) }
    invariant every passed in 0..other {
      if ride.bus.is_free(passed) { free_seats.has(passed) }
    }

    if ride.bus.is_free(other) { free_seats.push(other) }
  }

  wanted = last_seats.get(ride.boarded) else seat
  nearest = free_seats.min_by(free => (free - wanted).abs())
  nearest else panic("every route has a seat for everyone aboard")
}

// The remembered seats always fit together. While they're unchanged, whoever had been seated on the
// ride that was `left` finds their seat free, so it's the one that they're offered.
pub proof fn last_seat_is_free(left: Game, now: Game) {
  require now.ride.route == left.ride.route and now.last_seats == left.last_seats
  require now.ride.is_anyone_waiting() and now.ride.boarded < left.ride.boarded

  claim now.ride.bus.is_free(now.last_seats[now.ride.boarded])

  boarded_only_grows(now.past, now.ride)
  same_seats_retrace(left, now, now.past.size)
}

// A ride with the same seats goes the same way as the one that was `left`, for as far as it has
// got.
proof fn same_seats_retrace(left: Game, now: Game, index: Size) {
  require now.ride.route == left.ride.route and now.last_seats == left.last_seats
  require index <= now.past.size and now.ride.boarded < left.ride.boarded

  decreases index

  claim index < left.past.size and left.past[index] == (now.past.get(index) else now.ride)

  boarded_only_grows(now.past, now.ride)
  if index > 0 {
    same_seats_retrace(left, now, index - 1)
    only_the_seat_is_chosen(
      now.past[index - 1],
      now.past.get(index) else now.ride,
      left.past.get(index) else left.ride,
    )
  }
}

proof fn boarded_only_grows(past: [Ride], ride: Ride) {
  require leads_to(past, ride)

  decreases past.size

  claim every earlier in past { earlier.boarded <= ride.boarded }

  if past.last() is some(before) { boarded_only_grows(past[..past.size - 1], before) }
}

// If nobody boards between one ride and the next, from `past[from]` on, nobody has boarded since.
proof fn nobody_boards(past: [Ride], from: Size, now: Ride) {
  require from <= past.size
  require every index in from..past.size {
    (past.get(index + 1) else now).boarded == past[index].boarded
  }

  decreases past.size - from

  claim now.boarded == (past.get(from) else now).boarded

  if from < past.size { nobody_boards(past, from + 1, now) }
}
