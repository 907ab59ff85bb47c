// A route as the player has it: the attempt that's under way, and what's remembered from earlier
// ones. It knows nothing about the screen.
part game_saving

import ./bus { max_passengers, steps_are_few }
import ./ride { Ride, only_the_seat_is_chosen }
import ./route { Route }
import ./solver { can_be_won, is_winning_seat }

// A reply to the player, which takes the place of the prompt.
pub type Notice = seat_taken(Size) | no_such_seat(Size) | nothing_to_undo | hint(Hint)

pub type Hint = take_seat(Size) | undo_seats(Int)

// One try at a route: the ride as it is now, the cursor, and the way that it came.
pub type Attempt {
  pub readonly ride: Ride,
  pub readonly cursor: Size = 0,
  // The ride as it was before each seating, step and drive, oldest first.
  past: List<Ride> = [],
}
  // Whatever was undone, paused or skipped, the ride has come from the route's start by the rules.
  claim leads_to(@past, @ride)

  // The cursor is on a seat, and while someone is waiting, on a free one.
  claim can_have_cursor(@ride, @cursor)

// The ride at this moment. Moment 0 is the route's start, and each seating, step or drive leads to
// the next, so the last is `past.size`, which is now.
fn Attempt.ride_at(self, moment: Size) -> read Ride { @past.get(moment) else @ride }

pub type Game {
  pub readonly current: Attempt,
  pub readonly notice: Notice? = none,
  // While this is true, the reshuffle waits for the player to take each step.
  pub readonly is_paused: Bool = false,
  // Whether this route has ever been won. Undoing or restarting doesn't take that away.
  pub readonly was_won: Bool = false,
  // What a restart took away, which undoing it puts back. It's kept until someone is seated.
  before_restart: Attempt? = none,
  // The seat that was last chosen for each passenger who has ever been seated, in ticket order.
  last_seats: List<Size> = [],
}
  // The attempt before a restart is kept, untouched, for just as long as nobody has been seated.
  claim if @before_restart is some(kept) {
    kept.ride.route == @current.ride.route and @current.ride.boarded == 0 and kept.ride.boarded > 0
  }

  claim every method {
    if (old @before_restart) is not none and @current.ride.boarded == 0 {
      @before_restart == old @before_restart
    }
  }

  // The remembered seats are the route's, and are those that were chosen for everyone seated in
  // either attempt.
  claim @last_seats.size <= @current.ride.route.tickets.size
  claim every seat in @last_seats { seat < @current.ride.route.seat_count }
  claim every attempt in [@current, @before_restart else @current] {
    attempt.is_seated_by(@last_seats)
  }

  // Only seating a passenger changes what's remembered, and only for them.
  claim every method {
    @last_seats == old @last_seats or any seat in 0..@current.ride.route.seat_count {
      @current.ride.is_seating_after(old @current.ride, seat)
        and is_given(seat, old @current.ride.boarded, old @last_seats, @last_seats)
    }
  }

  // A route is ticked as won when every ticket is met, and only then. It stays ticked.
  claim every attempt in [@current, @before_restart else @current] {
    if attempt.ride.meets_every_ticket() { @was_won }
  }
  claim every method {
    @was_won == (old @was_won or @current.ride.meets_every_ticket())
  }
  claim every method { @current.ride.route == old @current.ride.route }

  // A pause never carries over to another reshuffle.
  claim every method {
    if @current.ride.stop != old @current.ride.stop
        or @current.ride.boarded != old @current.ride.boarded {
      not @is_paused
    }
  }

  // A notice is true for as long as it shows, and goes once the cursor or the ride moves on.
  claim if @notice is some(notice) { is_true(notice, @current) }
  claim every method {
    if @notice is not none and @notice == old @notice {
      @current.cursor == old @current.cursor and @current.ride == old @current.ride
    }
  }

pub fn Game.new(take route: Route) -> Game {
  claim result.current.ride.route == route
    and result.current.ride.is_at_start()
    and not result.was_won
  claim result.remembers_no_seats()

  Game { current: Attempt { ride: Ride.new(route) } }
}

// Moves the cursor to the next free seat in this direction, if there is one.
pub fn Game.move_cursor(edit self, direction: Int) {
  require direction == 1 or direction == -1

  claim @current.ride == old @current.ride

  @notice = none
  var seat = @current.cursor + direction
  while @current.ride.bus.rider_at(seat) is not none { seat += direction }
  if @current.ride.bus.is_free(seat) { @current.cursor = seat }
}

pub fn Game.choose_seat(edit self, seat: Size) {
  claim if (old @current.ride).is_anyone_waiting()
      and seat < @current.ride.route.seat_count
      and (old @current.ride).bus.seats[seat] is none {
    @current.ride.is_seating_after(old @current.ride, seat)
      and is_given(seat, old @current.ride.boarded, old @last_seats, @last_seats)
      and is_offered(@current.cursor, @current.ride, @last_seats, seat)
  } else {
    @current.ride == old @current.ride and @last_seats == old @last_seats
  }

  if @current.ride.phase() is not :seating(_) { return }
  proof boarded_only_grows(@current.past, @current.ride)
  before = @current.ride
  if not @current.ride.seat_next(seat) {
    is_taken = @current.ride.bus.rider_at(seat) is not none
    @notice = if is_taken { :seat_taken(seat) } else { :no_such_seat(seat) }
    return
  }

  @notice = none
  @before_restart = none
  if before.boarded < @last_seats.size {
    @last_seats[before.boarded] = seat
  } else {
    @last_seats.push(seat)
  }

  @current.past.push(before)
  @current.cursor = starting_cursor(@current.ride, @last_seats, seat)
  @is_paused = false
  prove @current.is_seated_by(@last_seats)
}

pub fn Game.step(edit self) {
  claim if (old @current.ride).is_step_due() {
    @current.ride.is_step_after(old @current.ride)
  } else {
    self == old self
  }

  claim @is_paused == old @is_paused

  if @current.ride.phase() is not :reshuffling { return }
  @current.past.push(@current.ride)
  @current.ride.advance()
}

pub fn Game.skip_reshuffle(edit self) {
  claim terminates
  claim if (old @current.ride).is_step_due() {
    @current.ride.is_reshuffle_after(old @current.ride)
  } else {
    self == old self
  }

  while @current.ride.phase() is :reshuffling {
    // Skipping takes the same steps as watching, and does nothing else.
    invariant @current.ride.differs_only_in_bus(old @current.ride)
      and @current.ride.bus.is_steps_after(old @current.ride.bus)
    decreases 2 * max_passengers - @current.ride.bus.steps.size

    @step()
    proof steps_are_few(@current.ride.bus)
  }
}

pub fn Game.pause_or_play(edit self) {
  // Nothing else changes, so it takes no step.
  claim self == Game { ..old self, is_paused: not old @is_paused }

  @is_paused = not @is_paused
}

pub fn Game.step_and_pause(edit self) {
  claim if (old @current.ride).is_step_due() {
    @current.ride.is_step_after(old @current.ride)
  } else {
    @current.ride == old @current.ride
  }

  claim @is_paused

  @is_paused = true
  @step()
}

// Goes back one step, but no further than the start of this stop's reshuffle.
pub fn Game.step_back(edit self) {
  claim @is_paused
  claim if (old @current.ride).bus.steps.is_empty() {
    @current.ride == old @current.ride
  } else {
    (old @current.ride).is_step_after(@current.ride)
  }

  @is_paused = true
  if @current.ride.bus.steps.is_empty() { return }
  @current.ride = @current.past.pop() else panic("the ride is saved before each step")
}

pub fn Game.drive_on(edit self) {
  require @current.ride.phase() is :settled

  claim @current.ride.is_drive_after(old @current.ride)
  claim is_offered(@current.cursor, @current.ride, @last_seats, old @current.cursor)

  @notice = none
  @current.past.push(@current.ride)
  @current.ride.drive_on()
  if @current.ride.is_won() { @was_won = true }
  @current.cursor = starting_cursor(@current.ride, @last_seats, @current.cursor)
  @is_paused = false
}

pub fn Game.can_undo_restart(self) -> Bool { @before_restart is not none }

// Takes back a restart, or else the last choice of a seat and all that followed from it.
pub fn Game.undo(edit self) {
  claim if (old @before_restart) is some(kept) {
    @current == kept and @notice is none and not @is_paused
  } else if old @current.ride.boarded == 0 {
    @current.ride == old @current.ride
  } else {
    (old @current).past.has(@current.ride)
      and @current.ride.is_anyone_waiting()
      and @current.ride.boarded == old @current.ride.boarded - 1
      and @last_seats.get(@current.ride.boarded) == @current.cursor
  }

  claim @last_seats == old @last_seats

  if @before_restart.take() is some(kept) {
    (@current, @notice, @is_paused) = (kept, none, false)
    return
  }

  moment = @current.past.find_last_where(earlier => earlier.phase() is :seating(_)) else {
    proof nobody_boards(@current, 0)
    @notice = :nothing_to_undo
    return
  }

  proof nobody_boards(@current, moment + 1)

  // The cursor goes to the seat that was chosen.
  chosen = @current.ride_at(moment + 1).bus.seat_of(@current.past[moment].boarded)
  @current.cursor = chosen else panic("that passenger had just sat down")
  @notice = none
  @current.ride = @current.past[moment]
  @current.past.truncate(moment)
  @is_paused = false
  prove @current.is_seated_by(@last_seats)
}

pub fn Game.restart(edit self) {
  claim if old @current.ride.boarded == 0 {
    self == old self
  } else {
    @current.ride.is_at_start()
      and @before_restart == old @current
      and is_offered(@current.cursor, @current.ride, @last_seats, 0)
  }

  if @current.ride.boarded == 0 { return }
  ride = Ride.new(@current.ride.route)
  cursor = starting_cursor(ride, @last_seats, 0)
  @before_restart = replace(edit @current, Attempt { ride, cursor })
  @notice = none
  @is_paused = false
}

// Points to a seat that can still win, or says how far back the last such choice was.
pub fn Game.hint(edit self) {
  require @current.ride.phase() is :seating(_)

  claim @current.ride == old @current.ride
  claim @notice is some(:hint(_))

  // The search can take half a second, and a key that's held down asks many times in that.
  if @notice is some(:hint(_)) { return }

  if solver.winning_seats(@current.ride) is some(seats) {
    @current.cursor = seats[0]
    @notice = :hint(:take_seat(seats[0]))
    return
  }

  var undos = 0
  for moment, earlier in reverse @current.past {
    invariant undos == @current.ride.boarded - @current.ride_at(moment).boarded
    invariant every later in moment..@current.past.size {
      not (@current.past[later].is_anyone_waiting() and can_be_won(@current.past[later]))
    }

    if earlier.phase() is not :seating(_) { continue }
    undos += 1
    if solver.winning_seats(earlier) is not none {
      @notice = :hint(:undo_seats(undos))
      return
    }
  }

  panic("every route can be won from its start")
}

// Whether `past` goes from the route's start to `ride`, by one seating, step or drive at a time.
spec fn leads_to(past: [Ride], ride: Ride) -> Bool {
  (past.first() else ride).is_at_start()
    and (every index in 1..past.size { past[index].comes_after(past[index - 1]) })
    and (if past.last() is some(before) { ride.comes_after(before) } else { true })
    and every earlier in past { earlier.route == ride.route }
}

spec fn can_have_cursor(ride: Ride, cursor: Size) -> Bool {
  cursor < ride.bus.seats.size
    and if ride.is_anyone_waiting() { ride.bus.seats[cursor] is none } else { true }
}

// Whether everyone who has been seated was given their seat in `seats`.
spec fn Attempt.is_seated_by(self, seats: [Size]) -> Bool {
  @ride.boarded <= seats.size and every moment in 0..@past.size {
    is_seated_as_in(seats, @past[moment], @ride_at(moment + 1))
  }
}

// Whether whoever boarded between these two rides, if anyone did, was given their seat in `seats`.
spec fn is_seated_as_in(seats: [Size], before: Ride, after: Ride) -> Bool {
  after.boarded == before.boarded
    or (before.boarded < seats.size and after.is_seating_after(before, seats[before.boarded]))
}

// Whether `after` has this seat for this passenger, and is otherwise `before`.
spec fn is_given(seat: Int, passenger: Size, before: [Size], after: [Size]) -> Bool {
  after.size == max(before.size, passenger + 1)
    and after[passenger] == seat
    and every other in 0..before.size { other == passenger or after[other] == before[other] }
}

// Whether the cursor starts where it should. Whoever is waiting is offered their last seat if it's
// free, and otherwise one as near as any. For someone who has never had one, `from` stands in.
spec fn is_offered(cursor: Size, ride: Ride, last_seats: [Size], from: Size) -> Bool {
  if not ride.is_anyone_waiting() { return cursor == from }
  wanted = if ride.boarded < last_seats.size { last_seats[ride.boarded] } else { from }
  ride.bus.is_free(cursor) and every seat in 0..ride.bus.seats.size {
    if ride.bus.is_free(seat) { (cursor - wanted).abs() <= (seat - wanted).abs() }
  }
}

pub spec fn Game.remembers_no_seats(self) -> Bool { @last_seats.is_empty() }

spec fn is_true(notice: Notice, attempt: Attempt) -> Bool {
  Attempt { ride, cursor, past } = attempt
  seats = ride.bus.seats
  match notice {
    :seat_taken(seat) => ride.is_anyone_waiting() and seat < seats.size and seats[seat] is not none
    :no_such_seat(seat) => ride.is_anyone_waiting() and seat >= seats.size
    :nothing_to_undo => ride.boarded == 0
    :hint(:take_seat(seat)) => seat == cursor and is_winning_seat(ride, seat)
    :hint(:undo_seats(count)) => ride.is_anyone_waiting()
      and not can_be_won(ride)
      and any index in 0..past.size {
        is_last_chance(past, index) and count == ride.boarded - past[index].boarded
      }
  }
}

// Whether `past[index]` is the latest choice of a seat from which the ride could be won.
spec fn is_last_chance(past: [Ride], index: Int) -> Bool {
  0 <= index < past.size and every later in index..past.size {
    (past[later].is_anyone_waiting() and can_be_won(past[later])) == (later == index)
  }
}

// Where the cursor goes from `seat`. If someone is waiting, that's the free seat nearest the one
// that they were last given, or nearest `seat` if they've never had one.
fn starting_cursor(ride: Ride, last_seats: [Size], seat: Size) -> Size {
  claim if seat < ride.bus.seats.size { can_have_cursor(ride, result) }
  claim is_offered(result, ride, last_seats, seat)

  if ride.phase() is not :seating(_) { return seat }
  var free_seats = List<Size>()
  for other in 0..ride.bus.seats.size {
    invariant every free in free_seats { ride.bus.is_free(free) }
    invariant every passed in 0..other {
      if ride.bus.is_free(passed) { free_seats.has(passed) }
    }

    if ride.bus.is_free(other) { free_seats.push(other) }
  }

  wanted = last_seats.get(ride.boarded) else seat
  nearest = free_seats.min_by(free => (free - wanted).abs())
  nearest else panic("every route has a seat for everyone aboard")
}

// The remembered seats always fit together. While they're unchanged, whoever had been seated on the
// ride that was `left` finds their seat free, so it's the one that they're offered.
pub proof fn last_seat_is_free(left: Game, now: Game) {
  require now.current.ride.route == left.current.ride.route and now.last_seats == left.last_seats
  require now.current.ride.is_anyone_waiting()
    and now.current.ride.boarded < left.current.ride.boarded

  claim now.current.ride.bus.is_free(now.last_seats[now.current.ride.boarded])

  boarded_only_grows(now.current.past, now.current.ride)
  same_seats_retrace(left.current, now.current, now.last_seats, now.current.past.size)
}

// An attempt with the same seats goes the same way as the one that was `left`, for as far as it has
// got.
proof fn same_seats_retrace(left: Attempt, now: Attempt, seats: [Size], moment: Size) {
  require now.ride.route == left.ride.route and left.is_seated_by(seats) and now.is_seated_by(seats)
  require moment <= now.past.size and now.ride.boarded < left.ride.boarded

  decreases moment

  claim moment < left.past.size and left.past[moment] == now.ride_at(moment)

  boarded_only_grows(now.past, now.ride)
  if moment > 0 {
    same_seats_retrace(left, now, seats, moment - 1)
    only_the_seat_is_chosen(now.past[moment - 1], now.ride_at(moment), left.ride_at(moment))
  }
}

proof fn boarded_only_grows(past: [Ride], ride: Ride) {
  require leads_to(past, ride)

  decreases past.size

  claim every earlier in past { earlier.boarded <= ride.boarded }

  if past.last() is some(before) { boarded_only_grows(past[..past.size - 1], before) }
}

// If nobody boards between one moment and the next, from `from` on, nobody has boarded since.
proof fn nobody_boards(attempt: Attempt, from: Size) {
  require from <= attempt.past.size
  require every moment in from..attempt.past.size {
    attempt.ride_at(moment + 1).boarded == attempt.past[moment].boarded
  }

  decreases attempt.past.size - from

  claim attempt.ride.boarded == attempt.ride_at(from).boarded

  if from < attempt.past.size { nobody_boards(attempt, from + 1) }
}
