// A game as it's saved. A ride is saved as what happened on it, and comes back by playing that
// again from the route's start, so that no save can hold a ride that the rules don't allow.
part of game

pub type Event = seat(Size) | step | drive

pub data SavedRide { events: List<Event>, cursor: Size }

pub data SavedGame {
  ride: SavedRide,
  before_restart: SavedRide?,
  was_won: Bool,
  // The remembered seats of those who come after everyone seated in the rides above. The others'
  // are in the events, so the two can't disagree, and a save without this field still has them.
  later_seats: List<Size> = [],
}

pub fn Game.saved(self) -> SavedGame {
  claim @is_saved_as(result)

  SavedGame {
    ride: @current.saved(),
    before_restart: @before_restart.map(kept => kept.saved()),
    was_won: @was_won,
    later_seats: @last_seats[@seated_count()..],
  }
}

// How many passengers are seated in the current attempt, or in the one behind its restart.
fn Game.seated_count(self) -> Size { (@before_restart else @current).ride.boarded }

// Returns none if no game on this route could have been saved so.
pub fn Game.restore(route: Route, saved: SavedGame) -> Game? {
  // Like any Game, what comes back has come from its route's start by the rules.
  claim if result is some(game) { game.current.ride.route == route and game.is_saved_as(saved) }

  // No game is refused, and none comes back changed.
  claim every left: Game {
    if left.current.ride.route == route and left.is_saved_as(saved) {
      result is some(game) and game.is_back_from(left)
    }
  }

  current = try replay(route, saved.ride)
  if current.ride.is_won() and not saved.was_won { return none }

  var before_restart: Attempt? = none
  if saved.before_restart is some(restarted) {
    kept = try replay(route, restarted)
    if current.ride.boarded > 0 or kept.ride.boarded == 0 { return none }
    if kept.ride.is_won() and not saved.was_won { return none }
    before_restart = kept
  }

  seated = before_restart else current
  chosen = seated.seats_chosen()
  proof later_seats_change_nothing(seated, chosen, saved.later_seats)
  proof boarded_only_grows(current.past, current.ride)
  last_seats = chosen + saved.later_seats
  if last_seats.size > route.tickets.size { return none }
  if saved.later_seats.any(seat => seat >= route.seat_count) { return none }

  is_paused = current.ride.phase() is :reshuffling
  Game { current, is_paused, was_won: saved.was_won, before_restart, last_seats }
}

// The seat that each passenger was given.
fn Attempt.seats_chosen(self) -> List<Size> {
  claim result.size == @ride.boarded and @is_seated_by(result)
  claim every seat in result { seat < @ride.route.seat_count }
  claim every seats: List<Size> {
    if @is_seated_by(seats) { result.is_prefix_of(seats) }
  }

  var chosen = List<Size>()
  for moment, before in @past {
    invariant chosen.size == @ride_at(moment).boarded

    if event_between(before, @ride_at(moment + 1)) is :seat(seat) { chosen.push(seat) }
  }

  chosen
}

fn Attempt.saved(self) -> SavedRide {
  claim @is_saved_as(result)

  var events = List<Event>()
  for moment, before in @past { events.push(event_between(before, @ride_at(moment + 1))) }
  SavedRide { events, cursor: @cursor }
}

fn event_between(before: Ride, after: Ride) -> Event {
  proved require after.comes_after(before)

  claim leads_by(result, before, after)

  if after.stop > before.stop { return :drive }
  if after.boarded == before.boarded { return :step }
  :seat(after.bus.seat_of(before.boarded) else panic("that passenger had just sat down"))
}

// Returns none if the rules don't allow one of the events, or the cursor couldn't be there.
fn replay(route: Route, saved: SavedRide) -> Attempt? {
  claim if result is some(found) { found.ride.route == route and found.is_saved_as(saved) }
  claim every left: Attempt {
    if left.ride.route == route and left.is_saved_as(saved) { result == left }
  }

  var ride = Ride.new(route), past = List<Ride>()
  for moment, event in saved.events {
    // The events so far have been played by the rules.
    invariant ride.route == route and leads_to(past, ride) and past.size == moment

    // The rules leave no choice, so this retraces any attempt that was saved so.
    invariant every left: Attempt {
      if left.ride.route == route and left.is_saved_as(saved) {
        past == left.past[..moment] and ride == left.ride_at(moment)
      }
    }

    next = try ride_after(ride, event)
    past.push(ride)
    ride = next
  }

  if saved.cursor >= route.seat_count { return none }
  if ride.phase() is :seating(_) and not ride.bus.is_free(saved.cursor) { return none }
  Attempt { ride, cursor: saved.cursor, past }
}

fn ride_after(before: Ride, event: Event) -> Ride? {
  claim if result is some(after) { leads_by(event, before, after) }
  claim every after: Ride {
    if leads_by(event, before, after) { result == after }
  }

  var ride = before
  match (event, ride.phase()) {
    (:seat(seat), _) => if not ride.seat_next(seat) { return none }
    (:step, :reshuffling) => ride.advance()
    (:drive, :settled) => ride.drive_on()
    else => return none
  }

  ride
}

proof fn later_seats_change_nothing(attempt: Attempt, seats: [Size], later: [Size]) {
  require attempt.is_seated_by(seats)

  claim attempt.is_seated_by(seats + later)
}

// Whether this is `left`, with all that could be undone in it. It has no hint or refusal, and an
// unfinished reshuffle is paused.
pub spec fn Game.is_back_from(self, left: Game) -> Bool {
  @current == left.current
    and @before_restart == left.before_restart
    and @was_won == left.was_won
    and @last_seats == left.last_seats
    and @notice is none
    and @is_paused == @current.ride.is_step_due()
}

pub spec fn Game.is_saved_as(self, saved: SavedGame) -> Bool {
  saved.was_won == @was_won
    and saved.later_seats == @last_seats[@seated_count()..]
    and @current.is_saved_as(saved.ride)
    and if @before_restart is some(kept) {
      saved.before_restart is some(restarted) and kept.is_saved_as(restarted)
    } else {
      saved.before_restart is none
    }
}

// Whether it has this cursor, and the events lead from each of its moments to the next.
spec fn Attempt.is_saved_as(self, saved: SavedRide) -> Bool {
  saved.cursor == @cursor and saved.events.size == @past.size and every moment in 0..@past.size {
    leads_by(saved.events[moment], @past[moment], @ride_at(moment + 1))
  }
}

spec fn leads_by(event: Event, before: Ride, after: Ride) -> Bool {
  match event {
    :seat(seat) => after.is_seating_after(before, seat)
    :step => after.is_step_after(before)
    :drive => after.is_drive_after(before)
  }
}
