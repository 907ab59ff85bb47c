// A game as it's saved. A ride is saved as what happened on it, and comes back by playing that
// again from the route's start, so that no save can hold a ride that the rules don't allow.
part of game

pub type Event = seat(Size) | step | drive

pub data SavedRide { events: List<Event>, cursor: Size }

pub data SavedGame {
  ride: SavedRide,
  before_restart: SavedRide?,
  was_won: Bool,
  // The remembered seats of those who come after everyone seated in the rides above. The others'
  // are in the events, so the two can't disagree, and a save without this field still has them.
  later_seats: List<Size> = [],
}

pub fn Game.saved(self) -> SavedGame {
  claim @is_saved_as(result)

  SavedGame {
    ride: record(@past, @ride, @cursor),
    before_restart: @before_restart.map(kept => record(kept.past, kept.ride, kept.cursor)),
    was_won: @was_won,
    later_seats: @last_seats[@seated_count()..],
  }
}

// How many passengers are seated in the ride, or in the one behind its restart.
fn Game.seated_count(self) -> Size { @before_restart?.ride.boarded else @ride.boarded }

// Returns none if no game on this route could have been saved so.
pub fn Game.restore(route: Route, saved: SavedGame) -> Game? {
  // Like any Game, what comes back has come from its route's start by the rules.
  claim if result is some(game) { game.ride.route == route and game.is_saved_as(saved) }

  // No game is refused, and none comes back changed.
  claim every left: Game {
    if left.ride.route == route and left.is_saved_as(saved) {
      result is some(game) and game.is_back_from(left)
    }
  }

  // This lets `replay`'s claim speak of the ride that was left.
  prove every left: Game {
    if left.ride.route == route and left.is_saved_as(saved) {
      now = OldRide { ride: left.ride, cursor: left.cursor, past: left.past }
      is_sound(now) and is_ride_saved_as(now, saved.ride)
    }
  }

  OldRide { ride, cursor, past } = try replay(route, saved.ride)
  if ride.is_won() and not saved.was_won { return none }

  var before_restart: OldRide? = none
  if saved.before_restart is some(restarted) {
    kept = try replay(route, restarted)
    if ride.boarded > 0 or kept.ride.boarded == 0 { return none }
    if kept.ride.is_won() and not saved.was_won { return none }
    before_restart = kept
  }

  chosen = match before_restart {
    some(kept) => seats_chosen(kept.past, kept.ride)
    none => seats_chosen(past, ride)
  }

  spec seated = before_restart else OldRide { ride, cursor, past }
  proof later_seats_change_nothing(chosen, saved.later_seats, seated.past, seated.ride)
  proof boarded_only_grows(past, ride)
  last_seats = chosen + saved.later_seats
  if last_seats.size > route.tickets.size { return none }
  if saved.later_seats.any(seat => seat >= route.seat_count) { return none }

  is_paused = ride.phase() is :reshuffling
  Game { ride, cursor, is_paused, was_won: saved.was_won, past, before_restart, last_seats }
}

// The seat that each passenger was given on the way to `ride`.
fn seats_chosen(past: [Ride], ride: Ride) -> List<Size> {
  proved require leads_to(past, ride)

  claim result.size == ride.boarded and is_seated_by(result, past, ride)
  claim every seat in result { seat < ride.route.seat_count }
  claim every seats: List<Size> {
    if is_seated_by(seats, past, ride) { result.is_prefix_of(seats) }
  }

  var chosen = List<Size>()
  for index, before in past {
    invariant chosen.size == (past.get(index) else ride).boarded
    invariant is_seated_by(chosen, past[..index], past.get(index) else ride)

    if event_between(before, past.get(index + 1) else ride) is :seat(seat) { chosen.push(seat) }
  }

  chosen
}

fn record(past: [Ride], ride: Ride, cursor: Size) -> SavedRide {
  proved require leads_to(past, ride)

  claim result.cursor == cursor and is_record(result.events, past, ride)

  var events = List<Event>()
  for index, before in past {
    events.push(event_between(before, past.get(index + 1) else ride))
  }

  SavedRide { events, cursor }
}

fn event_between(before: Ride, after: Ride) -> Event {
  proved require after.comes_after(before)

  claim leads_by(result, before, after)

  if after.stop > before.stop { return :drive }
  if after.boarded == before.boarded { return :step }
  :seat(after.bus.seat_of(before.boarded) else panic("that passenger had just sat down"))
}

// Returns none if the rules don't allow one of the events, or the cursor couldn't be there.
fn replay(route: Route, saved: SavedRide) -> OldRide? {
  claim if result is some(found) {
    found.ride.route == route and is_sound(found) and is_ride_saved_as(found, saved)
  }

  claim every left: OldRide {
    if left.ride.route == route and is_sound(left) and is_ride_saved_as(left, saved) {
      result == left
    }
  }

  var ride = Ride.new(route), past = List<Ride>()
  for index, event in saved.events {
    // The events so far have been played by the rules.
    invariant ride.route == route
      and leads_to(past, ride)
      and is_record(saved.events[..index], past, ride)

    // The rules leave no choice, so this retraces any ride that was saved so.
    invariant every left: OldRide {
      if left.ride.route == route and is_sound(left) and is_ride_saved_as(left, saved) {
        past == left.past[..index] and ride == (left.past.get(index) else left.ride)
      }
    }

    next = try ride_after(ride, event)
    past.push(ride)
    ride = next
  }

  if saved.cursor >= route.seat_count { return none }
  if ride.phase() is :seating(_) and not ride.bus.is_free(saved.cursor) { return none }
  OldRide { ride, cursor: saved.cursor, past }
}

fn ride_after(before: Ride, event: Event) -> Ride? {
  claim if result is some(after) { leads_by(event, before, after) }
  claim every after: Ride {
    if leads_by(event, before, after) { result == after }
  }

  var ride = before
  match (event, ride.phase()) {
    (:seat(seat), _) => if not ride.seat_next(seat) { return none }
    (:step, :reshuffling) => ride.advance()
    (:drive, :settled) => ride.drive_on()
    else => return none
  }

  ride
}

proof fn later_seats_change_nothing(seats: [Size], later: [Size], past: [Ride], ride: Ride) {
  require is_seated_by(seats, past, ride)

  claim is_seated_by(seats + later, past, ride)
}

// Whether this is `left`, with all that could be undone in it. It has no hint or refusal, and an
// unfinished reshuffle is paused.
pub spec fn Game.is_back_from(self, left: Game) -> Bool {
  @ride == left.ride
    and @cursor == left.cursor
    and @past == left.past
    and @before_restart == left.before_restart
    and @was_won == left.was_won
    and @last_seats == left.last_seats
    and @notice is none
    and @is_paused == @ride.is_step_due()
}

pub spec fn Game.is_saved_as(self, saved: SavedGame) -> Bool {
  saved.was_won == @was_won
    and saved.later_seats == @last_seats[@seated_count()..]
    and saved.ride.cursor == @cursor
    and is_record(saved.ride.events, @past, @ride)
    and if @before_restart is some(kept) {
      saved.before_restart is some(restarted) and is_ride_saved_as(kept, restarted)
    } else {
      saved.before_restart is none
    }
}

spec fn is_sound(kept: OldRide) -> Bool {
  leads_to(kept.past, kept.ride) and can_have_cursor(kept.ride, kept.cursor)
}

spec fn is_ride_saved_as(kept: OldRide, saved: SavedRide) -> Bool {
  saved.cursor == kept.cursor and is_record(saved.events, kept.past, kept.ride)
}

// Whether the events lead from each ride of `past` to the next, and from the last to `ride`.
spec fn is_record(events: [Event], past: [Ride], ride: Ride) -> Bool {
  events.size == past.size and every index in 0..past.size {
    leads_by(events[index], past[index], past.get(index + 1) else ride)
  }
}

spec fn leads_by(event: Event, before: Ride, after: Ride) -> Bool {
  match event {
    :seat(seat) => after.is_seating_after(before, seat)
    :step => after.is_step_after(before)
    :drive => after.is_drive_after(before)
  }
}
