// A game as it's saved. A ride is saved as what happened on it, and comes back by playing that
// again from the route's start, so that no save can hold a ride that the rules don't allow.
part of game

pub type Event = seat(Size) | step | drive

pub data SavedRide { events: List<Event>, cursor: Size }

pub data SavedGame { ride: SavedRide, before_restart: SavedRide?, was_won: Bool }

pub fn Game.saved(self) -> SavedGame {
  SavedGame {
    ride: record(@past, @ride, @cursor),
    before_restart: @before_restart.map(kept => record(kept.past, kept.ride, kept.cursor)),
    was_won: @was_won,
  }
}

// Returns none if no game on this route could have been saved so.
pub fn Game.restore(route: Route, saved: SavedGame) -> Game? {
  OldRide { ride, cursor, past } = try replay(route, saved.ride)
  if ride.is_won() and not saved.was_won { return none }

  var before_restart: OldRide? = none
  if saved.before_restart is some(restarted) {
    kept = try replay(route, restarted)
    if ride.boarded > 0 or kept.ride.boarded == 0 { return none }
    if kept.ride.is_won() and not saved.was_won { return none }
    before_restart = kept
  }

  is_paused = ride.phase() is :reshuffling
  Game { ride, cursor, is_paused, was_won: saved.was_won, past, before_restart }
}

fn record(past: [Ride], ride: Ride, cursor: Size) -> SavedRide {
  var events = List<Event>()
  for index, before in past {
    events.push(event_between(before, past.get(index + 1) else ride))
  }

  SavedRide { events, cursor }
}

fn event_between(before: Ride, after: Ride) -> Event {
  if after.stop > before.stop { return :drive }
  if after.boarded == before.boarded { return :step }
  :seat(after.bus.seat_of(before.boarded) else panic("that passenger had just sat down"))
}

// Returns none if the rules don't allow one of the events, or the cursor couldn't be there.
fn replay(route: Route, saved: SavedRide) -> OldRide? {
  var ride = Ride.new(route), past = List<Ride>()
  for event in saved.events {
    next = try ride_after(ride, event)
    past.push(ride)
    ride = next
  }

  if saved.cursor >= route.seat_count { return none }
  if ride.phase() is :seating(_) and not ride.bus.is_free(saved.cursor) { return none }
  OldRide { ride, cursor: saved.cursor, past }
}

fn ride_after(before: Ride, event: Event) -> Ride? {
  var ride = before
  match (event, ride.phase()) {
    (:seat(seat), _) => if not ride.seat_next(seat) { return none }
    (:step, :reshuffling) => ride.advance()
    (:drive, :settled) => ride.drive_on()
    else => return none
  }

  ride
}
