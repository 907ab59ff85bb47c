// Finds a way to win a ride, by trying every choice of seats.
import ./ride { Ride, only_the_seat_is_chosen }

// Whether the rules allow some way on from here that meets every ticket.
pub spec fn can_be_won(ride: Ride) -> Bool {
  decreases (
    ride.route.stops.size - ride.stop,
    ride.route.tickets.size - ride.boarded,
    if ride.is_step_due() { 1 } else { 0 },
  )

  // A missed ticket stays missed, so the search can give up at the first one.
  claim if result {
    every passenger in 0..ride.exits.size {
      ride.exits[passenger] is none or ride.exits[passenger] == ride.route.tickets[passenger].ends
    }
  }

  if ride.is_at_last_stop() { return ride.meets_every_ticket() }
  any next: Ride {
    (next.is_reshuffle_after(ride)
        or next.is_drive_after(ride)
        or any seat in 0..ride.bus.seats.size { next.is_seating_after(ride, seat) })
      and can_be_won(next)
  }
}

// Whether the ride can still be won once the next in line has taken this seat.
pub spec fn is_winning_seat(ride: Ride, seat: Int) -> Bool {
  any next: Ride { next.is_seating_after(ride, seat) and can_be_won(next) }
}

// The seats to choose, in order, for those who have yet to board. Returns none if no choice wins.
pub fn winning_seats(take ride: Ride) -> List<Size>? {
  claim (result is not none) == can_be_won(old ride)
  claim if result is some(seats) and (old ride).is_anyone_waiting() {
    seats.size > 0 and is_winning_seat(old ride, seats[0])
  }

  loop {
    invariant can_be_won(ride) == can_be_won(old ride)
    invariant if (old ride).is_anyone_waiting() { ride == old ride }

    for passenger in 0..ride.boarded {
      if ride.has_let_down(passenger) { return none }
    }

    spec before = ride
    match ride.phase() {
      :seating(_) => break
      :reshuffling => ride.settle()
      :settled => ride.drive_on()
      :finished => return if ride.is_won() { [] } else { none }
    }

    proof chances_are_kept(before, ride)
  }

  for seat in 0..ride.bus.seats.size {
    invariant every tried in 0..seat { not is_winning_seat(ride, tried) }

    if not ride.bus.is_free(seat) { continue }
    var next = ride
    _ = next.seat_next(seat)
    proof seat_decides(ride, seat, next)
    if winning_seats(next) is some(rest) { return [seat] + rest }
  }

  none
}

// The player has no say in a reshuffle or a drive, so neither changes whether a ride can be won.
proof fn chances_are_kept(before: Ride, after: Ride) {
  require after.is_reshuffle_after(before) or after.is_drive_after(before)

  claim can_be_won(after) == can_be_won(before)

  prove every other: Ride {
    if other.is_reshuffle_after(before) or other.is_drive_after(before) { other == after }
  } by {
    only_the_seat_is_chosen(before, after, other)
  }
}

proof fn seat_decides(before: Ride, seat: Size, after: Ride) {
  require after.is_seating_after(before, seat)

  claim is_winning_seat(before, seat) == can_be_won(after)

  // Taking this seat can lead to no other ride.
  prove every other: Ride {
    if other.is_seating_after(before, seat) { other == after }
  } by {
    only_the_seat_is_chosen(before, after, other)
  }
}
