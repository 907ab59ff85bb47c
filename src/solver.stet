// Finds a way to win a ride, by trying every choice of seats.
import ./ride { Ride }

// The seats to choose, in order, for those who have yet to board. Returns none if no choice wins.
pub fn winning_seats(take ride: Ride) -> List<Size>? {
  loop {
    for passenger in 0..ride.boarded {
      if ride.has_let_down(passenger) { return none }
    }

    match ride.phase() {
      :seating(_) => break
      :reshuffling => ride.settle()
      :settled => ride.drive_on()
      :finished => return if ride.is_won() { [] } else { none }
    }
  }

  for seat in 0..ride.bus.seats.size {
    if not ride.bus.is_free(seat) { continue }
    var next = ride
    _ = next.seat_next(seat)
    if winning_seats(next) is some(rest) { return [seat] + rest }
  }

  none
}
