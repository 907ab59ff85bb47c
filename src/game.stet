// A ride as the player has it, with a cursor for choosing seats. It knows nothing about the screen.
import ./ride { Ride }
import ./route { Route }

pub type Game {
  pub readonly ride: Ride,
  // While someone is waiting, this is a free seat.
  pub readonly cursor: Size = 0,
  // A reply to the last key, or empty.
  pub readonly notice: Text = "",
}

pub fn Game.new(route: Route) -> Game { Game { ride: Ride.new(route) } }

// Moves the cursor to the next free seat in this direction, if there is one.
pub fn Game.move_cursor(edit self, direction: Int) {
  require direction == 1 or direction == -1

  var seat = @cursor + direction
  while @ride.bus.rider_at(seat) is not none { seat += direction }
  if @ride.bus.is_free(seat) { @cursor = seat }
}

pub fn Game.choose_seat(edit self, seat: Size) {
  if not @ride.seat_next(seat) {
    is_taken = @ride.bus.rider_at(seat) is not none
    @notice = if is_taken { "Seat {seat + 1} is taken." } else { "There's no seat {seat + 1}." }
    return
  }

  @cursor = seat
  @refresh()
}

pub fn Game.step(edit self) { @ride.advance() }

pub fn Game.skip_reshuffle(edit self) { @ride.settle() }

pub fn Game.drive_on(edit self) {
  @ride.drive_on()
  @refresh()
}

// Clears the notice, and takes the cursor to the nearest free seat.
fn Game.refresh(edit self) {
  @notice.clear()
  if @ride.phase() is not :seating(_) { return }
  var free_seats = List<Size>()
  for seat in 0..@ride.bus.seats.size {
    if @ride.bus.is_free(seat) { free_seats.push(seat) }
  }

  nearest = free_seats.min_by(seat => (seat - @cursor).abs())
  @cursor = nearest else panic("every route has a seat for everyone aboard")
}
