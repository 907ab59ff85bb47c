// Helpers that several files of tests use. Seats count from 0 here, as they do in the code.
import ./app { App }
import ./game { Game, SavedRide }
import ./moods { Mood }
import ./ride { Ride }
import ./route { Route, Ticket }
import ./save { Save }
import /test/keys { last_bus_win }

// The seats that win Last Bus Home, in the order of boarding.
pub fn last_bus_win_seats() -> List<Size> {
  last_bus_win.bytes.filter(key => key.is_digit()).map(key => Size(key - '1'))
}

// Takes these seats, and goes on until someone else is waiting or the ride ends.
pub fn play(edit game: Game, seats: [Size]) {
  for seat in seats {
    expect game.current.ride.phase() is :seating(_) and game.current.ride.bus.is_free(seat)
    game.choose_seat(seat)
    game.skip_reshuffle()
    while game.current.ride.phase() is :settled {
      game.drive_on()
      game.skip_reshuffle()
    }
  }
}

// Seats passengers in these moods and seats at the first of two stops. Each has a ticket for the
// mood that they start in.
pub fn ride_with(seat_count: Size, riders: [(Mood, Size)]) -> Ride {
  tickets = riders.map(((mood, _)) => Ticket { on: 0, starts: mood, off: 1, ends: mood })
  var ride = Ride.new(Route { title: "", tip: "", seat_count, stops: ["One", "Two"], tickets })
  for (_, seat) in riders { expect ride.seat_next(seat) }
  ride
}

// A save with a good checksum, and a ride that the rules can't produce.
pub fn one_seat_for_two() -> List<u8> {
  var save = Save.of(App.new())
  save.routes[0].game.ride = SavedRide { events: [:seat(0), :seat(0)], cursor: 1 }
  save.encode()
}

// The rows of the bus's picture that say something about each seat.
pub table BusRow | offset: Size {
  names          | 0
  moods          | 2
  wishes         | 3
  road           | 5
}

// The text in each seat's window, on this row of the bus.
pub fn windows(screen: Str, row: BusRow) -> List<Text> {
  rows = screen.lines().map(line => line.char_list())
  top = rows.find_where(cells => cells.has('╭') and cells.has('┬')) else panic("no bus in {screen}")
  first = (rows[top].find('┬') else panic("no cab")) + 1
  List.filled_by(rows[top].count(cell => cell == '┬'), seat => {
    text = rows[top + row.offset][first + 8 * seat..][..7].map(cell => "{cell}").join("")
    "{text.replace("─", "").trim()}"
  })
}
