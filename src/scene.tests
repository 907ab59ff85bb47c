import ./route { Route, Ticket }
import ./routes { routes }

fn drawn(columns: Int, rows: Int, draw: fn(edit Frame)) -> List<Text> {
  var frame = Frame.new((columns, rows))
  draw(edit frame)
  frame.text().lines().map(line => "{line.trim_end()}")
}

// Musical Chairs, after Ada has been rattled and has moved.
fn after_a_move() -> Ride {
  var ride = Ride.new(routes[2])
  expect ride.seat_next(0) and ride.seat_next(1)
  ride.settle()
  ride
}

test "the bus shows each rider's mood and wish, and an arrow for a move" {
  expect drawn(42, bus_rows, (edit frame) => draw_bus(edit frame, after_a_move(), 0)) == [
    "   ╭─────┬───────┬─ Bo ──┬───────┬─ Ada ─╮",
    "  / (._.)│       │ (>_<) │       │ (o_O) │",
    "╭─╯      │       │Temper │       │ Worry │",
    "o   BUS  │       │→Temper│       │→Worry │",
    "╰──(O)───┴───1───┴───2───┴───3──(O)──4───╯",
    "╌╌╌╌╌╌╌╌╌╌╌╌ ┗━━━━━━━━━━━━━━━━━━━━━━━▲ ╌╌╌",
  ]
}

test "whoever is next in line is shown at the cursor, and someone uncomfortable is marked" {
  var ride = Ride.new(routes[2])
  expect ride.seat_next(0)
  lines = drawn(42, bus_rows, (edit frame) => draw_bus(edit frame, ride, 2))
  expect lines[1] == "  / (._.)│ (^o^)!│       │ (>_<) │       │"
  expect lines[5] == "╌╌╌╌╌╌╌╌╌╌╌╌╌╌╌╌╌╌╌╌╌╌╌╌╌╌╌╌ ▲ ╌╌╌╌╌╌╌╌╌╌╌"
}

test "the tickets say where and how each passenger gets on and off" {
  var ride = after_a_move()
  ride.drive_on()
  expect drawn(36, ticket_rows, (edit frame) => draw_tickets(edit frame, ride)) == [
    "Tickets  Ada ──── Bo ✓ ─── Cy ──────",
    " on at   A Cheer  A Temper B Worry",
    " off at  C Worry  B Temper C Temper",
  ]
}

test "the table is printed in full" {
  expect drawn(46, table_rows, (edit frame) => draw_table(edit frame, none)) == [
    "Mood ─── beside ─ turns to ─── can't stand ───",
    " Cheer   Temper   Worry        sitting alone",
    " Worry   Worry    Temper       Temper",
    " Temper  Gloom    Gloom        any neighbor",
    " Gloom   Cheer    Cheer        Worry",
  ]
}

test "the longest reasons fit in 80 columns, beside a scrollbar" {
  // Ada and Dev have the longest names, and sit on both sides of Eve.
  outer = each(Mood.all)
  middle = each(Mood.all)
  seat_count = each(5, 8)
  tickets = [outer, :gloom, :gloom, outer, middle].map(starts => Ticket {
    on: 0,
    starts,
    off: 1,
    ends: :cheer,
  })

  var ride = Ride.new(Route { title: "", tip: "", seat_count, stops: ["One", "Two"], tickets })
  for seat in [0, 3, 4, 2, 1] { expect ride.seat_next(seat) }
  ride.settle()
  for line in story.lines(ride) {
    expect (line.reason, tui.row_width(line_runs(line)) <= 78) == (line.reason, true)
  }
}
