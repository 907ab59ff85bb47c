import extra/term_ui as ui
import ./helpers { ride_with }
import ./routes { routes }

fn drawn(columns: Int, rows: Int, draw: fn(edit Frame)) -> List<Text> {
  var frame = Frame.new((columns, rows))
  draw(edit frame)
  frame.text().lines().map(line => "{line.trim_end()}")
}

// Musical Chairs, after Ada has been rattled and has moved.
fn after_a_move() -> Ride {
  var ride = Ride.new(routes[2])
  expect ride.seat_next(0) and ride.seat_next(1)
  ride.settle()
  ride
}

test "the bus shows each rider's mood and wish, and an arrow for a move" {
  expect drawn(42, bus_rows, (edit frame) => draw_bus(edit frame, after_a_move(), 0)) == [
    "   ╭─────┬───────┬─ Bo ──┬───────┬─ Ada ─╮",
    "  / (._.)│       │ (>_<) │       │ (o_O) │",
    "╭─╯      │       │Temper │       │ Worry │",
    "o   BUS  │       │→Temper│       │→Worry │",
    "╰──(O)───┴───1───┴───2───┴───3──(O)──4───╯",
    "╌╌╌╌╌╌╌╌╌╌╌╌ ┗━━━━━━━━━━━━━━━━━━━━━━━▲ ╌╌╌",
  ]
}

test "whoever is next in line is shown at the cursor, and someone uncomfortable is marked" {
  var ride = Ride.new(routes[2])
  expect ride.seat_next(0)
  lines = drawn(42, bus_rows, (edit frame) => draw_bus(edit frame, ride, 2))
  expect lines[1] == "  / (._.)│ (^o^)!│       │ (>_<) │       │"
  expect lines[5] == "╌╌╌╌╌╌╌╌╌╌╌╌╌╌╌╌╌╌╌╌╌╌╌╌╌╌╌╌ ▲ ╌╌╌╌╌╌╌╌╌╌╌"
}

// Seats passengers in these moods on a bus of four seats, and takes the first step.
fn after_first_step(riders: [(Mood, Size)]) -> Ride {
  var ride = ride_with(4, riders)
  ride.advance()
  ride
}

fn bus_row(ride: Ride, row: Size) -> Text {
  drawn(42, bus_rows, (edit frame) => draw_bus(edit frame, ride, 0))[row]
}

test "the road has sparks under a change, and an arrow that points to a mover's new seat" {
  expect bus_row(after_first_step([(:gloom, 1), (:cheer, 2)]), 5)
    == "╌╌╌╌╌╌╌╌╌╌╌╌╌╌╌╌╌╌ ✶ ✶ ✶ ╌╌╌╌╌╌╌╌╌╌╌╌╌╌╌╌╌"
  expect bus_row(after_first_step([(:worry, 0), (:cheer, 3)]), 5)
    == "╌╌╌╌╌╌╌╌╌╌╌╌╌╌╌╌╌╌╌╌ ▲━━━━━━━━━━━━━━━┛ ╌╌╌"
}

test "everyone uncomfortable is marked, with one unwelcome neighbor or two, and nobody else is" {
  ride = after_first_step([(:temper, 0), (:temper, 1), (:worry, 2), (:gloom, 3)])
  expect bus_row(ride, 1) == "  / (._.)│ (>_<)!│ (>_<)!│ (o_O)!│ (T_T)!│"
  expect bus_row(after_first_step([(:cheer, 0), (:worry, 1), (:gloom, 3)]), 1)
    == "  / (._.)│ (^o^) │ (o_O) │       │ (T_T) │"
}

fn highlighted_in_table(ride: Ride) -> Text {
  var frame = Frame.new((80, table_rows))
  draw_table(edit frame, ride.bus.steps.last())
  ui.highlighted_text(frame)
}

test "the table highlights the rule behind the latest step" {
  expect highlighted_in_table(after_first_step([(:cheer, 0), (:temper, 1)])) == "CheerTemperWorry"
  expect highlighted_in_table(after_first_step([(:gloom, 0), (:worry, 1)])) == "GloomWorry"
  expect highlighted_in_table(after_first_step([(:gloom, 0)])) == ""
}

test "the tickets say where and how each passenger gets on and off" {
  var ride = after_a_move()
  ride.drive_on()
  expect drawn(36, ticket_rows, (edit frame) => draw_tickets(edit frame, ride)) == [
    "Tickets  Ada ──── Bo ✓ ─── Cy ──────",
    " on at   A Cheer  A Temper B Worry",
    " off at  C Worry  B Temper C Temper",
  ]
}

test "the current stop and the next passenger's ticket are highlighted" {
  var ride = after_a_move(), frame = Frame.new((80, ticket_rows))
  expect stop_runs(ride).filter(run => run.style.reverse).map(run => run.text) == [" A Depot "]
  ride.drive_on()
  expect stop_runs(ride).filter(run => run.style.reverse).map(run => run.text) == [" B Bandstand "]
  draw_tickets(edit frame, ride)
  expect ui.highlighted_text(frame).trim() == "Cy"
}

fn bright_wishes(ride: Ride) -> List<Text> {
  var frame = Frame.new((42, bus_rows))
  draw_bus(edit frame, ride, 0)
  frame.runs()[3]
    .filter(run => run.text.starts_with("→") and not run.style.dim)
    .map(run => run.text)
}

test "the mood on a ticket is bright just when the next stop is its passenger's" {
  var ride = after_a_move()
  expect bright_wishes(ride) == ["→Temper"]
  ride.drive_on()
  expect bright_wishes(ride) == ["→Temper", "→Worry"]
}

test "the table is printed in full" {
  expect drawn(46, table_rows, (edit frame) => draw_table(edit frame, none)) == [
    "Mood ─── beside ─ turns to ─── can't stand ───",
    " Cheer   Temper   Worry        sitting alone",
    " Worry   Worry    Temper       Temper",
    " Temper  Gloom    Gloom        any neighbor",
    " Gloom   Cheer    Cheer        Worry",
  ]
}

test "the longest reasons fit in 80 columns, beside a scrollbar" {
  // Ada and Dev have the longest names, and sit on both sides of Eve.
  outer = each(Mood.all)
  middle = each(Mood.all)
  seat_count = each(5, 8)
  var ride = ride_with(seat_count, [(outer, 0), (:gloom, 3), (:gloom, 4), (outer, 2), (middle, 1)])
  ride.settle()
  for line in story.lines(ride) {
    expect (line.reason, tui.row_width(line_runs(line)) <= 78) == (line.reason, true)
  }
}
