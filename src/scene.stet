// Draws the parts of a ride's screen: the stops, the bus, the tickets and the table of moods.
import extra/tui { Color, Frame, Run, Style }
import ./bus { Rider, Step }
import ./moods { Dislike, Mood, rule_for }
import ./ride { Ride }
import ./story { name_of }

pub const muted = Style { dim: true }
pub const strong = Style { bold: true }
pub const good = Style { color: :green, bold: true }
pub const bad = Style { color: :red, bold: true }
const paintwork = Style { color: :cyan }

pub table face(mood: Mood) -> Str {
  :cheer  => "(^o^)"
  :worry  => "(o_O)"
  :temper => "(>_<)"
  :gloom  => "(T_T)"
}

table color(mood: Mood) -> Color {
  :cheer  => :numbered(220)
  :worry  => :numbered(177)
  :temper => :numbered(203)
  :gloom  => :numbered(75)
}

pub fn style_of(mood: Mood) -> Style { Style { color: color(mood) } }

// Stops have letters, so that a number always means a seat.
pub fn stop_letter(stop: Size) -> Char { Char(u8(Int('A') + stop)) }

pub fn stop_runs(ride: Ride) -> List<Run> {
  var runs = List<Run>()
  for stop, name in ride.route.stops {
    if stop > 0 { runs.push(Run { text: "─", style: muted }) }
    style = Style { dim: stop < ride.stop, reverse: stop == ride.stop }
    runs.push(Run { text: " {stop_letter(stop)} {name} ", style })
  }

  runs
}

pub const bus_rows = 6

// A seat's columns are its window, and the post on its right.
const seat_columns = 8
const cab = ["   ╭─────┬", "  / (._.)│", "╭─╯      │", "o   BUS  │", "╰──(O)───┴"]
const cab_columns = 10

// `cursor` is the seat that the player is considering for whoever is next in line.
pub fn draw_bus(edit frame: Frame, ride: Ride, cursor: Size) {
  seat_count = ride.bus.seats.size
  left = (frame.columns - cab_columns - seat_count * seat_columns) / 2
  first_window = left + cab_columns
  frame.put(0, bus_rows - 1, "╌".repeat(frame.columns), muted)
  for row, line in cab { frame.put(left, row, line, paintwork) }

  for seat, occupant in ride.bus.seats {
    column = first_window + seat * seat_columns
    draw_window(edit frame, column, seat, is_last: seat == seat_count - 1)
    rider = occupant else continue
    draw_rider(edit frame, column, ride, rider, Style {})
    if ride.bus.discomfort_at(rider.mood, seat, seat) > 0 { frame.put(column + 6, 1, "!", strong) }
  }

  frame.put(first_window + (seat_count - 1) * seat_columns - 2, 4, "(O)", paintwork)
  if ride.phase() is :seating(rider) {
    column = first_window + cursor * seat_columns
    draw_rider(edit frame, column, ride, rider, Style { reverse: true })
    frame.put(column + 2, 5, " ▲ ", strong)
  } else if ride.bus.steps.last() is some(step) {
    draw_step(edit frame, first_window, step)
  }
}

fn draw_window(edit frame: Frame, column: Int, seat: Size, is_last: Bool) {
  frame.put(column, 0, if is_last { "───────╮" } else { "───────┬" }, paintwork)
  for row in 1..=3 { frame.put(column + 7, row, "│", paintwork) }
  frame.put(column, 4, if is_last { "───────╯" } else { "───────┴" }, paintwork)
  frame.put(column + 3, 4, "{seat + 1}", strong)
}

// Puts text in the middle of a window.
fn put_centered(edit frame: Frame, column: Int, row: Int, text: Str, style: Style) {
  frame.put(column + (seat_columns - 1 - text.char_count()) / 2, row, text, style)
}

fn draw_rider(edit frame: Frame, column: Int, ride: Ride, rider: Rider, base: Style) {
  ticket = ride.route.tickets[rider.passenger]
  style = Style { ..base, color: color(rider.mood) }
  put_centered(edit frame, column, 0, " {name_of(rider.passenger)} ", Style { ..base, bold: true })
  put_centered(edit frame, column, 1, face(rider.mood), Style { ..style, bold: true })
  put_centered(edit frame, column, 2, rider.mood.title, style)

  // The mood on the ticket is bright when the next stop is this passenger's.
  wish = Style { color: color(ticket.ends), dim: ticket.off > ride.stop + 1 }
  put_centered(edit frame, column, 3, "→{ticket.ends.title}", wish)
}

// Marks the latest step on the road, with sparks under a change and an arrow for a move.
fn draw_step(edit frame: Frame, first_window: Int, step: Step) {
  from = first_window + step.seat * seat_columns + 3
  match step.action {
    :change(_) => {
      style = Style { color: color(rule_for(step.rider.mood).becomes), bold: true }
      frame.put(from - 3, 5, " ✶ ✶ ✶ ", style)
    }
    :move(move) => {
      to = first_window + move.to * seat_columns + 3
      line = "━".repeat((to - from).abs() - 1)
      arrow = if to < from { " ▲{line}┛ " } else { " ┗{line}▲ " }
      frame.put(min(from, to) - 1, 5, arrow, Style { ..style_of(step.rider.mood), bold: true })
    }
  }
}

// Draws a line across the top of a section, with its title.
pub fn draw_heading(edit frame: Frame, title: Str) {
  frame.put(0, 0, "─".repeat(frame.columns), muted)
  frame.put(0, 0, "{title} ", strong)
}

pub const ticket_rows = 3
const ticket_columns = 9

pub fn draw_tickets(edit frame: Frame, ride: Ride) {
  draw_heading(edit frame, "Tickets")
  frame.put(1, 1, "on at", muted)
  frame.put(1, 2, "off at", muted)
  for passenger, ticket in ride.route.tickets {
    column = 8 + passenger * ticket_columns
    has_left = ride.exits[passenger] is not none
    is_next = ride.phase() is :seating(rider) and rider.passenger == passenger
    (mark, style) = if ride.has_let_down(passenger) {
      (" ✗", bad)
    } else if has_left {
      (" ✓", good)
    } else {
      ("", Style { bold: true, reverse: is_next })
    }

    frame.put(column, 0, " {name_of(passenger)}{mark} ", style)

    on = Style { ..style_of(ticket.starts), dim: passenger < ride.boarded }
    frame.put(column + 1, 1, "{stop_letter(ticket.on)} {ticket.starts.title}", on)
    off = Style { ..style_of(ticket.ends), dim: has_left }
    frame.put(column + 1, 2, "{stop_letter(ticket.off)} {ticket.ends.title}", off)
  }
}

pub const table_rows = 5

const order_of_play = [
  "Moods change, then people move,",
  "front first, once each a stop.",
  "They take the nearest better",
  "seat. Ties go toward the front.",
]

// Highlights the part of the table that `latest` came from.
pub fn draw_table(edit frame: Frame, latest: Step?) {
  draw_heading(edit frame, "Mood")
  for (column, title) in [(8, " beside "), (17, " turns to "), (30, " can't stand ")] {
    frame.put(column, 0, title, strong)
  }

  for index, mood in Mood.all {
    row = index + 1
    rule = rule_for(mood)
    action = if latest is some(step) and step.rider.mood == mood { some(step.action) } else { none }
    is_changing = action is some(:change(_))
    frame.put(1, row, mood.title, Style { ..style_of(mood), reverse: action is not none })
    frame.put(9, row, rule.beside.title, Style { ..style_of(rule.beside), reverse: is_changing })
    frame.put(18, row, rule.becomes.title, Style { ..style_of(rule.becomes), reverse: is_changing })
    (dislike, style) = dislike_label(rule.dislike)
    frame.put(31, row, dislike, Style { ..style, reverse: action is some(:move(_)) })
    frame.put(48, row, order_of_play[index], muted)
  }
}

fn dislike_label(dislike: Dislike) -> (Text, Style) {
  match dislike {
    :being_alone => ("sitting alone", Style {})
    :any_neighbor => ("any neighbor", Style {})
    :neighbor(mood) => ("{mood.title}", style_of(mood))
  }
}

pub fn line_runs(line: story.Line) -> List<Run> {
  [
    Run { text: " {name_of(line.passenger).pad_end(4)}", style: strong },
    Run { text: "{face(line.mood)} {line.event.pad_end(16)}", style: style_of(line.mood) },
    Run { text: line.reason },
  ]
}
