// Lays out the pages. What each key does is in view_keys.stet.
part view_keys

import cores
import extra/term_ui as ui
import extra/tui { Frame, Run, Style }
import ./app { App }
import ./game { Game, Notice }
import ./moods { Mood }
import ./ride { Ride }
import ./scene { bad, good, muted, strong }
import ./story { name_of }

const screen_columns = 80
const screen_rows = 24

// Any taller, and the prompt would be a long way below the bus.
const max_rows = 36

const not_saved = "Not saved"

// This runs again after every key or timer, so change the state only inside a handler, such as
// `if ui.is_pressed(…)` or `if ui.every(…)`.
pub fn show(edit app: App) {
  ui.with_size((columns, rows) => {
    if columns < screen_columns or rows < screen_rows {
      ui.text(
        "The bus needs a window of {screen_columns} by {screen_rows}. Enlarge it, or press q to quit."
      )
    } else {
      ui.row(height: :fill, () => {
        ui.spacer()

        // A tall window has room for a blank line between the sections.
        ui.column(
          width: :fixed(screen_columns),
          height: :fixed(min(rows, max_rows)),
          gap: if rows >= 32 { 1 } else { 0 },
          () => page(edit app),
        )
        ui.spacer()
      })
    }
  })

  take_quit_key()
}

fn page(edit app: App) {
  if app.shows_rules {
    draw_rules()
    take_rules_keys(edit app)
    return
  }

  match app.page {
    :menu => {
      draw_menu(edit app)
      take_menu_keys(edit app)
    }
    :riding => {
      draw_ride(app.games[app.selected], app.is_save_failing)
      take_ride_keys(edit app)
    }
  }
}

fn draw_menu(edit app: App) {
  ui.column(gap: 1, padding: (0, 1), () => {
    ui.label("M O O D S   O N   T H E   B U S", style: strong, align: :center)
    faces = Mood.all.map(mood => Run {
      text: "  {scene.face(mood)} {mood.title}  ",
      style: scene.style_of(mood),
    })

    ui.styled_text(faces, wraps: false, align: :center)
    ui.label(
      "Seat each passenger so that they step off in the mood on their ticket.",
      align: :center,
    )
  })

  // The list takes its own keys, such as ↑, ↓, Home and End.
  ui.column(height: :fill, padding: (9, 0), () => {
    app.selected = ui.list("routes", app.games.size, app.selected, index => {
      ui.label(route_entry(index, app.games[index]))
    })
  })

  if app.is_save_failing { ui.label(not_saved, style: bad, align: :center) }
  ui.label(app.games[app.selected].current.ride.route.tip, style: muted, align: :center)
  won = app.games.count(game => game.was_won)
  if won == app.games.size {
    ui.label("Every route is won. Conductor of the year!", style: good, align: :center)
  } else {
    ui.label("Routes won: {won} of {app.games.size}", align: :center)
  }

  draw_key_bar(menu_labels)
}

fn route_entry(index: Size, game: Game) -> Text {
  route = game.current.ride.route
  status = if game.was_won {
    "✓ won"
  } else if game.current.ride.boarded > 0 {
    "started"
  } else {
    ""
  }

  sizes = "{route.tickets.size} passengers, {route.stops.size} stops"
  " {"{index + 1}".pad_start(2)}  {route.title.pad_end(21)}{sizes}     {status}"
}

const rules = [
  "Have every passenger step off in the mood on their ticket. At each stop, some step off, you seat those who are waiting, and then the bus reshuffles:",
  "1. A passenger beside the mood in the table turns to a new mood. Neighbors are those directly ahead and behind. The front goes first.",
  "2. When no mood can change, the first uncomfortable passenger (!) who can do better moves to the nearest free seat that suits them better. A tie goes toward the front. One unwelcome neighbor is better than two.",
  "3. Then it's back to 1, until nothing happens. At each stop, a passenger changes mood at most once, and moves at most once.",
  "In each window, → is the mood on the ticket. It's bright if their stop is next.",
]

fn draw_rules() {
  ui.column(height: :fill, gap: 1, padding: (1, 0), () => {
    ui.label("How to play", style: strong)
    for paragraph in rules { ui.text(paragraph) }
  })

  ui.canvas(height: :fixed(scene.table_rows), (edit frame) => scene.draw_table(edit frame, none))
  draw_key_bar(rules_labels)
}

fn draw_ride(game: Game, is_save_failing: Bool) {
  ride = game.current.ride
  ui.column(() => {
    ui.styled_text(
      [
        Run { text: " {ride.route.title}  ", style: strong },
        Run { text: ride.route.tip, style: muted },
      ],
      wraps: false,
    )
    ui.styled_text(scene.stop_runs(ride), wraps: false)
  })

  ui.canvas(
    height: :fixed(scene.bus_rows),
    (edit frame) => scene.draw_bus(edit frame, ride, game.current.cursor),
  )
  ui.canvas(height: :fixed(scene.ticket_rows), (edit frame) => scene.draw_tickets(edit frame, ride))
  ui.canvas(
    height: :fixed(scene.table_rows),
    (edit frame) => scene.draw_table(edit frame, ride.bus.steps.last()),
  )
  draw_log(ride, (edit heading) => if is_save_failing { draw_not_saved(edit heading) })
  ui.column(() => {
    if game.notice is some(notice) {
      ui.label(" {notice_in_words(notice)}", style: strong)
    } else {
      ui.styled_text(prompt(game), wraps: false)
    }

    draw_key_bar(ride_labels(game))
  })
}

// A small window has no row to spare for this, but the end of the log's heading is always free.
fn draw_not_saved(edit heading: Frame) {
  heading.put(heading.columns - not_saved.size - 2, 0, " {not_saved} ", bad)
}

// Lists what has happened at this stop. The list takes its own keys for scrolling.
fn draw_log(ride: Ride, add_to_heading: fn(edit Frame)) {
  lines = story.lines(ride)
  ui.with_size((_, rows) => ui.column(height: :fill, () => {
    var title = "At {ride.route.stops[ride.stop]}"
    hidden = lines.size - (rows - 1)
    if hidden > 0 {
      title.add(" (↑↓ for {hidden.with_noun("more line", "more lines")})")
    }

    ui.canvas(height: :fixed(1), (edit frame) => {
      scene.draw_heading(edit frame, title)
      add_to_heading(edit frame)
    })

    // A new line or a new height makes this a new list, which starts at its end.
    name = "log {ride.stop} {lines.size} {rows}"
    ui.scroll_list(name, lines.size, follows_end: true, index => {
      ui.styled_text(scene.line_runs(lines[index]), wraps: false)
    })

    // The "stays put" lines arrive with the last step, and mustn't push its reason out of sight. A
    // timer of 0s fires just once for each new list, so after that the player can scroll freely.
    if story.latest_step_index(ride) is some(index) and ui.after(name, 0s) {
      ui.scroll_to(name, index)
    }
  }))
}

fn notice_in_words(notice: Notice) -> Text {
  match notice {
    :seat_taken(seat) => "Seat {seat + 1} is taken."
    :no_such_seat(seat) => "There's no seat {seat + 1}."
    :nothing_to_undo => "There's nothing to undo."
    :hint(:take_seat(seat)) => "Hint: seat {seat + 1} can lead to a win."
    :hint(:undo_seats(count)) => {
      "Hint: no seat wins from here. Undo {count.with_noun("seat", "seats")}."
    }
  }
}

fn prompt(game: Game) -> List<Run> {
  ride = game.current.ride
  match ride.phase() {
    :seating(rider) => {
      ticket = ride.route.tickets[rider.passenger]
      [
        Run { text: " {name_of(rider.passenger)} boards in ", style: strong },
        Run { text: rider.mood.title, style: scene.style_of(rider.mood) },
        Run { text: ", to step off at {ride.route.stops[ticket.off]} in ", style: strong },
        Run { text: ticket.ends.title, style: scene.style_of(ticket.ends) },
        Run { text: ". Which seat?", style: strong },
      ]
    }
    :reshuffling if game.is_paused => [
      Run { text: " Paused. Press → for the next step.", style: strong },
    ]
    :reshuffling => [Run { text: " The bus stirs…", style: strong }]
    :settled => [
      Run { text: " All settled. Next stop: {ride.route.stops[ride.stop + 1]}.", style: strong },
    ]
    :finished if ride.is_won() => [
      Run { text: " Ding ding! Everyone stepped off in the mood on their ticket.", style: good },
    ]
    :finished => [
      Run {
        text: " End of the line. Tickets met: {ride.tickets_met()} of {ride.route.tickets.size}.",
        style: bad,
      },
    ]
  }
}

fn draw_key_bar(labels: [KeyLabel]) {
  var runs = List<Run>()
  for (keys, action) in labels {
    runs.push(Run { text: " {keys} ", style: Style { color: :cyan } })
    runs.push(Run { text: "{action} ", style: muted })
  }

  ui.styled_text(runs, wraps: false)
}
