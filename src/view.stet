// What the screen shows, and what each key does.
import extra/term_ui as ui
import extra/tui { Run, Style }
import ./game { Game }
import ./ride { Ride }
import ./scene { bad, good, muted, strong }
import ./story { name_of }

const screen_columns = 80
const screen_rows = 24

// Long enough to read one step's reason.
const step_time = 1400ms

// This runs again after every key or timer, so change the state only inside a handler, such as
// `if ui.is_pressed(…)` or `if ui.every(…)`.
pub fn show(edit game: Game) {
  ui.with_size((columns, rows) => {
    if columns < screen_columns or rows < screen_rows {
      ui.text(
        "The bus needs a window of {screen_columns} by {screen_rows}. Enlarge it, or press q to quit."
      )
    } else {
      ui.row(height: :fill, () => {
        ui.spacer()

        // A tall window has room for a blank line between the sections.
        ui.column(
          width: :fixed(screen_columns),
          gap: if rows >= 32 { 1 } else { 0 },
          () => ride_screen(edit game),
        )
        ui.spacer()
      })
    }
  })

  if ui.is_pressed(:char('q')) { ui.quit() }
}

fn ride_screen(edit game: Game) {
  ui.column(() => {
    ui.styled_text(
      [
        Run { text: " {game.ride.route.title}  ", style: strong },
        Run { text: game.ride.route.tip, style: muted },
      ],
      wraps: false,
    )
    ui.styled_text(scene.stop_runs(game.ride), wraps: false)
  })

  ui.canvas(
    height: :fixed(scene.bus_rows),
    (edit frame) => scene.draw_bus(edit frame, game.ride, game.cursor),
  )
  ui.canvas(
    height: :fixed(scene.ticket_rows),
    (edit frame) => scene.draw_tickets(edit frame, game.ride),
  )
  ui.canvas(
    height: :fixed(scene.table_rows),
    (edit frame) => scene.draw_table(edit frame, game.ride.bus.steps.last()),
  )
  stop_log(game.ride)
  ui.column(() => {
    if game.notice.is_empty() {
      ui.styled_text(prompt(game), wraps: false)
    } else {
      ui.label(" {game.notice}", style: strong)
    }

    ride_keys(edit game)
  })
}

fn stop_log(ride: Ride) {
  lines = story.lines(ride)
  ui.column(height: :fill, () => {
    ui.canvas(
      height: :fixed(1),
      (edit frame) => scene.draw_heading(edit frame, "At {ride.route.stops[ride.stop]}"),
    )

    // The name has the count in it, so that a new line scrolls the log back to its end.
    ui.scroll_list("log {ride.stop} {lines.size}", lines.size, follows_end: true, index => {
      ui.styled_text(scene.line_runs(lines[index]), wraps: false)
    })
  })
}

fn prompt(game: Game) -> List<Run> {
  ride = game.ride
  match ride.phase() {
    :seating(rider) => {
      ticket = ride.route.tickets[rider.passenger]
      [
        Run { text: " {name_of(rider.passenger)} boards in ", style: strong },
        Run { text: rider.mood.title, style: scene.style_of(rider.mood) },
        Run { text: ", to step off at {ride.route.stops[ticket.off]} in ", style: strong },
        Run { text: ticket.ends.title, style: scene.style_of(ticket.ends) },
        Run { text: ". Which seat?", style: strong },
      ]
    }
    :reshuffling if game.is_paused => [
      Run { text: " Paused. Press → for the next step.", style: strong },
    ]
    :reshuffling => [Run { text: " The bus stirs…", style: strong }]
    :settled => [
      Run { text: " All settled. Next stop: {ride.route.stops[ride.stop + 1]}.", style: strong },
    ]
    :finished if ride.is_won() => [
      Run { text: " Ding ding! Everyone stepped off in the mood on their ticket.", style: good },
    ]
    :finished => [
      Run {
        text: " End of the line. Tickets met: {ride.tickets_met()} of {ride.route.tickets.size}.",
        style: bad,
      },
    ]
  }
}

fn is_confirmed() -> Bool { ui.is_pressed(:enter) or ui.is_pressed(:char(' ')) }

fn ride_keys(edit game: Game) {
  key_bar("{phase_keys(game.ride)}  u:undo  r:restart  q:quit")
  match game.ride.phase() {
    :seating(_) => seating_keys(edit game)
    :reshuffling => {
      if is_confirmed() { game.skip_reshuffle() }
      if ui.is_pressed(:left) { game.step_back() }
      if ui.is_pressed(:right) { game.step_and_pause() }
      if not game.is_paused and ui.after("step {game.ride.bus.steps.size}", step_time) {
        game.step()
      }
    }
    :settled => {
      if is_confirmed() { game.drive_on() }
      if ui.is_pressed(:left) { game.step_back() }
    }
    // Enter does nothing here, so that one too many can't wipe out the result.
    :finished => {}
  }

  if ui.is_pressed(:char('u')) or ui.is_pressed(:backspace) { game.undo() }
  if ui.is_pressed(:char('r')) { game.restart() }
}

fn seating_keys(edit game: Game) {
  if ui.is_pressed(:left) { game.move_cursor(-1) }
  if ui.is_pressed(:right) { game.move_cursor(1) }
  if is_confirmed() { game.choose_seat(game.cursor) }
  if ui.is_pressed(:char('h')) { game.hint() }
  for seat, digit in "123456789".char_list() {
    if ui.is_pressed(:char(digit)) { game.choose_seat(seat) }
  }
}

fn phase_keys(ride: Ride) -> Text {
  match ride.phase() {
    :seating(_) => "1-{ride.bus.seats.size} or ←→ Enter:seat  h:hint"
    :reshuffling => "←→:step  Enter:skip"
    :settled if ride.bus.steps.is_empty() => "Enter:drive on"
    :settled => "Enter:drive on  ←:step back"
    :finished => "↑↓:scroll"
  }
}

// Shows entries such as "u:undo", which have two spaces between them.
fn key_bar(entries: Str) {
  var runs = List<Run>()
  for entry in entries.split_text("  ") {
    (key, some(action)) = entry.cut(':') else panic("each entry has a colon")
    runs.push(Run { text: " {key} ", style: Style { color: :cyan } })
    runs.push(Run { text: "{action} ", style: muted })
  }

  ui.styled_text(runs, wraps: false)
}
