// What the screen shows, and what each key does.
import cores
import extra/term_ui as ui
import extra/tui { Run, Style }
import ./app { App }
import ./game { Game, Notice }
import ./moods { Mood }
import ./ride { Ride }
import ./scene { bad, good, muted, strong }
import ./story { name_of }

const screen_columns = 80
const screen_rows = 24

// Any taller, and the prompt would be a long way below the bus.
const max_rows = 36

// Long enough to read one step's reason.
const step_time = 1400ms

const not_saved = "Not saved"

// This runs again after every key or timer, so change the state only inside a handler, such as
// `if ui.is_pressed(…)` or `if ui.every(…)`.
pub fn show(edit app: App) {
  ui.with_size((columns, rows) => {
    if columns < screen_columns or rows < screen_rows {
      ui.text(
        "The bus needs a window of {screen_columns} by {screen_rows}. Enlarge it, or press q to quit."
      )
    } else {
      ui.row(height: :fill, () => {
        ui.spacer()

        // A tall window has room for a blank line between the sections.
        ui.column(
          width: :fixed(screen_columns),
          height: :fixed(min(rows, max_rows)),
          gap: if rows >= 32 { 1 } else { 0 },
          () => page(edit app),
        )
        ui.spacer()
      })
    }
  })

  if ui.is_pressed(:char('q')) { ui.quit() }
}

fn page(edit app: App) {
  if app.shows_rules { return rules_page(edit app) }
  match app.page {
    :menu => menu(edit app)
    :riding => {
      ride_screen(edit app.games[app.selected], app.is_save_failing)
      if app.games[app.selected].current.ride.is_won() and is_confirmed() { app.next_route() }
      if ui.is_pressed(:char('m')) or ui.is_pressed(:escape) { app.page = :menu }
    }
  }

  if ui.is_pressed(:char('?')) { app.shows_rules = true }
}

fn menu(edit app: App) {
  ui.column(gap: 1, padding: (0, 1), () => {
    ui.label("M O O D S   O N   T H E   B U S", style: strong, align: :center)
    faces = Mood.all.map(mood => Run {
      text: "  {scene.face(mood)} {mood.title}  ",
      style: scene.style_of(mood),
    })

    ui.styled_text(faces, wraps: false, align: :center)
    ui.label(
      "Seat each passenger so that they step off in the mood on their ticket.",
      align: :center,
    )
  })

  ui.column(height: :fill, padding: (9, 0), () => {
    app.selected = ui.list("routes", app.games.size, app.selected, index => {
      ui.label(route_entry(index, app.games[index]))
    })
  })

  if app.is_save_failing { ui.label(not_saved, style: bad, align: :center) }
  ui.label(app.games[app.selected].current.ride.route.tip, style: muted, align: :center)
  won = app.games.count(game => game.was_won)
  if won == app.games.size {
    ui.label("Every route is won. Conductor of the year!", style: good, align: :center)
  } else {
    ui.label("Routes won: {won} of {app.games.size}", align: :center)
  }

  key_bar("↑↓:choose  Enter:ride  ?:rules  q:quit")
  if is_confirmed() { app.page = :riding }
}

fn route_entry(index: Size, game: Game) -> Text {
  route = game.current.ride.route
  status = if game.was_won {
    "✓ won"
  } else if game.current.ride.boarded > 0 {
    "started"
  } else {
    ""
  }

  sizes = "{route.tickets.size} passengers, {route.stops.size} stops"
  " {"{index + 1}".pad_start(2)}  {route.title.pad_end(21)}{sizes}     {status}"
}

const rules = [
  "Have every passenger step off in the mood on their ticket. At each stop, some step off, you seat those who are waiting, and then the bus reshuffles:",
  "1. A passenger beside the mood in the table turns to a new mood. Neighbors are those directly ahead and behind. The front goes first.",
  "2. When no mood can change, the first uncomfortable passenger (!) who can do better moves to the nearest free seat that suits them better. A tie goes toward the front. One unwelcome neighbor is better than two.",
  "3. Then it's back to 1, until nothing happens. At each stop, a passenger changes mood at most once, and moves at most once.",
  "In each window, → is the mood on the ticket. It's bright if their stop is next.",
]

fn rules_page(edit app: App) {
  ui.column(height: :fill, gap: 1, padding: (1, 0), () => {
    ui.label("How to play", style: strong)
    for paragraph in rules { ui.text(paragraph) }
  })

  ui.canvas(height: :fixed(scene.table_rows), (edit frame) => scene.draw_table(edit frame, none))
  key_bar("Enter:back  q:quit")
  if is_confirmed() or ui.is_pressed(:escape) or ui.is_pressed(:char('?')) {
    app.shows_rules = false
  }
}

fn ride_screen(edit game: Game, is_save_failing: Bool) {
  ui.column(() => {
    ui.styled_text(
      [
        Run { text: " {game.current.ride.route.title}  ", style: strong },
        Run { text: game.current.ride.route.tip, style: muted },
      ],
      wraps: false,
    )
    ui.styled_text(scene.stop_runs(game.current.ride), wraps: false)
  })

  ui.canvas(
    height: :fixed(scene.bus_rows),
    (edit frame) => scene.draw_bus(edit frame, game.current.ride, game.current.cursor),
  )
  ui.canvas(
    height: :fixed(scene.ticket_rows),
    (edit frame) => scene.draw_tickets(edit frame, game.current.ride),
  )
  ui.canvas(
    height: :fixed(scene.table_rows),
    (edit frame) => scene.draw_table(edit frame, game.current.ride.bus.steps.last()),
  )
  stop_log(game.current.ride, is_save_failing)
  ui.column(() => {
    if game.notice is some(notice) {
      ui.label(" {notice_in_words(notice)}", style: strong)
    } else {
      ui.styled_text(prompt(game), wraps: false)
    }

    ride_keys(edit game)
  })
}

fn stop_log(ride: Ride, is_save_failing: Bool) {
  lines = story.lines(ride)
  ui.with_size((_, rows) => ui.column(height: :fill, () => {
    var title = "At {ride.route.stops[ride.stop]}"
    hidden = lines.size - (rows - 1)
    if hidden > 0 {
      title.add(" (↑↓ for {hidden.with_noun("more line", "more lines")})")
    }

    ui.canvas(height: :fixed(1), (edit frame) => {
      scene.draw_heading(edit frame, title)

      // A small window has no row to spare, but the end of this one is always free.
      if is_save_failing {
        frame.put(frame.columns - not_saved.size - 2, 0, " {not_saved} ", bad)
      }
    })

    // A new line or a new height makes this a new list, which starts at its end.
    name = "log {ride.stop} {lines.size} {rows}"
    ui.scroll_list(name, lines.size, follows_end: true, index => {
      ui.styled_text(scene.line_runs(lines[index]), wraps: false)
    })

    // The "stays put" lines arrive with the last step, and mustn't push its reason out of sight.
    if story.latest_step_index(ride) is some(index) and ui.after(name, 0s) {
      ui.scroll_to(name, index)
    }
  }))
}

fn notice_in_words(notice: Notice) -> Text {
  match notice {
    :seat_taken(seat) => "Seat {seat + 1} is taken."
    :no_such_seat(seat) => "There's no seat {seat + 1}."
    :nothing_to_undo => "There's nothing to undo."
    :hint(:take_seat(seat)) => "Hint: seat {seat + 1} can lead to a win."
    :hint(:undo_seats(count)) => {
      "Hint: no seat wins from here. Undo {count.with_noun("seat", "seats")}."
    }
  }
}

fn prompt(game: Game) -> List<Run> {
  ride = game.current.ride
  match ride.phase() {
    :seating(rider) => {
      ticket = ride.route.tickets[rider.passenger]
      [
        Run { text: " {name_of(rider.passenger)} boards in ", style: strong },
        Run { text: rider.mood.title, style: scene.style_of(rider.mood) },
        Run { text: ", to step off at {ride.route.stops[ticket.off]} in ", style: strong },
        Run { text: ticket.ends.title, style: scene.style_of(ticket.ends) },
        Run { text: ". Which seat?", style: strong },
      ]
    }
    :reshuffling if game.is_paused => [
      Run { text: " Paused. Press → for the next step.", style: strong },
    ]
    :reshuffling => [Run { text: " The bus stirs…", style: strong }]
    :settled => [
      Run { text: " All settled. Next stop: {ride.route.stops[ride.stop + 1]}.", style: strong },
    ]
    :finished if ride.is_won() => [
      Run { text: " Ding ding! Everyone stepped off in the mood on their ticket.", style: good },
    ]
    :finished => [
      Run {
        text: " End of the line. Tickets met: {ride.tickets_met()} of {ride.route.tickets.size}.",
        style: bad,
      },
    ]
  }
}

fn is_confirmed() -> Bool { ui.is_pressed(:enter) or ui.is_pressed(:char(' ')) }

// Some terminals send Backspace as Ctrl-H.
fn is_backspace() -> Bool {
  ui.is_pressed(:backspace) or ui.is_pressed(:char('h'), mods: :ctrl)
}

fn ride_keys(edit game: Game) {
  undo_keys = if game.can_undo_restart() { "u:undo restart" } else { "u:undo  r:restart" }
  key_bar("{phase_keys(game)}  {undo_keys}  m:menu  ?:rules  q:quit")
  match game.current.ride.phase() {
    :seating(_) => seating_keys(edit game)
    :reshuffling => {
      if ui.is_pressed(:enter) { game.skip_reshuffle() }
      if ui.is_pressed(:char(' ')) { game.pause_or_play() }
      if ui.is_pressed(:left) { game.step_back() }
      if ui.is_pressed(:right) { game.step_and_pause() }
      if not game.is_paused and ui.after("step {game.current.ride.bus.steps.size}", step_time) {
        game.step()
      }
    }
    :settled => {
      // Space doesn't drive on, since it may be a pause that came too late.
      if ui.is_pressed(:enter) { game.drive_on() }
      if ui.is_pressed(:left) { game.step_back() }
    }
    // Enter doesn't restart a lost ride, so that one too many can't wipe out the result.
    :finished => {}
  }

  if ui.is_pressed(:char('u')) or is_backspace() { game.undo() }
  if ui.is_pressed(:char('r')) { game.restart() }
}

fn seating_keys(edit game: Game) {
  if ui.is_pressed(:left) { game.move_cursor(-1) }
  if ui.is_pressed(:right) { game.move_cursor(1) }
  if is_confirmed() { game.choose_seat(game.current.cursor) }
  if ui.is_pressed(:char('h')) { show_hint(edit game) }
  for seat, digit in "123456789".char_list() {
    if ui.is_pressed(:char(digit)) { game.choose_seat(seat) }
  }
}

// The search runs on another thread, since on this one it would hold up saving. It's dropped if the
// program is asked to stop.
fn show_hint(edit game: Game) {
  hinted = cores.compute(() => {
    var searching = copy game
    searching.hint()
    searching
  })

  game = hinted else return
}

fn phase_keys(game: Game) -> Text {
  ride = game.current.ride
  match ride.phase() {
    :seating(_) => "1-{ride.bus.seats.size} or ←→ Enter:seat  h:hint"
    :reshuffling if game.is_paused => "←→:step  Space:play  Enter:skip"
    :reshuffling => "←→:step  Space:pause  Enter:skip"
    :settled if ride.bus.steps.is_empty() => "Enter:drive on"
    :settled => "Enter:drive on  ←:step back"
    :finished if ride.is_won() => "Enter:go on"
    :finished => "↑↓:scroll"
  }
}

// Shows entries such as "u:undo", which have two spaces between them.
fn key_bar(entries: Str) {
  var runs = List<Run>()
  for entry in entries.split_text("  ") {
    (key, some(action)) = entry.cut(':') else panic("each entry has a colon")
    runs.push(Run { text: " {key} ", style: Style { color: :cyan } })
    runs.push(Run { text: "{action} ", style: muted })
  }

  ui.styled_text(runs, wraps: false)
}
