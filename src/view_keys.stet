// What each key does on each page, and what the key bar says of it. Nothing here draws.
part of view

// Long enough to read one step's reason.
const step_time = 1400ms

// An entry of the key bar, such as ("u", "undo").
type KeyLabel = (Text, Text)

// This works on every page, and in a window that's too small for any.
fn take_quit_key() {
  if ui.is_pressed(:char('q')) { ui.quit() }
}

const menu_labels: List<KeyLabel> = [
  ("↑↓", "choose"),
  ("Enter", "ride"),
  ("?", "rules"),
  ("q", "quit"),
]

fn take_menu_keys(edit app: App) {
  if is_enter_or_space() { app.page = :riding }
  if ui.is_pressed(:char('?')) { app.shows_rules = true }
}

const rules_labels: List<KeyLabel> = [("Enter", "back"), ("q", "quit")]

fn take_rules_keys(edit app: App) {
  if is_enter_or_space() or ui.is_pressed(:escape) or ui.is_pressed(:char('?')) {
    app.shows_rules = false
  }
}

fn ride_labels(game: Game) -> List<KeyLabel> {
  undo_labels: List<KeyLabel> = if game.can_undo_restart() {
    [("u", "undo restart")]
  } else {
    [("u", "undo"), ("r", "restart")]
  }

  phase_labels(game) + undo_labels + [("m", "menu"), ("?", "rules"), ("q", "quit")]
}

fn phase_labels(game: Game) -> List<KeyLabel> {
  ride = game.current.ride
  match ride.phase() {
    :seating(_) => [("1-{ride.bus.seats.size} or ←→ Enter", "seat"), ("h", "hint")]
    :reshuffling if game.is_paused => [("←→", "step"), ("Space", "play"), ("Enter", "skip")]
    :reshuffling => [("←→", "step"), ("Space", "pause"), ("Enter", "skip")]
    :settled if ride.bus.steps.is_empty() => [("Enter", "drive on")]
    :settled => [("Enter", "drive on"), ("←", "step back")]
    :finished if ride.is_won() => [("Enter", "go on")]
    :finished => [("↑↓", "scroll")]
  }
}

fn take_ride_keys(edit app: App) {
  edit game = app.games[app.selected]
  match game.current.ride.phase() {
    :seating(_) => take_seating_keys(edit game)
    :reshuffling => {
      take_reshuffle_keys(edit game)
      step_by_timer(edit game)
    }
    :settled => take_settled_keys(edit game)
    // Enter does nothing after a loss, so that one too many can't wipe out the result.
    :finished => if game.current.ride.is_won() and is_enter_or_space() { return app.next_route() }
  }

  if ui.is_pressed(:char('u')) or is_backspace() { game.undo() }
  if ui.is_pressed(:char('r')) { game.restart() }
  if ui.is_pressed(:char('m')) or ui.is_pressed(:escape) { app.page = :menu }
  if ui.is_pressed(:char('?')) { app.shows_rules = true }
}

fn take_seating_keys(edit game: Game) {
  if ui.is_pressed(:left) { game.move_cursor(-1) }
  if ui.is_pressed(:right) { game.move_cursor(1) }
  if is_enter_or_space() { game.choose_seat(game.current.cursor) }
  if ui.is_pressed(:char('h')) { search_for_hint(edit game) }
  for seat, digit in "123456789".char_list() {
    if ui.is_pressed(:char(digit)) { game.choose_seat(seat) }
  }
}

// The search runs on another thread, since on this one it would hold up saving. It's dropped if the
// program is asked to stop.
fn search_for_hint(edit game: Game) {
  hinted = cores.compute(() => {
    var searching = copy game
    searching.hint()
    searching
  })

  game = hinted else return
}

fn take_reshuffle_keys(edit game: Game) {
  if ui.is_pressed(:enter) { game.skip_reshuffle() }
  if ui.is_pressed(:char(' ')) { game.pause_or_play() }
  if ui.is_pressed(:left) { game.step_back() }
  if ui.is_pressed(:right) { game.step_and_pause() }
}

// Each step has a timer of its own, which is dropped by a pause. So every wait is a full one.
fn step_by_timer(edit game: Game) {
  if not game.is_paused and ui.after("step {game.current.ride.bus.steps.size}", step_time) {
    game.step()
  }
}

fn take_settled_keys(edit game: Game) {
  // Space doesn't drive on, since it may be a pause that came too late.
  if ui.is_pressed(:enter) { game.drive_on() }
  if ui.is_pressed(:left) { game.step_back() }
}

fn is_enter_or_space() -> Bool { ui.is_pressed(:enter) or ui.is_pressed(:char(' ')) }

// Some terminals send Backspace as Ctrl-H.
fn is_backspace() -> Bool {
  ui.is_pressed(:backspace) or ui.is_pressed(:char('h'), mods: :ctrl)
}
