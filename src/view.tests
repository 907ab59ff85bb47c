// A Session runs the view with no terminal.
import random
import tasks
import ./helpers { last_bus_win_seats, windows }
import ./routes { routes }
import /test/keys {
  backspace, ctrl_h, down, end, escape, home, last_bus_win, left, right, to_crowded_stop, to_route,
  up,
}

type Player { app: App, session: ui.Session }

fn at_menu() -> Player { Player { app: App.new(), session: ui.Session.new((80, 24)) } }

fn on_route(number: Size) -> Player {
  var player = at_menu()
  _ = player.press(to_route(number))
  player
}

fn Player.game(self) -> Game { @app.games[@app.selected] }
fn Player.ride(self) -> Ride { @game().current.ride }
fn Player.cursor(self) -> Size { @game().current.cursor }

// Who is in each seat, such as "Ada Gloom".
fn Player.seats(self) -> List<Text> {
  @ride().bus.seats.map(occupant => {
    if occupant is some(rider) { "{name_of(rider.passenger)} {rider.mood.title}" } else { "" }
  })
}

fn Player.screen(edit self) -> Text {
  frame = @session.render((edit provider) => with ui.View = edit provider { show(edit @app) })
  frame.text()
}

// Types the keys, and returns what's then on the screen.
fn Player.press(edit self, keys: Str) -> Text {
  _ = @screen()
  @session.send_keys(keys)
  @screen()
}

fn Player.wait(edit self, time: Duration) -> Text {
  @session.advance(time)
  @screen()
}

// Presses each key in turn, and expects the screen and every game to stay as they are.
fn Player.expect_ignored(edit self, keys: [Str]) {
  (screen, app) = (@screen(), copy @app)
  for key in keys {
    expect (key, @press(key)) == (key, screen)
    expect @app == app and not @session.has_quit()
  }
}

test "the reshuffle plays out one step at a time" {
  var player = on_route(1)
  expect not player.press("123").contains("cheered up")
  first = player.wait(step_time)
  expect first.contains("Bo  (^o^) Gloom → Cheer   cheered up by Cy's Cheer")
  expect not first.contains("by Bo's Cheer")
  second = player.wait(step_time)
  expect second.contains("by Cy's Cheer") and second.contains("by Bo's Cheer")
  expect second.contains("Next stop: Sunny Side")
  expect player.press("\r").contains("Ding ding!")
}

test "a lost ride says how many tickets were met" {
  var player = on_route(2)
  screen = player.press("123\r\r")
  expect screen.contains("in Worry, but the ticket says Cheer")
    and screen.contains("Tickets met: 1 of 3")
}

test "the cursor skips seats that are taken, and stops at the ends" {
  var player = on_route(1)
  _ = player.press("2{left}{left}")
  expect player.cursor() == 0
  _ = player.press(right)
  expect player.cursor() == 2
  _ = player.press("{right}{right}\r")
  expect player.ride().bus.seat_of(1) == 3
}

test "every seat of every route can be chosen, by its digit or by the cursor" {
  route = each(1..=routes.size)
  for seat in 0..routes[route - 1].seat_count {
    for keys in ["{seat + 1}", "{right.repeat(seat)}\r", "{right.repeat(seat)} "] {
      var player = on_route(route)
      _ = player.press(keys)
      expect (keys, player.ride().bus.seat_of(0)) == (keys, some(seat))
    }
  }
}

test "a seat that can't be had is refused, with the reason" {
  var player = on_route(1)
  expect player.press("22").contains("Seat 2 is taken.")
  expect player.press("5").contains("There's no seat 5.")
  expect player.press("1").contains("Cy boards in Cheer")
  player = on_route(10)
  expect player.press("88").contains("Seat 8 is taken.")
  expect player.press("9").contains("There's no seat 9.")
}

test "the prompt comes back when the cursor moves on from a refusal" {
  var player = on_route(1)
  expect player.press("22").contains("Seat 2 is taken.")
  screen = player.press(right)
  expect screen.contains("Bo boards in Gloom") and not screen.contains("is taken")
}

test "a long log follows its end, and can be scrolled back" {
  var player = on_route(5)
  screen = player.press("13\r2\r\r4\r")
  first = story.lines(player.ride())[0].reason
  expect screen.contains("stays put") and not screen.contains(first)
  expect player.press(up.repeat(9)).contains(first)
}

test "when a skip leaves moves out of sight, the screen says how to read their reasons" {
  var player = on_route(10)
  screen = player.press("132\r\r81\r\r76\r")
  expect not screen.contains("seat 6 → 1") and screen.contains("↑↓ for 7 more lines")
  expect player.press(up.repeat(9)).contains("seat 6 → 1      crowded by Ada and Flo")
  player.session.resize((80, 30))
  expect player.screen().contains("↑↓ for 1 more line)")
  player.session.resize((80, 31))
  expect not player.screen().contains("↑↓")
}

// The ways to get through a reshuffle.
type Way = waiting | stepping | skipping

fn Player.go_on(edit self, way: Way) -> Text {
  match way {
    :waiting => @wait(step_time)
    :stepping => @press(right)
    :skipping => @press("\r")
  }
}

// The last step at the crowded stop.
const devs_move = "Dev (>_<) seat 2 → 1      crowded by Hal; nearest better seat"

test "the last step's reason is in sight, however many passengers stay put" {
  way = each(Way.all)
  var player = on_route(10)
  var screen = player.press(to_crowded_stop)
  while player.ride().phase() is :reshuffling { screen = player.go_on(way) }
  expect screen.contains(devs_move) and screen.count("stays put") == 4

  // The line that didn't fit is a key away, and the log stays where the player puts it.
  expect player.press(down).count("stays put") == 5
  expect player.wait(10s).count("stays put") == 5
}

test "the last step's reason is in sight again after the menu, the rules or a step back" {
  var player = on_route(10)
  _ = player.press("{to_crowded_stop}\r{down}")
  expect player.press(each("m\r", "?\r", "{left}{right}")).contains(devs_move)
}

test "the last step's reason stays in sight when the window is resized" {
  var player = on_route(10)
  _ = player.press("{to_crowded_stop}\r")
  for rows in [40, 24, 25, 32, 31, 24] {
    player.session.resize((80, rows))
    expect (rows, player.screen().contains(devs_move)) == (rows, true)
  }
}

test "a window that's too small says so" {
  var player = on_route(1)
  player.session.resize(each((79, 24), (80, 23)))
  expect player.screen().contains("needs a window of 80 by 24")
  _ = player.press("q")
  expect player.session.has_quit()
}

test "a ride waits while the window is too small" {
  var player = on_route(1)
  start = player.press("123")
  player.session.resize((80, 23))
  _ = player.press("\r")
  _ = player.wait(10s)
  player.session.resize((80, 24))
  expect player.screen() == start
}

test "the arrows pause the reshuffle, and step through it both ways" {
  var player = on_route(1)
  start = player.press("123{left}")
  expect start.contains("Paused") and player.wait(10s) == start
  first = player.press(right)
  expect first.contains("by Cy's Cheer") and player.wait(10s) == first
  expect player.press(right).contains("All settled")
  expect player.press(left) == first
  expect player.press("{left}{left}") == start
}

test "the right arrow pauses too, and the next reshuffle plays by itself again" {
  var player = on_route(3)
  paused = player.press("13{right}")
  expect paused.contains("Paused") and player.wait(10s) == paused
  expect player.press(each("u3", "r13", "\r\r\r")).contains("The bus stirs")
  _ = player.wait(step_time)
  expect player.ride().bus.steps.size == 1
}

test "Space pauses a reshuffle and sets it playing, and does nothing once the bus has settled" {
  var player = on_route(1)
  playing = player.press("123")
  expect playing.contains("The bus stirs…") and playing.contains("Space pause")
  paused = player.press(" ")
  expect paused.contains("Paused") and paused.contains("Space play") and player.wait(5s) == paused
  expect playing.ends_with("q quit") and paused.ends_with("q quit")
  expect player.press(" ") == playing
  expect player.seats() == ["Ada Gloom", "Bo Gloom", "Cy Cheer", ""]
  first = player.wait(step_time)
  expect player.seats() == ["Ada Gloom", "Bo Cheer", "Cy Cheer", ""]
  settled = player.wait(step_time)
  expect player.seats() == ["Ada Cheer", "Bo Cheer", "Cy Cheer", ""]
  expect settled.contains("All settled. Next stop: Sunny Side.")

  game = player.game()
  expect player.press(" ") == settled and player.game() == game
  expect player.press("{left} ") == first and player.wait(step_time) == settled
  expect player.press("\r").contains("Ding ding!")
}

test "a reshuffle that plays on waits in full, however soon the keys follow each other" {
  var player = on_route(1)
  playing = player.press("123")
  _ = player.wait(step_time - 1ms)
  keys: List<Str> = each([" ", " "], [left, " "], [right, left, " "], ["r", "u"])
  if each(true, false) {
    _ = player.press(keys.join(""))
  } else {
    for key in keys { _ = player.press(key) }
  }

  expect player.wait(step_time - 1ms) == playing
  expect player.wait(1ms).contains("cheered up")
}

test "after one Enter too many, u and then Enter plays that stop again" {
  var player = on_route(3)
  playing = player.press("13")
  expect player.press("\r\r").contains("At Bandstand") and player.press("u\r") == playing
}

test "undo takes back one seat at a time, even from a later stop" {
  var player = on_route(3)
  start = player.screen()
  second = player.press("1")
  third = player.press("2\r\r")
  expect player.press("1\r\r").contains("steps off")
  _ = player.press("u")
  expect player.cursor() == 0 and player.press(right) == third
  expect player.press("u") == second and player.press("u") == start
  expect player.press("u").contains("nothing to undo")
  expect player.press("1") == second and player.press(backspace) == start
}

test "Backspace takes back a seat or a restart, even if it comes as Ctrl-H" {
  var player = on_route(1)
  start = player.screen()
  expect player.press("1{ctrl_h}") == start and not start.contains("Hint")
  _ = player.press("314r{ctrl_h}")
  expect player.seats() == ["Bo Gloom", "", "Ada Gloom", "Cy Cheer"]
}

test "r starts the route again, with the cursor on the first seat that was chosen" {
  var player = on_route(3)
  start = player.press(right.repeat(3))
  expect player.press("42\r\rr") == start.replace("u undo  r restart", "u undo restart")
}

test "u brings back a finished ride after a restart, with its seats still to undo" {
  var player = on_route(3)
  won = player.press("12\r\r3\r\r")
  restarted = player.press("r")
  expect player.ride() == Ride.new(routes[2])
  expect restarted.contains("h hint  u undo restart  m menu")
  expect won.contains("Ding ding!") and player.press(each("u", backspace)) == won
  expect player.press("u").contains("Cy boards") and player.screen().contains("At Bandstand")
  expect player.cursor() == 2 and player.seats()[3] == "Ada Worry"
}

test "the old ride outlasts a second r, a hint, a refusal, the cursor, the rules and other routes" {
  var player = on_route(1)
  before = player.press("12")
  _ = player.press("rrh9{right}" + each("", "?\r", "h", "9"))
  expect player.press("m{down}\r1m{up}\r").contains("u undo restart")
  expect player.press("u") == before and before.contains("Cy boards in Cheer")
  expect player.seats() == ["Ada Gloom", "Bo Gloom", "", ""] and player.cursor() == 2
}

test "seating someone lets the old ride go for good" {
  var player = on_route(1)
  expect player.press("12r4u").contains("u undo  r restart")
  expect player.seats() == ["", "", "", ""]
  expect player.press("u").contains("There's nothing to undo.")
}

test "r does nothing if nobody has been seated" {
  var player = on_route(1)
  screen = player.press(each("", right, "9", "h", "u", "3u", "12r{right}9"))
  game = player.game()
  expect player.press("r") == screen and player.game() == game
}

test "a hint or a refusal doesn't come back with the ride" {
  var player = on_route(1)
  expect not player.press(each("12h", "122", "129")).contains("Cy boards")
  expect player.press("ru").contains("Cy boards")
}

test "a paused reshuffle plays on when it's brought back" {
  var player = on_route(1)
  expect player.press("123{right}").contains("Paused")
  expect player.press("ru").contains("The bus stirs")
  expect player.seats() == ["Ada Gloom", "Bo Cheer", "Cy Cheer", ""]
  expect player.wait(step_time).contains("All settled") and player.seats()[0] == "Ada Cheer"
  _ = player.press("{left}{left}")
  expect player.seats() == ["Ada Gloom", "Bo Gloom", "Cy Cheer", ""]
}

// Who is waiting, and the seat that the cursor is on, such as "Ada 3".
fn Player.offer(self) -> Text {
  :seating(rider) = @ride().phase() else return "nobody"
  "{name_of(rider.passenger)} {@cursor() + 1}"
}

fn Player.offer_after(edit self, keys: Str) -> Text {
  _ = @press(keys)
  @offer()
}

test "after a restart each passenger is offered their last seat, and waits for a key" {
  var player = on_route(1)
  expect player.offer_after("314r") == "Ada 3" and player.seats() == ["", "", "", ""]
  expect player.offer_after("\r") == "Bo 1" and player.offer_after(" ") == "Cy 4"
  expect player.screen() == player.wait(5s) and player.offer() == "Cy 4"
  expect player.seats() == ["Bo Gloom", "", "Ada Gloom", ""]
}

// Presses only Enter until the end of the line, and returns the seats that were offered.
fn Player.ride_by_enter(edit self) -> List<Size> {
  var offered = List<Size>()
  while @ride().phase() is not :finished {
    if @ride().phase() is :seating(_) { offered.push(@cursor()) }
    _ = @press("\r")
  }

  offered
}

test "after a restart, Enter alone wins the longest ride again" {
  var player = on_route(10)
  expect player.press(last_bus_win).contains("Ding ding!")
  _ = player.press("r")
  expect player.ride_by_enter() == last_bus_win_seats()
  expect player.screen().contains("Ding ding!")
}

test "seats are remembered through undos, and a new seat changes just that passenger's" {
  var player = on_route(1)
  expect player.offer_after("142uuu") == "Ada 1" and player.offer_after("3") == "Bo 4"
  expect player.offer_after("\r") == "Cy 2" and player.offer_after("r") == "Ada 3"
}

test "the seat that's offered is the one chosen, and someone new starts near the last one" {
  var player = on_route(3)
  _ = player.press("43\r")
  expect player.seats()[1] == "Bo Temper"
  expect player.offer_after("r") == "Ada 4" and player.offer_after("\r") == "Bo 3"
  expect player.offer_after("\r\r\r") == "Cy 3" and player.screen().contains("At Bandstand")
}

test "the cursor, a hint and a refusal don't change what's remembered" {
  var player = on_route(1)
  expect player.offer_after("14u{left}h") == "Bo 2"
  expect player.press("9").contains("There's no seat 9.")
  expect player.offer_after("u\r") == "Bo 4" and player.seats() == ["Ada Gloom", "", "", ""]
}

test "if the remembered seat is taken, the nearest free one is offered, and it's still remembered" {
  var player = on_route(1)
  expect player.offer_after("134r4") == "Bo 3" and player.offer_after("1") == "Cy 3"
  expect player.offer_after("uu2\r") == "Cy 4"

  // Of two as near, it's the one toward the front.
  player = on_route(1)
  expect player.offer_after("132r3") == "Bo 2"
}

test "Space opens a route from the menu, and goes on to the next after a win" {
  var player = at_menu()
  expect player.press(" ").starts_with(" Sunny Side") and player.offer() == "Ada 1"
  expect player.press("123\r\r").contains("Ding ding!")
  screen = player.press(" ")
  expect screen.starts_with(" Cold Shoulder") and screen.contains("Ada boards in Temper")
}

test "the rules ignore a ride's keys, and Space, Esc or ? closes them" {
  var player = on_route(1)
  riding = player.press("1{right}")
  expect player.press("?").contains("How to play")
  player.expect_ignored(["2", "u", "r", "h", "m"])
  expect player.press(each(" ", escape, "?")) == riding
  expect player.seats() == ["Ada Gloom", "", "", ""] and player.offer() == "Bo 3"
}

test "the menu's choice stops at both ends, which Home and End go to, and a digit doesn't move it" {
  var player = at_menu()
  first = player.screen()
  player.expect_ignored([up, "3"])
  expect player.press(end).contains(routes[9].tip) and player.app.selected == 9
  player.expect_ignored([down])
  expect player.press(home) == first and player.app.selected == 0
}

test "a lost ride ignores the keys for seating, and u takes back its last seat" {
  var player = on_route(2)
  expect player.press("123\r\r").contains("Tickets met: 1 of 3")
  player.expect_ignored(["h", left, right, " ", "4"])
  expect player.offer_after("u") == "Cy 3"
}

test "0 and the capitals do nothing, and a paused reshuffle ignores a digit and h" {
  var player = on_route(1)
  _ = player.press("1")
  player.expect_ignored(["0", "U", "R", "H", "M", "Q"])
  expect player.press("23 ").contains("Paused")
  player.expect_ignored(["4", "h"])
}

test "following the hints wins every route" {
  var player = on_route(each(1..=routes.size))
  while player.ride().phase() is not :finished {
    if player.ride().phase() is :seating(_) {
      screen = player.press("h")
      expect screen.contains("Hint: seat {player.cursor() + 1} can")
    }

    _ = player.press("\r")
  }

  expect player.screen().contains("Ding ding!")
}

test "when a ride is lost, the hint says how far to go back" {
  var player = on_route(2)
  expect player.press("12h").contains("no seat wins from here. Undo 1 seat.")
  expect player.press("uh").contains("seat 3 can lead to a win")
  player = on_route(10)
  expect player.press("12h").contains("Undo 2 seats.")
}

test "the hint counts every seat back to the mistake, across stops" {
  // On Match Day, no ride that starts with Ada in seat 1 is won.
  var player = on_route(8)
  for seated in 1..=5 {
    _ = player.press("\r")
    while player.ride().phase() is not :seating(_) { _ = player.press("\r") }
    expect player.press("h").contains("no seat wins from here. Undo {seated} seat")
  }

  expect player.press("uuuuh").contains("Undo 1 seat.")
  expect player.press("uh").contains("can lead to a win")
}

test "a win is ticked in the menu, and leads to the next route" {
  var player = on_route(1)
  expect player.press("123\r\r\r").contains("Ice Rink")
  expect player.press("m").contains("Routes won: 1 of 10")
  expect player.press("{up}\rrm").contains("✓ won")
}

test "a lost ride isn't ticked in the menu, and Enter doesn't leave it" {
  var player = on_route(2)
  lost = player.press("123\r\r")
  expect lost.contains("End of the line") and player.press("\r") == lost
  menu_screen = player.press("m")
  expect menu_screen.contains("Routes won: 0 of 10") and not menu_screen.contains("✓ won")
}

test "winning the last route leads back to the menu" {
  var player = on_route(10)
  expect player.press(last_bus_win).contains("Ding ding!")
  expect player.press("\r").contains("Routes won: 1 of 10")
}

test "the menu counts the wins, up to every route" {
  var player = on_route(1)
  for won in 0..routes.size {
    expect player.press("m").contains("Routes won: {won} of 10")
    _ = player.press("\r")
    while player.ride().phase() is not :finished {
      _ = player.press(if player.ride().phase() is :seating(_) { "h\r" } else { "\r" })
    }

    _ = player.press("\r")
  }

  expect player.screen().contains("Every route is won.") and player.screen().count("✓ won") == 10
}

test "a ride waits while the menu or the rules are showing" {
  var player = on_route(1)
  start = player.press("123")
  expect player.press("?").contains("How to play")
  _ = player.wait(10s)
  expect player.press("\r") == start
  expect player.press("m").contains("started")
  _ = player.wait(10s)
  expect player.press("\r") == start
}

test "each route keeps its own unfinished ride" {
  var player = on_route(2)
  started = player.press("3")
  expect player.press(escape).contains("Routes won")
  expect player.press("{down}\r").contains("Ada boards")
  expect player.press("1m{up}\r") == started
}

// Text that doesn't fit ends in an ellipsis.
fn is_cut_off(screen: Str) -> Bool { screen.replace("stirs…", "").contains("…") }

test "every page fits in 80 by 24" {
  var player = on_route(each(1..=routes.size))
  expect not is_cut_off(player.screen())
  expect not is_cut_off(player.press("m")) and not is_cut_off(player.press("?"))
}

test "the menu and the ride show the whole tip for Seaside Special and Wedding Party" {
  (route, tip) = each(
    (7, "A mood changes once a stop, and Cy has to change twice."),
    (9, "Bo goes the long way round: Cheer, then Worry, then Temper."),
  )
  var player = on_route(route)
  expect player.screen().contains(tip) and player.press("m").contains(tip)
}

// The screen's words, without the lines that are drawn across it.
fn words_on(screen: Str) -> List<Text> { screen.replace("─", " ").words().map(word => copy word) }

test "the menu and the ride say when the game isn't saved, and that hides nothing" {
  var player = on_route(10)
  screen = player.press(each("m", "", "9", "123", "{to_crowded_stop}\r", "132\r\r81\r\r76\r"))
  player.app.is_save_failing = true
  warned = player.screen()
  expect warned.contains("Not saved") and not screen.contains("Not saved")
  expect words_on(warned.replace("Not saved", "")) == words_on(screen)
}

type RouteNumber = Int where 1 <= it <= 10

test "no keys crash the game or push text off the screen" (route: RouteNumber, choices: List<u8>) {
  set_time_limit(120s)
  var player = on_route(route)
  keys = [
    "\r",
    "\r",
    "\r",
    " ",
    left,
    right,
    up,
    down,
    "1",
    "2",
    "3",
    "4",
    "5",
    "6",
    "7",
    "8",
    "9",
    "u",
    "r",
    "m",
    "?",
  ]
  for choice in choices {
    expect not is_cut_off(player.press(keys[choice % keys.size]))
    if choice % 2 == 0 { expect not is_cut_off(player.wait(step_time)) }
  }
}

// Each key that terminals send in two ways.
const spellings = [
  (backspace, ctrl_h),
  ("\r", "\x1bOM"),
  (up, "\x1bOA"),
  (down, "\x1bOB"),
  (right, "\x1bOC"),
  (left, "\x1bOD"),
]

test "a key does the same however the terminal sends it, wherever it's pressed" (
  route: RouteNumber,
  choices: List<u8>,
) {
  set_time_limit(120s)
  keys = spellings + ["1", "2", "3", "4", "r", "m", "?"].map(key => (key, key))
  var player = on_route(route), other = on_route(route)
  for choice in choices {
    (key, other_key) = keys[choice % keys.size]
    expect player.press(key) == other.press(other_key) and player.app == other.app
  }
}

// Holds a key down for ten seconds, at 30 repeats a second, and fails the test if the game needs
// longer than that to take them. A test counts CPU time in steps, so any machine gives one result.
// By that count a single hint takes over three seconds, so a much shorter hold won't do.
fn Player.hold_down(self, event: tui.Event) -> Text {
  tasks.isolated(limits: tasks.Limits { cpu: :total(10s) }, () => {
    var player = copy self
    for _ in 0..300 { player.session.send_event(event) }
    player.screen()
  })
}

test "the game keeps up with any key that's held down, anywhere on the largest route" {
  set_time_limit(120s)
  var player = on_route(10)
  _ = player.press(
    each("", "12", to_crowded_stop, "{to_crowded_stop}\r", "{to_crowded_stop}\r\r", "m", "?")
  )
  for event in player.session.active_events() { expect not is_cut_off(player.hold_down(event)) }
}

test "a ride is spaced out from 32 rows, is centered, and has its key bar on the last row" {
  (size, row, column) = each(((80, 31), 9, 1), ((80, 32), 11, 1), ((120, 24), 9, 21))
  var player = on_route(1)
  player.session.resize(size)
  lines = player.screen().lines().map(line => copy line)
  expect lines[row - 1].starts_with("{" ".repeat(column - 1)}Tickets")
  expect lines[size.1 - 1].ends_with("q quit")
}

test "in a very tall window, the keys stay near the bus" {
  var player = on_route(1)
  player.session.resize((120, 70))
  expect player.screen().lines().find_where(line => line.contains("q quit")) == max_rows - 1
}

fn expect_bus_is_shown(screen: Str, ride: Ride) {
  seats = ride.bus.seats
  (names, moods, wishes) =
    (windows(screen, :names), windows(screen, :moods), windows(screen, :wishes))
  expect names.size == seats.size

  // The bus is in the middle of the screen, with 10 columns for its cab and 8 for each seat.
  margin = " ".repeat((80 - 10 - 8 * seats.size) / 2)
  expect screen.contains("\n{margin}   ╭─────┬")
  for seat, occupant in seats {
    shown = "{names[seat]} {moods[seat]} {wishes[seat]}"
    if occupant is some(rider) {
      wish = ride.route.tickets[rider.passenger].ends
      expect shown == "{name_of(rider.passenger)} {rider.mood.title} →{wish.title}"
    } else {
      expect shown.is_blank()
    }
  }
}

fn shows_line(screen: Str, line: story.Line) -> Bool {
  screen.lines().any(row => {
    row.starts_with(" {name_of(line.passenger)} ")
      and row.contains(line.event)
      and row.contains(line.reason)
  })
}

fn expect_last_step_is_shown(screen: Str, ride: Ride) {
  told = story.lines(ride).last_where(line => line.event.contains("→")) else panic("it isn't told")
  expect shows_line(screen, told)
}

// If any line of the log is out of sight, the screen names the arrows, and they bring it into view.
fn expect_every_line_is_in_reach(screen: Str, player: Player) {
  var unseen = story.lines(player.ride()).filter(line => not shows_line(screen, line))
  if unseen.is_empty() { return }
  expect screen.contains("↑↓")

  var reader = copy player
  for key in List.filled(unseen.size, up) + List.filled(unseen.size, down) {
    scrolled = reader.press(key)
    unseen.retain(line => not shows_line(scrolled, line))
  }

  expect unseen == []
}

// Each ticket is marked if its passenger has stepped off, by whether they did so in its mood.
fn expect_tickets_are_marked(screen: Str, ride: Ride) {
  row = screen.lines().first_where(line => line.starts_with("Tickets")) else panic("no tickets")
  for passenger, ticket in ride.route.tickets {
    name = name_of(passenger)
    has_left = ticket.off <= ride.stop
    is_met = ride.exits[passenger] == ticket.ends
    expect row.contains("{name} ✓") == (has_left and is_met)
    expect row.contains("{name} ✗") == (has_left and not is_met)
  }
}

fn expect_space_only_pauses_or_plays(edit player: Player) {
  before = player.game()
  screen = player.press(" ")
  expect player.ride() == before.current.ride and not is_cut_off(screen)
  expect screen.contains(if before.is_paused { "Space pause" } else { "Space play" })
}

// Plays to the end of the line, taking seats at random, and reads the screen at every step.
fn watch_ride(route: RouteNumber, rows: Int, seed: u64) {
  var player = on_route(route), rng = random.new(seed)
  player.session.resize((80, rows))
  var screen = player.screen()
  loop {
    ride = player.ride()
    expect not is_cut_off(screen)
    expect_tickets_are_marked(screen, ride)
    expect_every_line_is_in_reach(screen, player)
    if ride.phase() is not :seating(_) { expect_bus_is_shown(screen, ride) }
    if not ride.bus.steps.is_empty() { expect_last_step_is_shown(screen, ride) }

    match ride.phase() {
      :seating(_) => {
        ticket = ride.route.tickets[ride.boarded]
        wish = "to step off at {ride.route.stops[ticket.off]} in {ticket.ends.title}"
        expect screen.contains("{name_of(ride.boarded)} boards in {ticket.starts.title}, {wish}")
        free_seats = List.filled_by(ride.bus.seats.size, i => i).filter(i => ride.bus.is_free(i))
        seat = rng.choice(free_seats) else panic("the bus is full")
        screen = player.press("{seat + 1}")
        expect player.ride().bus.seat_of(ride.boarded) == seat
      }
      :reshuffling => {
        if rng.below(4) == 0 { expect_space_only_pauses_or_plays(edit player) }
        screen = player.go_on(
          if player.game().is_paused or rng.below(4) == 0 { :stepping } else { :waiting }
        )
        expect player.ride().bus.steps.size == ride.bus.steps.size + 1
      }
      :settled => screen = player.press("\r")
      :finished => break
    }
  }

  is_won = not screen.contains("✗")
  expect screen.contains("Ding ding!") == is_won
  expect player.press("m").contains("✓ won") == is_won
}

test "on every route, the screen shows the bus as it is, and each step's reason as it's taken" {
  set_time_limit(120s)
  route = each(1..=routes.size)
  for seed in 0..10 { watch_ride(route, 24, u64(seed)) }
}

type WindowRows = Int where 24 <= it <= 40

test "the screen does so for any seats, in a window of any height" (
  route: RouteNumber,
  rows: WindowRows,
  seed: u64,
) {
  set_time_limit(120s)
  watch_ride(route, rows, seed)
}
