// What each key does. What the pages show is tested in view.tests.
import tasks
import ./helpers { last_bus_win_seats }
import ./player { Player, RouteNumber, at_menu, is_cut_off, on_route }
import ./routes { routes }
import /test/keys {
  backspace, ctrl_h, down, end, escape, home, last_bus_win, left, right, to_crowded_stop, up,
}

// ---- The menu and the rules ----

test "the menu's choice stops at both ends, which Home and End go to, and a digit doesn't move it" {
  var player = at_menu()
  first = player.screen()
  player.expect_ignored([up, "3"])
  expect player.press(end).contains(routes[9].tip) and player.app.selected == 9
  player.expect_ignored([down])
  expect player.press(home) == first and player.app.selected == 0
}

test "the rules ignore a ride's keys, and Space, Esc or ? closes them" {
  var player = on_route(1)
  riding = player.press("1{right}")
  expect player.press("?").contains("How to play")
  player.expect_ignored(["2", "u", "r", "h", "m"])
  expect player.press(each(" ", escape, "?")) == riding
  expect player.seats() == ["Ada Gloom", "", "", ""] and player.offer() == "Bo 3"
}

test "a ride waits while the menu or the rules are showing" {
  var player = on_route(1)
  start = player.press("123")
  expect player.press("?").contains("How to play")
  _ = player.wait(10s)
  expect player.press("\r") == start
  expect player.press("m").contains("started")
  _ = player.wait(10s)
  expect player.press("\r") == start
}

test "each route keeps its own unfinished ride" {
  var player = on_route(2)
  started = player.press("3")
  expect player.press(escape).contains("Routes won")
  expect player.press("{down}\r").contains("Ada boards")
  expect player.press("1m{up}\r") == started
}

// ---- Choosing a seat ----

test "every seat of every route can be chosen, by its digit or by the cursor" {
  route = each(1..=routes.size)
  for seat in 0..routes[route - 1].seat_count {
    for keys in ["{seat + 1}", "{right.repeat(seat)}\r", "{right.repeat(seat)} "] {
      var player = on_route(route)
      _ = player.press(keys)
      expect (keys, player.ride().bus.seat_of(0)) == (keys, some(seat))
    }
  }
}

test "the cursor skips seats that are taken, and stops at the ends" {
  var player = on_route(1)
  _ = player.press("2{left}{left}")
  expect player.cursor() == 0
  _ = player.press(right)
  expect player.cursor() == 2
  _ = player.press("{right}{right}\r")
  expect player.ride().bus.seat_of(1) == 3
}

test "a seat that can't be had is refused, with the reason" {
  var player = on_route(1)
  expect player.press("22").contains("Seat 2 is taken.")
  expect player.press("5").contains("There's no seat 5.")
  expect player.press("1").contains("Cy boards in Cheer")
  player = on_route(10)
  expect player.press("88").contains("Seat 8 is taken.")
  expect player.press("9").contains("There's no seat 9.")
}

test "the prompt comes back when the cursor moves on from a refusal" {
  var player = on_route(1)
  expect player.press("22").contains("Seat 2 is taken.")
  screen = player.press(right)
  expect screen.contains("Bo boards in Gloom") and not screen.contains("is taken")
}

// ---- Hints ----

test "following the hints wins every route" {
  var player = on_route(each(1..=routes.size))
  while player.ride().phase() is not :finished {
    if player.ride().phase() is :seating(_) {
      screen = player.press("h")
      expect screen.contains("Hint: seat {player.cursor() + 1} can")
    }

    _ = player.press("\r")
  }

  expect player.screen().contains("Ding ding!")
}

test "when a ride is lost, the hint says how far to go back" {
  var player = on_route(2)
  expect player.press("12h").contains("no seat wins from here. Undo 1 seat.")
  expect player.press("uh").contains("seat 3 can lead to a win")
  player = on_route(10)
  expect player.press("12h").contains("Undo 2 seats.")
}

test "the hint counts every seat back to the mistake, across stops" {
  // On Match Day, no ride that starts with Ada in seat 1 is won.
  var player = on_route(8)
  for seated in 1..=5 {
    _ = player.press("\r")
    while player.ride().phase() is not :seating(_) { _ = player.press("\r") }
    expect player.press("h").contains("no seat wins from here. Undo {seated} seat")
  }

  expect player.press("uuuuh").contains("Undo 1 seat.")
  expect player.press("uh").contains("can lead to a win")
}

// ---- Playing, pausing and stepping through a reshuffle ----

test "the reshuffle plays out one step at a time" {
  var player = on_route(1)
  expect not player.press("123").contains("cheered up")
  first = player.wait(step_time)
  expect first.contains("Bo  (^o^) Gloom → Cheer   cheered up by Cy's Cheer")
  expect not first.contains("by Bo's Cheer")
  second = player.wait(step_time)
  expect second.contains("by Cy's Cheer") and second.contains("by Bo's Cheer")
  expect second.contains("Next stop: Sunny Side")
  expect player.press("\r").contains("Ding ding!")
}

test "the arrows pause the reshuffle, and step through it both ways" {
  var player = on_route(1)
  start = player.press("123{left}")
  expect start.contains("Paused") and player.wait(10s) == start
  first = player.press(right)
  expect first.contains("by Cy's Cheer") and player.wait(10s) == first
  expect player.press(right).contains("All settled")
  expect player.press(left) == first
  expect player.press("{left}{left}") == start
}

test "the right arrow pauses a reshuffle, and the next one plays by itself again" {
  var player = on_route(3)
  paused = player.press("13{right}")
  expect paused.contains("Paused") and player.wait(10s) == paused
  expect player.press(each("u3", "r13", "\r\r\r")).contains("The bus stirs")
  _ = player.wait(step_time)
  expect player.ride().bus.steps.size == 1
}

test "Space pauses a reshuffle and sets it playing, and does nothing once the bus has settled" {
  var player = on_route(1)
  playing = player.press("123")
  expect playing.contains("The bus stirs…") and playing.contains("Space pause")
  paused = player.press(" ")
  expect paused.contains("Paused") and paused.contains("Space play") and player.wait(5s) == paused
  expect playing.ends_with("q quit") and paused.ends_with("q quit")
  expect player.press(" ") == playing
  expect player.seats() == ["Ada Gloom", "Bo Gloom", "Cy Cheer", ""]
  first = player.wait(step_time)
  expect player.seats() == ["Ada Gloom", "Bo Cheer", "Cy Cheer", ""]
  settled = player.wait(step_time)
  expect player.seats() == ["Ada Cheer", "Bo Cheer", "Cy Cheer", ""]
  expect settled.contains("All settled. Next stop: Sunny Side.")

  game = player.game()
  expect player.press(" ") == settled and player.game() == game
  expect player.press("{left} ") == first and player.wait(step_time) == settled
  expect player.press("\r").contains("Ding ding!")
}

test "a reshuffle that plays on waits in full, however soon the keys follow each other" {
  var player = on_route(1)
  playing = player.press("123")
  _ = player.wait(step_time - 1ms)
  keys: List<Str> = each([" ", " "], [left, " "], [right, left, " "], ["r", "u"])
  if each(true, false) {
    _ = player.press(keys.join(""))
  } else {
    for key in keys { _ = player.press(key) }
  }

  expect player.wait(step_time - 1ms) == playing
  expect player.wait(1ms).contains("cheered up")
}

// ---- The end of a ride ----

test "a win is ticked in the menu, and leads to the next route" {
  var player = on_route(1)
  expect player.press("123\r\r\r").contains("Ice Rink")
  expect player.press("m").contains("Routes won: 1 of 10")
  expect player.press("{up}\rrm").contains("✓ won")
}

test "Space opens a route from the menu, and goes on to the next after a win" {
  var player = at_menu()
  expect player.press(" ").starts_with(" Sunny Side") and player.offer() == "Ada 1"
  expect player.press("123\r\r").contains("Ding ding!")
  screen = player.press(" ")
  expect screen.starts_with(" Cold Shoulder") and screen.contains("Ada boards in Temper")
}

test "winning the last route leads back to the menu" {
  var player = on_route(10)
  expect player.press(last_bus_win).contains("Ding ding!")
  expect player.press("\r").contains("Routes won: 1 of 10")
}

test "a lost ride isn't ticked in the menu, and Enter doesn't leave it" {
  var player = on_route(2)
  lost = player.press("123\r\r")
  expect lost.contains("End of the line") and player.press("\r") == lost
  menu_screen = player.press("m")
  expect menu_screen.contains("Routes won: 0 of 10") and not menu_screen.contains("✓ won")
}

test "a lost ride ignores the keys for seating, and u takes back its last seat" {
  var player = on_route(2)
  expect player.press("123\r\r").contains("Tickets met: 1 of 3")
  player.expect_ignored(["h", left, right, " ", "4"])
  expect player.offer_after("u") == "Cy 3"
}

// ---- Undoing a seat ----

test "undo takes back one seat at a time, even from a later stop" {
  var player = on_route(3)
  start = player.screen()
  second = player.press("1")
  third = player.press("2\r\r")
  expect player.press("1\r\r").contains("steps off")
  _ = player.press("u")
  expect player.cursor() == 0 and player.press(right) == third
  expect player.press("u") == second and player.press("u") == start
  expect player.press("u").contains("nothing to undo")
  expect player.press("1") == second and player.press(backspace) == start
}

test "after one Enter too many, u and then Enter plays that stop again" {
  var player = on_route(3)
  playing = player.press("13")
  expect player.press("\r\r").contains("At Bandstand") and player.press("u\r") == playing
}

test "Backspace takes back a seat or a restart, even if it comes as Ctrl-H" {
  var player = on_route(1)
  start = player.screen()
  expect player.press("1{ctrl_h}") == start and not start.contains("Hint")
  _ = player.press("314r{ctrl_h}")
  expect player.seats() == ["Bo Gloom", "", "Ada Gloom", "Cy Cheer"]
}

// ---- Restarting, and undoing that ----

test "r starts the route again, with the cursor on the first seat that was chosen" {
  var player = on_route(3)
  start = player.press(right.repeat(3))
  expect player.press("42\r\rr") == start.replace("u undo  r restart", "u undo restart")
}

test "r does nothing if nobody has been seated" {
  var player = on_route(1)
  screen = player.press(each("", right, "9", "h", "u", "3u", "12r{right}9"))
  game = player.game()
  expect player.press("r") == screen and player.game() == game
}

test "u brings back a finished ride after a restart, with its seats still to undo" {
  var player = on_route(3)
  won = player.press("12\r\r3\r\r")
  restarted = player.press("r")
  expect player.ride() == Ride.new(routes[2])
  expect restarted.contains("h hint  u undo restart  m menu")
  expect won.contains("Ding ding!") and player.press(each("u", backspace)) == won
  expect player.press("u").contains("Cy boards") and player.screen().contains("At Bandstand")
  expect player.cursor() == 2 and player.seats()[3] == "Ada Worry"
}

test "the old ride outlasts a second r, a hint, a refusal, the cursor, the rules and other routes" {
  var player = on_route(1)
  before = player.press("12")
  _ = player.press("rrh9{right}" + each("", "?\r", "h", "9"))
  expect player.press("m{down}\r1m{up}\r").contains("u undo restart")
  expect player.press("u") == before and before.contains("Cy boards in Cheer")
  expect player.seats() == ["Ada Gloom", "Bo Gloom", "", ""] and player.cursor() == 2
}

test "seating someone lets the old ride go for good" {
  var player = on_route(1)
  expect player.press("12r4u").contains("u undo  r restart")
  expect player.seats() == ["", "", "", ""]
  expect player.press("u").contains("There's nothing to undo.")
}

test "a hint or a refusal doesn't come back with the ride" {
  var player = on_route(1)
  expect not player.press(each("12h", "122", "129")).contains("Cy boards")
  expect player.press("ru").contains("Cy boards")
}

test "a paused reshuffle plays on when it's brought back" {
  var player = on_route(1)
  expect player.press("123{right}").contains("Paused")
  expect player.press("ru").contains("The bus stirs")
  expect player.seats() == ["Ada Gloom", "Bo Cheer", "Cy Cheer", ""]
  expect player.wait(step_time).contains("All settled") and player.seats()[0] == "Ada Cheer"
  _ = player.press("{left}{left}")
  expect player.seats() == ["Ada Gloom", "Bo Gloom", "Cy Cheer", ""]
}

// ---- Remembered seats ----

// Presses only Enter until the end of the line, and returns the seats that were offered.
fn Player.ride_by_enter(edit self) -> List<Size> {
  var offered = List<Size>()
  while @ride().phase() is not :finished {
    if @ride().phase() is :seating(_) { offered.push(@cursor()) }
    _ = @press("\r")
  }

  offered
}

test "after a restart each passenger is offered their last seat, and waits for a key" {
  var player = on_route(1)
  expect player.offer_after("314r") == "Ada 3" and player.seats() == ["", "", "", ""]
  expect player.offer_after("\r") == "Bo 1" and player.offer_after(" ") == "Cy 4"
  expect player.screen() == player.wait(5s) and player.offer() == "Cy 4"
  expect player.seats() == ["Bo Gloom", "", "Ada Gloom", ""]
}

test "after a restart, Enter alone wins the longest ride again" {
  var player = on_route(10)
  expect player.press(last_bus_win).contains("Ding ding!")
  _ = player.press("r")
  expect player.ride_by_enter() == last_bus_win_seats()
  expect player.screen().contains("Ding ding!")
}

test "seats are remembered through undos, and a new seat changes just that passenger's" {
  var player = on_route(1)
  expect player.offer_after("142uuu") == "Ada 1" and player.offer_after("3") == "Bo 4"
  expect player.offer_after("\r") == "Cy 2" and player.offer_after("r") == "Ada 3"
}

test "the seat that's offered is the one chosen, and someone new starts near the last one" {
  var player = on_route(3)
  _ = player.press("43\r")
  expect player.seats()[1] == "Bo Temper"
  expect player.offer_after("r") == "Ada 4" and player.offer_after("\r") == "Bo 3"
  expect player.offer_after("\r\r\r") == "Cy 3" and player.screen().contains("At Bandstand")
}

test "the cursor, a hint and a refusal don't change what's remembered" {
  var player = on_route(1)
  expect player.offer_after("14u{left}h") == "Bo 2"
  expect player.press("9").contains("There's no seat 9.")
  expect player.offer_after("u\r") == "Bo 4" and player.seats() == ["Ada Gloom", "", "", ""]
}

test "if the remembered seat is taken, the nearest free one is offered, and it's still remembered" {
  var player = on_route(1)
  expect player.offer_after("134r4") == "Bo 3" and player.offer_after("1") == "Cy 3"
  expect player.offer_after("uu2\r") == "Cy 4"

  // Of two as near, it's the one toward the front.
  player = on_route(1)
  expect player.offer_after("132r3") == "Bo 2"
}

// ---- Any key, anywhere ----

// Each key that terminals send in two ways.
const spellings = [
  (backspace, ctrl_h),
  ("\r", "\x1bOM"),
  (up, "\x1bOA"),
  (down, "\x1bOB"),
  (right, "\x1bOC"),
  (left, "\x1bOD"),
]

// Holds a key down for ten seconds, at 30 repeats a second, and fails the test if the game needs
// longer than that to take them. A test counts CPU time in steps, so any machine gives one result.
// By that count a single hint takes over three seconds, so a much shorter hold won't do.
fn Player.hold_down(self, event: tui.Event) -> Text {
  tasks.isolated(limits: tasks.Limits { cpu: :total(10s) }, () => {
    var player = copy self
    for _ in 0..300 { player.session.send_event(event) }
    player.screen()
  })
}

test "0 and the capitals do nothing, and a paused reshuffle ignores a digit and h" {
  var player = on_route(1)
  _ = player.press("1")
  player.expect_ignored(["0", "U", "R", "H", "M", "Q"])
  expect player.press("23 ").contains("Paused")
  player.expect_ignored(["4", "h"])
}

test "no keys crash the game or push text off the screen" (route: RouteNumber, choices: List<u8>) {
  set_time_limit(120s)
  var player = on_route(route)
  keys = [
    "\r",
    "\r",
    "\r",
    " ",
    left,
    right,
    up,
    down,
    "1",
    "2",
    "3",
    "4",
    "5",
    "6",
    "7",
    "8",
    "9",
    "u",
    "r",
    "m",
    "?",
  ]
  for choice in choices {
    expect not is_cut_off(player.press(keys[choice % keys.size]))
    if choice % 2 == 0 { expect not is_cut_off(player.wait(step_time)) }
  }
}

test "a key does the same however the terminal sends it, wherever it's pressed" (
  route: RouteNumber,
  choices: List<u8>,
) {
  set_time_limit(120s)
  keys = spellings + ["1", "2", "3", "4", "r", "m", "?"].map(key => (key, key))
  var player = on_route(route), other = on_route(route)
  for choice in choices {
    (key, other_key) = keys[choice % keys.size]
    expect player.press(key) == other.press(other_key) and player.app == other.app
  }
}

test "the game keeps up with any key that's held down, anywhere on the largest route" {
  set_time_limit(120s)
  var player = on_route(10)
  _ = player.press(
    each("", "12", to_crowded_stop, "{to_crowded_stop}\r", "{to_crowded_stop}\r\r", "m", "?")
  )
  for event in player.session.active_events() { expect not is_cut_off(player.hold_down(event)) }
}
