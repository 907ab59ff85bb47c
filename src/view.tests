// What the pages show. What the keys do is tested in view_keys.tests.
import random
import ./helpers { windows }
import ./player { Player, RouteNumber, is_cut_off, on_route }
import ./routes { routes }
import /test/keys { down, left, right, to_crowded_stop, up }

// The ways to get through a reshuffle.
type Way = waiting | stepping | skipping

fn Player.go_on(edit self, way: Way) -> Text {
  match way {
    :waiting => @wait(step_time)
    :stepping => @press(right)
    :skipping => @press("\r")
  }
}

// ---- The size of the window ----

test "every page fits in 80 by 24" {
  var player = on_route(each(1..=routes.size))
  expect not is_cut_off(player.screen())
  expect not is_cut_off(player.press("m")) and not is_cut_off(player.press("?"))
}

test "a window that's too small says so" {
  var player = on_route(1)
  player.session.resize(each((79, 24), (80, 23)))
  expect player.screen().contains("needs a window of 80 by 24")
  _ = player.press("q")
  expect player.session.has_quit()
}

test "a ride waits while the window is too small" {
  var player = on_route(1)
  start = player.press("123")
  player.session.resize((80, 23))
  _ = player.press("\r")
  _ = player.wait(10s)
  player.session.resize((80, 24))
  expect player.screen() == start
}

test "a ride is spaced out from 32 rows, is centered, and has its key bar on the last row" {
  (size, row, column) = each(((80, 31), 9, 1), ((80, 32), 11, 1), ((120, 24), 9, 21))
  var player = on_route(1)
  player.session.resize(size)
  lines = player.screen().lines().map(line => copy line)
  expect lines[row - 1].starts_with("{" ".repeat(column - 1)}Tickets")
  expect lines[size.1 - 1].ends_with("q quit")
}

test "in a very tall window, the keys stay near the bus" {
  var player = on_route(1)
  player.session.resize((120, 70))
  expect player.screen().lines().find_where(line => line.contains("q quit")) == max_rows - 1
}

// ---- Tips, results and warnings ----

// The screen's words, without the lines that are drawn across it.
fn words_on(screen: Str) -> List<Text> { screen.replace("─", " ").words().map(word => copy word) }

test "the menu and the ride show the whole tip for Seaside Special and Wedding Party" {
  (route, tip) = each(
    (7, "A mood changes once a stop, and Cy has to change twice."),
    (9, "Bo goes the long way round: Cheer, then Worry, then Temper."),
  )
  var player = on_route(route)
  expect player.screen().contains(tip) and player.press("m").contains(tip)
}

test "the menu counts the wins, up to every route" {
  var player = on_route(1)
  for won in 0..routes.size {
    expect player.press("m").contains("Routes won: {won} of 10")
    _ = player.press("\r")
    while player.ride().phase() is not :finished {
      _ = player.press(if player.ride().phase() is :seating(_) { "h\r" } else { "\r" })
    }

    _ = player.press("\r")
  }

  expect player.screen().contains("Every route is won.") and player.screen().count("✓ won") == 10
}

test "a lost ride says how many tickets were met" {
  var player = on_route(2)
  screen = player.press("123\r\r")
  expect screen.contains("in Worry, but the ticket says Cheer")
    and screen.contains("Tickets met: 1 of 3")
}

test "the menu and the ride say when the game isn't saved, and that hides nothing" {
  var player = on_route(10)
  screen = player.press(each("m", "", "9", "123", "{to_crowded_stop}\r", "132\r\r81\r\r76\r"))
  player.app.is_save_failing = true
  warned = player.screen()
  expect warned.contains("Not saved") and not screen.contains("Not saved")
  expect words_on(warned.replace("Not saved", "")) == words_on(screen)
}

// ---- The log of reasons ----

// The last step at the crowded stop.
const devs_move = "Dev (>_<) seat 2 → 1      crowded by Hal; nearest better seat"

test "a long log follows its end, and can be scrolled back" {
  var player = on_route(5)
  screen = player.press("13\r2\r\r4\r")
  first = story.lines(player.ride())[0].reason
  expect screen.contains("stays put") and not screen.contains(first)
  expect player.press(up.repeat(9)).contains(first)
}

test "when a skip leaves moves out of sight, the screen says how to read their reasons" {
  var player = on_route(10)
  screen = player.press("132\r\r81\r\r76\r")
  expect not screen.contains("seat 6 → 1") and screen.contains("↑↓ for 7 more lines")
  expect player.press(up.repeat(9)).contains("seat 6 → 1      crowded by Ada and Flo")
  player.session.resize((80, 30))
  expect player.screen().contains("↑↓ for 1 more line)")
  player.session.resize((80, 31))
  expect not player.screen().contains("↑↓")
}

test "the last step's reason is in sight, however many passengers stay put" {
  way = each(Way.all)
  var player = on_route(10)
  var screen = player.press(to_crowded_stop)
  while player.ride().phase() is :reshuffling { screen = player.go_on(way) }
  expect screen.contains(devs_move) and screen.count("stays put") == 4

  // The line that didn't fit is a key away, and the log stays where the player puts it.
  expect player.press(down).count("stays put") == 5
  expect player.wait(10s).count("stays put") == 5
}

test "the last step's reason is in sight again after the menu, the rules or a step back" {
  var player = on_route(10)
  _ = player.press("{to_crowded_stop}\r{down}")
  expect player.press(each("m\r", "?\r", "{left}{right}")).contains(devs_move)
}

test "the last step's reason stays in sight when the window is resized" {
  var player = on_route(10)
  _ = player.press("{to_crowded_stop}\r")
  for rows in [40, 24, 25, 32, 31, 24] {
    player.session.resize((80, rows))
    expect (rows, player.screen().contains(devs_move)) == (rows, true)
  }
}

// ---- Whole rides, read at every step ----

type WindowRows = Int where 24 <= it <= 40

fn expect_bus_is_shown(screen: Str, ride: Ride) {
  seats = ride.bus.seats
  (names, moods, wishes) =
    (windows(screen, :names), windows(screen, :moods), windows(screen, :wishes))
  expect names.size == seats.size

  // The bus is in the middle of the screen, with 10 columns for its cab and 8 for each seat.
  margin = " ".repeat((80 - 10 - 8 * seats.size) / 2)
  expect screen.contains("\n{margin}   ╭─────┬")
  for seat, occupant in seats {
    shown = "{names[seat]} {moods[seat]} {wishes[seat]}"
    if occupant is some(rider) {
      wish = ride.route.tickets[rider.passenger].ends
      expect shown == "{name_of(rider.passenger)} {rider.mood.title} →{wish.title}"
    } else {
      expect shown.is_blank()
    }
  }
}

// Each ticket is marked if its passenger has stepped off, by whether they did so in its mood.
fn expect_tickets_are_marked(screen: Str, ride: Ride) {
  row = screen.lines().first_where(line => line.starts_with("Tickets")) else panic("no tickets")
  for passenger, ticket in ride.route.tickets {
    name = name_of(passenger)
    has_left = ticket.off <= ride.stop
    is_met = ride.exits[passenger] == ticket.ends
    expect row.contains("{name} ✓") == (has_left and is_met)
    expect row.contains("{name} ✗") == (has_left and not is_met)
  }
}

fn shows_line(screen: Str, line: story.Line) -> Bool {
  screen.lines().any(row => {
    row.starts_with(" {name_of(line.passenger)} ")
      and row.contains(line.event)
      and row.contains(line.reason)
  })
}

fn expect_last_step_is_shown(screen: Str, ride: Ride) {
  told = story.lines(ride).last_where(line => line.event.contains("→")) else panic("it isn't told")
  expect shows_line(screen, told)
}

// If any line of the log is out of sight, the screen names the arrows, and they bring it into view.
fn expect_every_line_is_in_reach(screen: Str, player: Player) {
  var unseen = story.lines(player.ride()).filter(line => not shows_line(screen, line))
  if unseen.is_empty() { return }
  expect screen.contains("↑↓")

  var reader = copy player
  for key in List.filled(unseen.size, up) + List.filled(unseen.size, down) {
    scrolled = reader.press(key)
    unseen.retain(line => not shows_line(scrolled, line))
  }

  expect unseen == []
}

fn expect_space_only_pauses_or_plays(edit player: Player) {
  before = player.game()
  screen = player.press(" ")
  expect player.ride() == before.current.ride and not is_cut_off(screen)
  expect screen.contains(if before.is_paused { "Space pause" } else { "Space play" })
}

// Plays to the end of the line, taking seats at random, and reads the screen at every step.
fn watch_ride(route: RouteNumber, rows: Int, seed: u64) {
  var player = on_route(route), rng = random.new(seed)
  player.session.resize((80, rows))
  var screen = player.screen()
  loop {
    ride = player.ride()
    expect not is_cut_off(screen)
    expect_tickets_are_marked(screen, ride)
    expect_every_line_is_in_reach(screen, player)
    if ride.phase() is not :seating(_) { expect_bus_is_shown(screen, ride) }
    if not ride.bus.steps.is_empty() { expect_last_step_is_shown(screen, ride) }

    match ride.phase() {
      :seating(_) => {
        ticket = ride.route.tickets[ride.boarded]
        wish = "to step off at {ride.route.stops[ticket.off]} in {ticket.ends.title}"
        expect screen.contains("{name_of(ride.boarded)} boards in {ticket.starts.title}, {wish}")
        free_seats = List.filled_by(ride.bus.seats.size, i => i).filter(i => ride.bus.is_free(i))
        seat = rng.choice(free_seats) else panic("the bus is full")
        screen = player.press("{seat + 1}")
        expect player.ride().bus.seat_of(ride.boarded) == seat
      }
      :reshuffling => {
        if rng.below(4) == 0 { expect_space_only_pauses_or_plays(edit player) }
        screen = player.go_on(
          if player.game().is_paused or rng.below(4) == 0 { :stepping } else { :waiting }
        )
        expect player.ride().bus.steps.size == ride.bus.steps.size + 1
      }
      :settled => screen = player.press("\r")
      :finished => break
    }
  }

  is_won = not screen.contains("✗")
  expect screen.contains("Ding ding!") == is_won
  expect player.press("m").contains("✓ won") == is_won
}

test "on every route, the screen shows the bus as it is, and each step's reason as it's taken" {
  set_time_limit(120s)
  route = each(1..=routes.size)
  for seed in 0..10 { watch_ride(route, 24, u64(seed)) }
}

test "the screen shows the bus and each step's reason for any seats, in a window of any height" (
  route: RouteNumber,
  rows: WindowRows,
  seed: u64,
) {
  set_time_limit(120s)
  watch_ride(route, rows, seed)
}
