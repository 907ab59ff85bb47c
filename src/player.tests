// Plays the game through the view, with no terminal, for view.tests and view_keys.tests.
import extra/term_ui as ui
import ./app { App }
import ./game { Game }
import ./ride { Ride }
import ./story { name_of }
import ./view
import /test/keys { to_route }

pub data Player { app: App, session: ui.Session }

pub fn at_menu() -> Player { Player { app: App.new(), session: ui.Session.new((80, 24)) } }

pub fn on_route(number: Size) -> Player {
  var player = at_menu()
  _ = player.press(to_route(number))
  player
}

pub fn Player.game(self) -> Game { @app.games[@app.selected] }
pub fn Player.ride(self) -> Ride { @game().current.ride }
pub fn Player.cursor(self) -> Size { @game().current.cursor }

// Who is in each seat, such as "Ada Gloom".
pub fn Player.seats(self) -> List<Text> {
  @ride().bus.seats.map(occupant => {
    if occupant is some(rider) { "{name_of(rider.passenger)} {rider.mood.title}" } else { "" }
  })
}

// Who is waiting, and the seat that the cursor is on, such as "Ada 3".
pub fn Player.offer(self) -> Text {
  :seating(rider) = @ride().phase() else return "nobody"
  "{name_of(rider.passenger)} {@cursor() + 1}"
}

pub fn Player.screen(edit self) -> Text {
  frame = @session.render((edit provider) => with ui.View = edit provider { view.show(edit @app) })
  frame.text()
}

// Types the keys, and returns what's then on the screen.
pub fn Player.press(edit self, keys: Str) -> Text {
  _ = @screen()
  @session.send_keys(keys)
  @screen()
}

pub fn Player.offer_after(edit self, keys: Str) -> Text {
  _ = @press(keys)
  @offer()
}

pub fn Player.wait(edit self, time: Duration) -> Text {
  @session.advance(time)
  @screen()
}

// Presses each key in turn, and expects the screen and every game to stay as they are.
pub fn Player.expect_ignored(edit self, keys: [Str]) {
  (screen, app) = (@screen(), copy @app)
  for key in keys {
    expect (key, @press(key)) == (key, screen)
    expect @app == app and not @session.has_quit()
  }
}

// Text that doesn't fit ends in an ellipsis.
pub fn is_cut_off(screen: Str) -> Bool { screen.replace("stirs…", "").contains("…") }

pub type RouteNumber = Int where 1 <= it <= 10
