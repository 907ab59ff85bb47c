import codec
import ./helpers { last_bus_win_seats, play }
import ./routes { routes }

// Sunny Side and Musical Chairs are won, and the second is chosen. Last Bus Home was restarted,
// after its last seat had been undone.
fn played_app() -> App {
  var app = App { ..App.new(), selected: 2 }
  play(edit app.games[0], [0, 1, 2])
  play(edit app.games[2], [0, 1, 2])
  play(edit app.games[9], last_bus_win_seats()[..4])
  app.games[9].undo()
  app.games[9].restart()
  app
}

fn opened_in(version: [Route]) -> App {
  Save.decode(Save.of(played_app()).encode())?.restore(version) else panic("it didn't open")
}

// A save couldn't tell two such routes apart.
test "no two routes have the same title" {
  expect Set.of(routes.map(route => route.title)).size == routes.size
}

test "every game comes back, on the menu, with the route that was chosen" {
  expect opened_in(routes) == played_app()
  expect Save.of(App { ..played_app(), page: :riding, shows_rules: true }) == Save.of(played_app())
}

test "a route starts afresh if its title, seats, stops or tickets differ, and the others are kept" {
  was = routes[0]
  var version = copy routes
  version[0] = each(
    Route { ..was, title: "Shady Side" },
    Route { ..was, seat_count: 5 },
    Route { ..was, stops: was.stops + ["Beach"] },
    Route { ..was, tickets: was.tickets[..2] },
    Route { ..was, tickets: was.tickets.reversed() },
    Route { ..was, tickets: was.tickets.map(ticket => Ticket { ..ticket, ends: :gloom }) },
  )
  app = opened_in(version)
  expect app.games[0] == Game.new(version[0]) and app.games[1..] == played_app().games[1..]
}

test "in a version that changes Sunny Side and moves Musical Chairs, just the second stays won" {
  var sunny_side = copy routes[0]
  sunny_side.tickets[0].starts = :cheer
  sunny_side.tickets[2].starts = :gloom
  musical_chairs = Route { ..routes[2], tip: "Mind the gap." }
  app = opened_in([sunny_side, routes[1]] + routes[3..] + [musical_chairs])
  expect app.games[0] == Game.new(sunny_side)
  expect app.selected == 9 and app.games[9].was_won and app.games[9].current.ride.is_won()
}

test "a new tip, stop name or place in the menu loses nothing" {
  version = routes.reversed().map(route => Route {
    ..route,
    tip: "Mind the gap.",
    stops: route.stops.map(stop => "New {stop}"),
  })

  app = opened_in(version)
  expect app.selected == 7 and app.games.map(game => game.current.ride.route) == version
  expect app.games.reversed().map(game => game.saved())
    == played_app().games.map(game => game.saved())
}

test "a new route starts afresh, one that's gone is dropped, and then the first is chosen" {
  added = Route { ..routes[2], title: "Musical Statues" }
  app = opened_in([routes[9], added, routes[0]])
  expect app.games == [played_app().games[9], Game.new(added), played_app().games[0]]
  expect app.selected == 0
}

test "the chosen route stays chosen when it starts afresh" {
  app = opened_in([routes[0], Route { ..routes[2], seat_count: 5 }])
  expect app.selected == 1 and not app.games[1].was_won
}

// The version before seats were remembered wrote this, for two routes. Sunny Side was restarted
// after the keys 3, 1 and 4, and Musical Chairs is at Bandstand after the keys 4 and 3.
const older_save = [
  "c5ffa54e828c152c4ba2024e9555b183e119ce7c92ce8239d15cf10365c1380c02c1380c00c1380c03c04bdd",
  "c0d9f98239d15cf1006000846d0f43226c2d71d1a304d8133021e44e7cb4c03f210100c0b914c03f210100c0",
  "b914c03f210100c03f21024a53756e6e7920536964650483e119ce7c92cee08239d15cf10265c1380c03c138",
  "0c02c04bddc04bddc0d9f900846d0f43226c2d71d1a304d8133021e44e7cb4c0b7620200c03f21c065870100",
  "c06587c065870201c0b762034e4d75736963616c20436861697273044a53756e6e792053696465",
]

test "a save from before seats were remembered opens, and remembers those of its rides" {
  contents = codec.from_hex(older_save.join("")) else panic("it's hex")
  app = Save.decode(contents)?.restore(routes) else panic("it didn't open")
  var chairs = Game.new(routes[2])
  play(edit chairs, [3, 2])
  expect app.games[2] == chairs

  var sunny_side = Game.new(routes[0]), opened = copy app.games[0]
  play(edit sunny_side, [2, 0, 3])
  expect opened.current.ride.boarded == 0 and opened.current.cursor == 0
  opened.undo()
  expect opened == sunny_side
}

test "a save that's cut short, added to or changed in any bit isn't read" {
  contents = Save.of(played_app()).encode()
  expect Save.decode(contents + [0]) is none
  for at in 0..contents.size {
    expect Save.decode(contents[..at]) is none
    for bit in 0..8 {
      var changed = copy contents
      changed[at] ^= u8(1 << bit)
      expect Save.decode(changed) is none
    }
  }
}

test "no bytes crash the game, even with the right checksum" (changes: List<(u16, u8)>) {
  var body = bytes.encode(Save.of(played_app()))
  for (at, byte) in changes.first_items(3) { body[at % body.size] = byte }
  _ = Save.decode(concat([crc.crc32(0, body).be_bytes(), body]))?.restore(routes)
}
