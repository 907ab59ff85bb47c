// What's kept between sittings, and its bytes. It knows nothing about files.
import bytes { Bytes }
import crc
import ./app { App }
import ./game { Game, SavedGame }
import ./route { Route, Ticket }

// What has to be the same in a later version for a route to keep its game.
pub data Puzzle { title: Text, seat_count: Size, stop_count: Size, tickets: List<Ticket> }

pub data SavedRoute { puzzle: Puzzle, game: SavedGame }

// `chosen` is a route's title.
pub data Save { chosen: Text, routes: List<SavedRoute> }

pub Save is Bytes { is_saved = true }

fn puzzle_of(route: Route) -> Puzzle {
  Puzzle {
    title: route.title,
    seat_count: route.seat_count,
    stop_count: route.stops.size,
    tickets: route.tickets,
  }
}

pub fn Save.of(app: App) -> Save {
  Save {
    chosen: app.games[app.selected].ride.route.title,
    routes: app.games.map(game => SavedRoute {
      puzzle: puzzle_of(game.ride.route),
      game: game.saved(),
    }),
  }
}

// Opens the save in a version that has these routes. Returns none if the rules can't produce the
// game that it has for one of them.
pub fn Save.restore(self, routes: [Route]) -> App? {
  var games = List<Game>()
  for route in routes { games.push(try @game_on(route)) }
  App { games, selected: routes.find_where(route => route.title == @chosen) else 0 }
}

fn Save.game_on(self, route: Route) -> Game? {
  puzzle = puzzle_of(route)
  saved = @routes.first_where(each => each.puzzle == puzzle) else return Game.new(route)
  Game.restore(route, saved.game)
}

// A checksum comes first. Without it, a damaged title or ticket would pass for a route that has
// changed, and its win would be dropped without a word.
pub fn Save.encode(self) -> List<u8> {
  body = bytes.encode(self)
  var contents = List<u8>()
  contents.put_be32(crc.crc32(0, body))
  contents + body
}

pub fn Save.decode(contents: [u8]) -> Save? {
  checksum = try contents.be32(0)
  body = contents[4..]
  if checksum != crc.crc32(0, body) { return none }
  bytes.try_decode<Save>(body)
}
