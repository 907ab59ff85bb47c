// What's kept between sittings, and its bytes. It knows nothing about files.
import bytes { Bytes }
import crc
import ./app { App }
import ./game { Game, SavedGame }
import ./route { Route, Ticket }

// What has to be the same in a later version for a route to keep its game.
pub data Puzzle { title: Text, seat_count: Size, stop_count: Size, tickets: List<Ticket> }

pub data SavedRoute { puzzle: Puzzle, game: SavedGame }

// `chosen` is a route's title.
pub data Save { chosen: Text, routes: List<SavedRoute> }

pub Save is Bytes { is_saved = true }

fn puzzle_of(route: Route) -> Puzzle {
  Puzzle {
    title: route.title,
    seat_count: route.seat_count,
    stop_count: route.stops.size,
    tickets: route.tickets,
  }
}

pub fn Save.of(app: App) -> Save {
  claim result.is_of(app)

  Save {
    chosen: app.games[app.selected].current.ride.route.title,
    routes: app.games.map(game => SavedRoute {
      puzzle: puzzle_of(game.current.ride.route),
      game: game.saved(),
    }),
  }
}

// Opens the save in a version that has these routes. Returns none if the rules can't produce the
// game that it has for one of them.
pub fn Save.restore(self, routes: [Route]) -> App? {
  claim if result is some(app) {
    app.page is :menu
      and not app.shows_rules
      and app.games.size == routes.size
      and every index in 0..routes.size { @gives(routes[index], app.games[index]) }
  }

  claim if result is some(app) {
    if routes.any(route => route.title == @chosen) {
      app.selected < routes.size and routes[app.selected].title == @chosen
    } else {
      app.selected == 0
    }
  }

  // Leaving and coming back to the same routes gives every game as it was left.
  claim every left: App {
    if @is_of(left) and is_played_on(left, routes) {
      result is some(app)
        and app.selected == left.selected
        and every index in 0..routes.size { app.games[index].is_back_from(left.games[index]) }
    }
  }

  var games = List<Game>()
  for index, route in routes {
    invariant games.size == index and every done in 0..index { @gives(routes[done], games[done]) }
    invariant every left: App {
      if @is_of(left) and is_played_on(left, routes) {
        every done in 0..index { games[done].is_back_from(left.games[done]) }
      }
    }

    games.push(try @game_on(route))
  }

  App { games, selected: routes.find_where(route => route.title == @chosen) else 0 }
}

fn Save.game_on(self, route: Route) -> Game? {
  claim if result is some(game) { @gives(route, game) }

  // A game is kept wherever it was in the menu, so long as no other route had its title.
  claim every left: Game, index: Size {
    if index < @routes.size
        and left.current.ride.route == route
        and is_same_puzzle(@routes[index].puzzle, route)
        and left.is_saved_as(@routes[index].game)
        and every earlier in 0..index { @routes[earlier].puzzle.title != route.title } {
      result is some(game) and game.is_back_from(left)
    }
  }

  puzzle = puzzle_of(route)
  saved = @routes.first_where(each => each.puzzle == puzzle) else return Game.new(route)
  Game.restore(route, saved.game)
}

// A checksum comes first. Without it, a damaged title or ticket would pass for a route that has
// changed, and its win would be dropped without a word.
pub fn Save.encode(self) -> List<u8> {
  claim Save.decode(result) == self

  body = bytes.encode(self)
  var contents = List<u8>()
  contents.put_be32(crc.crc32(0, body))
  contents + body
}

pub fn Save.decode(contents: [u8]) -> Save? {
  checksum = try contents.be32(0)
  body = contents[4..]
  if checksum != crc.crc32(0, body) { return none }
  bytes.try_decode<Save>(body)
}

spec fn is_same_puzzle(puzzle: Puzzle, route: Route) -> Bool {
  puzzle.title == route.title
    and puzzle.seat_count == route.seat_count
    and puzzle.stop_count == route.stops.size
    and puzzle.tickets == route.tickets
}

spec fn Save.is_of(self, app: App) -> Bool {
  app.selected < app.games.size
    and @chosen == app.games[app.selected].current.ride.route.title
    and @routes.size == app.games.size
    and every index in 0..@routes.size {
      is_same_puzzle(@routes[index].puzzle, app.games[index].current.ride.route)
        and app.games[index].is_saved_as(@routes[index].game)
    }
}

// Whether this is the game that was saved for the route, or a fresh one if the route is new or has
// changed.
spec fn Save.gives(self, route: Route, game: Game) -> Bool {
  game.current.ride.route == route
    and if any saved in @routes { is_same_puzzle(saved.puzzle, route) } {
      any saved in @routes {
        is_same_puzzle(saved.puzzle, route) and game.is_saved_as(saved.game)
      }
    } else {
      game.current.ride.is_at_start()
        and not game.was_won
        and not game.can_undo_restart()
        and game.remembers_no_seats()
    }
}

// Whether the app has a game for each of these routes, no two of which have the same title.
spec fn is_played_on(app: App, routes: [Route]) -> Bool {
  app.games.size == routes.size and every index in 0..routes.size {
    app.games[index].current.ride.route == routes[index]
      and every earlier in 0..index { routes[earlier].title != routes[index].title }
  }
}
