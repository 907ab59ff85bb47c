// The whole program's state: a game for each route, and which page is showing.
import ./game { Game }
import ./routes { routes }

pub type Page = menu | riding

pub data App {
  page: Page = :menu,
  // The rules cover the page until they're closed.
  shows_rules: Bool = false,
  selected: Size = 0,
  // A ride that's left for the menu is kept as it was.
  games: List<Game>,
  // Whether the last try at saving failed.
  is_save_failing: Bool = false,
}

pub fn App.new() -> App { App { games: routes.map(route => Game.new(route)) } }

// Goes on to the next route, or to the menu after the last.
pub fn App.next_route(edit self) {
  if @selected + 1 < @games.size { @selected += 1 } else { @page = :menu }
}
