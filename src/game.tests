import ./helpers { last_bus_win_seats }
import ./routes { routes }

type Input = seat(SeatKey) | cursor(Bool) | step | back | skip | pause | undo | restart
type SeatKey = Int where 0 <= it < 9
type RouteIndex = Int where 0 <= it < 10

// Makes these choices on a new ride with no detours, and goes on to where `target` has got to.
fn straight_to(target: Ride, choices: [Size]) -> Ride {
  var ride = Ride.new(target.route)
  while ride.boarded < choices.size
      or ride.stop < target.stop
      or ride.bus.steps.size < target.bus.steps.size {
    match ride.phase() {
      :seating(rider) => expect ride.seat_next(choices[rider.passenger])
      :reshuffling => ride.advance()
      :settled => ride.drive_on()
      :finished => break
    }
  }

  ride
}

test "the same choices give the same ride, whatever was undone, paused or skipped" (
  route: RouteIndex,
  inputs: List<Input>,
) {
  var game = Game.new(routes[route]), choices = List<Size>(), restarted = List<Size>()
  var last_given = Map<Int, Size>()
  for input in inputs {
    match input {
      :seat(seat) => match game.current.ride.phase() {
        :seating(rider) => {
          if game.current.ride.bus.is_free(seat) {
            last_given[rider.passenger] = seat
            choices.push(seat)
            restarted.clear()
          }

          game.choose_seat(seat)
        }
        :reshuffling => game.skip_reshuffle()
        :settled => game.drive_on()
        :finished => {}
      }
      :cursor(is_back) => game.move_cursor(if is_back { 1 } else { -1 })
      :step => game.step()
      :back => game.step_back()
      :skip => game.skip_reshuffle()
      :pause => game.pause_or_play()
      :undo => {
        if restarted.is_empty() { _ = choices.pop() } else { choices = replace(edit restarted, []) }
        game.undo()
      }
      :restart => {
        if not choices.is_empty() { restarted = replace(edit choices, []) }
        game.restart()
      }
    }

    expect game.current.ride == straight_to(game.current.ride, choices)
    expect game.can_undo_restart() == not restarted.is_empty()
    if game.current.ride.phase() is :seating(_) {
      expect game.current.ride.bus.is_free(game.current.cursor)
    }

    expect game.last_seats == last_given.values()
    expect_it_comes_back(game)
  }

  expect_enter_seats_them_again(game, choices)
}

fn expect_enter_seats_them_again(take game: Game, choices: [Size]) {
  game.restart()
  while game.current.ride.boarded < choices.size {
    match game.current.ride.phase() {
      :seating(rider) => {
        game.choose_seat(game.current.cursor)
        expect game.current.ride.bus.seat_of(rider.passenger) == choices[rider.passenger]
      }
      :reshuffling => game.skip_reshuffle()
      :settled => game.drive_on()
      :finished => panic("the ride ended before they had all boarded")
    }
  }
}

fn expect_it_comes_back(game: Game) {
  is_paused = game.current.ride.phase() is :reshuffling
  expect Game.restore(game.current.ride.route, game.saved())
    == Game { ..game, notice: none, is_paused }
}

test "the longest ride comes back from every moment, and from a restart there" {
  var game = Game.new(routes[9])
  while not game.was_won {
    match game.current.ride.phase() {
      :seating(rider) => game.choose_seat(last_bus_win_seats()[rider.passenger])
      :reshuffling => game.step()
      :settled => game.drive_on()
      :finished => panic("those seats win")
    }

    expect_it_comes_back(game)
    game.restart()
    expect_it_comes_back(game)
    game.undo()
  }
}

fn saved_ride(events: [Event], cursor: Size = 3) -> SavedRide { SavedRide { events, cursor } }

const sunny_win: List<Event> = [:seat(0), :seat(1), :seat(2), :step, :step, :drive]

test "a ride that the rules can't produce doesn't come back, even behind a restart" {
  ride = each(
    saved_ride([:seat(0), :seat(0)]),
    saved_ride([:seat(4)]),
    saved_ride([:seat(0), :step]),
    saved_ride([:seat(0), :drive]),
    saved_ride(sunny_win[..3] + [:seat(3)]),
    saved_ride(sunny_win[..4] + [:drive]),
    saved_ride(sunny_win[..5] + [:step]),
    saved_ride(sunny_win + [:drive]),
    saved_ride([:seat(0)], cursor: 0),
    saved_ride(sunny_win, cursor: 4),
  )
  saved = each(
    SavedGame { ride, before_restart: none, was_won: true },
    SavedGame { ride: saved_ride([]), before_restart: ride, was_won: true },
  )
  expect Game.restore(routes[0], saved) is none
}

test "a saved game is refused if its win isn't ticked, or its restart couldn't have been kept" {
  (start, started, won) = (saved_ride([]), saved_ride([:seat(0)]), saved_ride(sunny_win))
  saved = each(
    SavedGame { ride: won, before_restart: none, was_won: false },
    SavedGame { ride: start, before_restart: won, was_won: false },
    SavedGame { ride: started, before_restart: started, was_won: true },
    SavedGame { ride: start, before_restart: start, was_won: true },
  )
  expect Game.restore(routes[0], saved) is none
}

test "a saved game is refused if it remembers a seat or a passenger that isn't there" {
  (start, started) = (saved_ride([]), saved_ride([:seat(0)]))
  saved = each(
    SavedGame { ride: started, before_restart: none, was_won: false, later_seats: [3, 3] },
    SavedGame { ride: start, before_restart: started, was_won: false, later_seats: [3, 3] },
  )
  expect Game.restore(routes[0], saved)?.last_seats == [0, 3, 3]
  expect Game.restore(routes[0], SavedGame { ..saved, later_seats: [3, 4] }) is none
  expect Game.restore(routes[0], SavedGame { ..saved, later_seats: [3, 3, 3] }) is none
}

test "any saved game is refused, or comes back as it says" (route: RouteIndex, saved: SavedGame) {
  if Game.restore(routes[route], saved) is some(game) { expect game.saved() == saved }
}
