import ./game { Game }
import ./helpers { play }
import ./route { Route, Ticket }
import ./routes { routes }

fn ride_after(route: Size, seats: [Size]) -> Ride {
  var game = Game.new(routes[route])
  play(edit game, seats)
  game.current.ride
}

test "every route can be won" {
  route = each(0..routes.size)
  seats = winning_seats(Ride.new(routes[route])) else panic("route {route + 1} can't be won")
  ride = ride_after(route, seats)
  expect ride.phase() is :finished and ride.is_won()
}

test "only the first route is won just by taking the first free seat" {
  route = each(1..routes.size)
  var seats = List<Size>()
  for _ in routes[route].tickets {
    seats.push(ride_after(route, seats).bus.seats.find(none) else panic("the bus is full"))
  }

  expect not ride_after(route, seats).is_won()
}

test "the solver goes on from the choices that were made" {
  expect winning_seats(ride_after(1, [0, 2])) == [1]
  expect winning_seats(ride_after(1, [0, 1])) is none
}

test "the solver tries every seat of the largest bus" {
  left_free = each(0..8)
  tickets = List.filled(8, Ticket { on: 0, starts: :cheer, off: 1, ends: :cheer })
  var ride = Ride.new(Route { title: "", tip: "", seat_count: 8, stops: ["One", "Two"], tickets })
  for seat in 0..8 {
    if seat != left_free { expect ride.seat_next(seat) }
  }

  expect winning_seats(ride) == [left_free]
}
