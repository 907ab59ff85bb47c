import ./route { Ticket }

// Gloom rides for two stops and wants cheering up. Cheer rides for the first, and Temper for the
// second.
fn new_ride() -> Ride {
  Ride.new(Route {
    title: "Test",
    tip: "",
    seat_count: 4,
    stops: ["One", "Two", "Three"],
    tickets: [
      Ticket { on: 0, starts: :gloom, off: 2, ends: :cheer },
      Ticket { on: 0, starts: :cheer, off: 1, ends: :cheer },
      Ticket { on: 1, starts: :temper, off: 2, ends: :temper },
    ],
  })
}

fn at_second_stop() -> Ride {
  var ride = new_ride()
  expect ride.seat_next(0) and ride.seat_next(1)
  ride.settle()
  ride.drive_on()
  ride
}

test "a seat that's taken or isn't there is refused" {
  var ride = new_ride()
  expect ride.seat_next(2)
  before = ride
  expect not ride.seat_next(each(2, 4)) and ride == before
}

test "the reshuffle waits until everyone at the stop is seated" {
  var ride = new_ride()
  expect ride.seat_next(0)
  ride.advance()
  ride.settle()
  expect ride.bus.steps.is_empty()
  expect ride.phase() == :seating(Rider { passenger: 1, mood: :cheer })
  expect ride.seat_next(1) and ride.phase() is :reshuffling
  expect not ride.seat_next(2)
  ride.advance()
  expect ride.phase() is :settled
}

test "passengers step off at their own stop, and leave their seat free" {
  ride = at_second_stop()
  expect ride.exits == [none, :cheer, none]
  expect ride.bus.is_free(1) and not ride.bus.is_free(0) and not ride.is_won()
}

test "a passenger who has moved may move again at the next stop" {
  tickets = [
    Ticket { on: 0, starts: :temper, off: 2, ends: :temper },
    Ticket { on: 0, starts: :temper, off: 1, ends: :temper },
    Ticket { on: 1, starts: :temper, off: 2, ends: :temper },
  ]
  var ride = Ride.new(Route { ..new_ride().route, tickets })
  expect ride.seat_next(2) and ride.seat_next(3)
  ride.settle()
  expect ride.bus.seat_of(0) == 1
  ride.drive_on()
  expect ride.seat_next(2)
  ride.settle()
  expect ride.bus.seat_of(0) == 0
}

test "a passenger may change again at the next stop, and then misses their ticket" {
  var ride = at_second_stop()
  expect ride.seat_next(1)
  ride.settle()
  ride.drive_on()
  expect ride.phase() is :finished and ride.exits == [:worry, :cheer, :temper]
  expect ride.has_let_down(0) and not ride.has_let_down(1)
  expect ride.tickets_met() == 2 and not ride.is_won()
}

test "a ride is won when every ticket is met" {
  var ride = Ride.new(Route { ..new_ride().route, tickets: new_ride().route.tickets[..2] })
  expect ride.seat_next(0) and ride.seat_next(1)
  for _ in 0..2 {
    expect not ride.is_won()
    ride.settle()
    ride.drive_on()
  }

  expect ride.phase() is :finished and ride.is_won()
}
