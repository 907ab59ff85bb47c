import ./route { Route, Ticket }

// Seats these passengers at the first of two stops. Each has a ticket for the mood that they start
// in.
fn settled(seat_count: Size, riders: [(Mood, Size)]) -> Ride {
  tickets = riders.map(((mood, _)) => Ticket { on: 0, starts: mood, off: 1, ends: mood })
  var ride = Ride.new(Route { title: "", tip: "", seat_count, stops: ["One", "Two"], tickets })
  for (_, seat) in riders { expect ride.seat_next(seat) }
  ride.settle()
  ride
}

fn told(ride: Ride) -> List<Text> {
  lines(ride).map(line => "{name_of(line.passenger)} {line.event}: {line.reason}")
}

test "a chain is told in order, with a reason for each step" {
  expect told(settled(8, [(:temper, 0), (:worry, 1), (:cheer, 7)])) == [
    "Ada seat 1 → 4: crowded by Bo; nearest better seat",
    "Cy seat 8 → 5: lonely; nearest better seat",
    "Cy Cheer → Worry: rattled by Ada's Temper",
    "Ada stays put: crowded by Cy, but has moved once",
    "Cy stays put: can't stand Ada's Temper, but has moved once",
  ]
}

test "a tie is explained" {
  expect told(settled(7, [(:worry, 0), (:cheer, 3), (:worry, 6)]))
    == ["Bo seat 4 → 2: lonely; ties with 6, front wins"]
}

test "a reason names just the neighbors who are to blame" {
  expect told(settled(3, [(:temper, 0), (:worry, 1), (:temper, 2)]))[1]
    == "Bo stays put: can't stand Ada and Cy, but no seat is better"
  expect told(settled(5, [(:gloom, 0), (:gloom, 1), (:worry, 2)]))
    == ["Bo seat 2 → 5: can't stand Cy's Worry; nearest better seat"]
}

test "each passenger who steps off is set beside their ticket" {
  var ride = settled(2, [(:gloom, 0), (:cheer, 1)])
  ride.drive_on()
  expect told(ride) == [
    "Ada steps off: ✗ in Cheer, but the ticket says Gloom",
    "Bo steps off: ✓ in Cheer, just as the ticket says",
  ]
}
