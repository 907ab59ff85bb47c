import ./helpers { ride_with }

fn settled(seat_count: Size, riders: [(Mood, Size)]) -> Ride {
  var ride = ride_with(seat_count, riders)
  ride.settle()
  ride
}

fn told(ride: Ride) -> List<Text> {
  lines(ride).map(line => "{name_of(line.passenger)} {line.event}: {line.reason}")
}

test "a chain is told in order, with a reason for each step" {
  expect told(settled(8, [(:temper, 0), (:worry, 1), (:cheer, 7)])) == [
    "Ada seat 1 → 4: crowded by Bo; nearest better seat",
    "Cy seat 8 → 5: lonely; nearest better seat",
    "Cy Cheer → Worry: rattled by Ada's Temper",
    "Ada stays put: crowded by Cy, but has moved once",
    "Cy stays put: can't stand Ada's Temper, but has moved once",
  ]
}

test "a tie is explained" {
  expect told(settled(7, [(:worry, 0), (:cheer, 3), (:worry, 6)]))
    == ["Bo seat 4 → 2: lonely; ties with 6, front wins"]
}

test "a reason names just the neighbors who are to blame" {
  expect told(settled(3, [(:temper, 0), (:worry, 1), (:temper, 2)]))[1]
    == "Bo stays put: can't stand Ada and Cy, but no seat is better"
  expect told(settled(5, [(:gloom, 0), (:gloom, 1), (:worry, 2)]))
    == ["Bo seat 2 → 5: can't stand Cy's Worry; nearest better seat"]
}

test "a change of mood isn't given as a move" {
  expect told(settled(2, [(:cheer, 0), (:temper, 1)])) == [
    "Ada Cheer → Worry: rattled by Bo's Temper",
    "Ada stays put: can't stand Bo's Temper, but no seat is better",
    "Bo stays put: crowded by Ada, but no seat is better",
  ]
}

test "each passenger who steps off is set beside their ticket" {
  var ride = settled(2, [(:gloom, 0), (:cheer, 1)])
  ride.drive_on()
  expect told(ride) == [
    "Ada steps off: ✗ in Cheer, but the ticket says Gloom",
    "Bo steps off: ✓ in Cheer, just as the ticket says",
  ]
}

// An onlooker, who sees only the seats before and after each step, and says what happened and why.
// They work from the table in README.md, and never read the bus's record of its steps.

const seen_names = ["Ada", "Bo", "Cy", "Dev", "Eve", "Flo", "Gus", "Hal"]

fn seen_neighbors(seats: [Rider?], seat: Int) -> List<Rider> {
  [seat - 1, seat + 1].filter_map(side => seats.get(side) else none)
}

// How bad this seat is for someone in this mood, and what they'd say about it.
fn seen_trouble(seats: [Rider?], seat: Int, mood: Mood) -> (Int, Text) {
  neighbors = seen_neighbors(seats, seat)
  if mood == :cheer {
    return (if neighbors.is_empty() { 1 } else { 0 }, "lonely")
  }

  disliked = if mood == :worry { Mood.temper } else { Mood.worry }
  culprits = neighbors.filter(other => mood == :temper or other.mood == disliked)
  named = culprits.map(other => seen_names[other.passenger]).join(" and ")
  if mood == :temper { return (culprits.size, "crowded by {named}") }
  whose = if culprits.size == 1 { "'s {disliked.title}" } else { "" }
  (culprits.size, "can't stand {named}{whose}")
}

fn seen_better_seats(seats: [Rider?], from: Int, mood: Mood) -> List<Int> {
  var without = copy seats, better = List<Int>()
  without[from] = none
  for to, occupant in seats {
    if occupant is none
        and seen_trouble(without, to, mood).0 < seen_trouble(without, from, mood).0 {
      better.push(to)
    }
  }

  better
}

fn seen_change(before: [Rider?], seat: Int, was: Rider, now: Rider) -> Text {
  (verb, beside) = match was.mood {
    :cheer => ("rattled", Mood.temper)
    :worry => ("wound up", Mood.worry)
    :temper => ("deflated", Mood.gloom)
    :gloom => ("cheered up", Mood.cheer)
  }

  causes = seen_neighbors(before, seat).filter(other => other.mood == beside)
  reason = "{verb} by {seen_names[causes[0].passenger]}'s {beside.title}"
  "{seen_names[was.passenger]} {was.mood.title} → {now.mood.title}: {reason}"
}

fn seen_move(before: [Rider?], from: Int, to: Int, mover: Rider) -> Text {
  as_near = seen_better_seats(before, from, mover.mood)
    .filter(seat => (seat - from).abs() <= (to - from).abs())
  expect as_near[0] == to
  why = if as_near.size == 1 {
    "nearest better seat"
  } else {
    "ties with {as_near[1] + 1}, front wins"
  }

  trouble = seen_trouble(before, from, mover.mood).1
  "{seen_names[mover.passenger]} seat {from + 1} → {to + 1}: {trouble}; {why}"
}

fn seen_staying(seats: [Rider?], movers: [Passenger]) -> List<Text> {
  var said = List<Text>()
  for seat, occupant in seats {
    rider = occupant else continue
    (how_bad, trouble) = seen_trouble(seats, seat, rider.mood)
    if how_bad == 0 { continue }
    has_moved = movers.has(rider.passenger)
    expect has_moved or seen_better_seats(seats, seat, rider.mood).is_empty()
    excuse = if has_moved { "has moved once" } else { "no seat is better" }
    said.push("{seen_names[rider.passenger]} stays put: {trouble}, but {excuse}")
  }

  said
}

// Passengers board from the back, so that a seat's number can't pass for a passenger's.
fn expect_onlooker_agrees(moods: [Mood?]) {
  var riders = List<(Mood, Size)>()
  for seat, occupant in reverse moods {
    if occupant is some(mood) { riders.push((mood, seat)) }
  }

  if riders.is_empty() { return }
  var ride = ride_with(moods.size, riders), said = List<Text>(), movers = List<Passenger>()
  while ride.phase() is :reshuffling {
    expect told(ride) == said
    before = ride.bus.seats
    ride.advance()
    for from, occupant in before {
      was = occupant else continue
      if ride.bus.seats[from] is some(now) {
        if now != was { said.push(seen_change(before, from, was, now)) }
      } else {
        to = ride.bus.seats.find(occupant) else panic("the mover has vanished")
        said.push(seen_move(before, from, to, was))
        movers.push(was.passenger)
      }
    }
  }

  expect told(ride) == said + seen_staying(ride.bus.seats, movers)
}

test "on every bus of five seats, each line is what an onlooker would say" {
  var buses: List<List<Mood?>> = [[]]
  choices: List<Mood?> = [none, :cheer, :worry, :temper, :gloom]
  for _ in 0..5 {
    buses = buses.flat_map(front => choices.map(choice => front + [choice]))
  }

  for moods in buses { expect_onlooker_agrees(moods) }
}

test "on a full-size bus, each line is what an onlooker would say" (moods: [Mood?; 8]) {
  expect_onlooker_agrees(moods)
}
