// Checks what each route's tip says against the rides that win the route.
import ./bus { Step }
import ./moods { Mood, rule_for }
import ./ride { Ride }
import ./story { name_of }

// A winning ride, as it was at the start and after each seating, step and drive.
type Win { moments: List<Ride> }

// Every way to win from here, found by trying every choice of seats.
fn wins_from(take ride: Ride) -> List<Win> {
  var moments = List<Ride>()
  loop {
    for passenger in 0..ride.boarded {
      if ride.has_let_down(passenger) { return [] }
    }

    moments.push(ride)
    match ride.phase() {
      :seating(_) => break
      :reshuffling => ride.advance()
      :settled => ride.drive_on()
      :finished => return [Win { moments }]
    }
  }

  var wins = List<Win>()
  for seat in 0..ride.bus.seats.size {
    if not ride.bus.is_free(seat) { continue }
    var next = ride
    expect next.seat_next(seat)
    for rest in wins_from(next) { wins.push(Win { moments: moments + rest.moments }) }
  }

  wins
}

fn Win.steps(self) -> List<Step> { @moments.filter_map(ride => ride.bus.steps.last()) }

// The moods that this passenger turns to, in order.
fn Win.turns_of(self, name: Str) -> List<Mood> {
  @steps()
    .filter(step => name_of(step.rider.passenger) == name and step.action is :change(_))
    .map(step => rule_for(step.rider.mood).becomes)
}

// Whether someone was just changed by a neighbor who had already changed at this stop.
fn is_change_passed_on(ride: Ride) -> Bool {
  ride.bus.steps.last()?.action is some(:change(cause))
    and ride.bus.steps.any(
      step => step.rider.passenger == cause.passenger and step.action is :change(_)
    )
}

// Whether someone in this mood was just changed by the neighbor behind, who had a cause to change
// too, and would have done so first if the back went first.
fn did_front_go_first(ride: Ride, mood: Mood) -> Bool {
  step = ride.bus.steps.last() else return false
  :change(cause) = step.action else return false
  step.rider.mood == mood
    and ride.bus.rider_at(step.seat + 1) == cause
    and (rule_for(cause.mood).beside == mood
      or ride.bus.rider_at(step.seat + 2)?.mood == rule_for(cause.mood).beside)
}

// Whether anyone takes a seat that someone has left by stepping off.
fn Win.reuses_a_seat(self) -> Bool {
  for index in 1..@moments.size {
    for seat, occupant in @moments[index - 1].bus.seats {
      rider = occupant else continue
      if @moments[index].exits[rider.passenger] is none { continue }
      if @moments[index..].any(later => not later.bus.is_free(seat)) { return true }
    }
  }

  false
}

// Whether what the tip tells of happens on this ride. A tip is known by its words, so that one
// can't be added or reworded without saying here what it leads a player to expect.
fn Win.bears_out(self, tip: Str) -> Bool {
  match tip {
    "Gloom beside Cheer cheers up, and then passes it on." => {
      @moments.any(ride => is_change_passed_on(ride))
    }
    "The front of the bus changes first, so the order matters." => {
      @moments.any(ride => did_front_go_first(ride, :temper))
    }
    "Anyone uncomfortable moves, and takes their mood along." => {
      @steps().any(step => step.action is :move(_))
    }
    "One smile can go a long way. Dev would rather it didn't." => {
      ["Ada", "Bo", "Cy", "Eve"].all(name => @turns_of(name) == [:cheer])
        and @turns_of("Dev").is_empty()
    }
    "Two Worries wind each other up, and the one in front snaps." => {
      @moments.any(ride => did_front_go_first(ride, :worry))
    }
    "Whoever steps off leaves a seat, and someone else will need it." => @reuses_a_seat()
    "A mood changes once a stop, and Cy has to change twice." => @turns_of("Cy").size == 2
    "Bo goes the long way round: Cheer, then Worry, then Temper." => {
      @turns_of("Bo") == [:cheer, :worry, :temper]
    }
    // These two don't say that anything will happen.
    "Work back from the last stop: who must sit beside whom?" => true
    "It's late, it's crowded, and nobody is at their best." => true
    else => panic("nothing checks this tip: {tip}")
  }
}

test "what a tip tells of happens on a ride that wins its route" {
  set_time_limit(120s)
  misleading =
    routes.filter(route => not wins_from(Ride.new(route)).any(win => win.bears_out(route.tip)))
  expect misleading.map(route => route.title) == []
}

test "on every ride that wins Seaside Special, Cy turns to Worry and then Temper" {
  wins = wins_from(Ride.new(routes[6]))
  expect wins.size == 40 and wins.all(win => win.turns_of("Cy") == [:worry, :temper])
}

test "on every ride that wins Wedding Party, Bo turns to Cheer, Worry and then Temper" {
  set_time_limit(120s)
  wins = wins_from(Ride.new(routes[8]))
  expect wins.size == 126 and wins.all(win => win.turns_of("Bo") == [:cheer, :worry, :temper])
}

test "on every ride that wins Market Day, someone takes a seat that was left by stepping off" {
  wins = wins_from(Ride.new(routes[5]))
  expect routes[5].tip == "Whoever steps off leaves a seat, and someone else will need it."
  expect wins.size == 37 and wins.all(win => win.reuses_a_seat())
}
