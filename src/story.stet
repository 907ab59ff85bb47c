// What has happened at the current stop, in words, with a reason beside each thing.
import ./bus { Excuse, Move, Passenger, Rider, Step, max_passengers }
import ./moods { Mood, minds, rule_for }
import ./ride { Ride }

const names: [Str; max_passengers] = ["Ada", "Bo", "Cy", "Dev", "Eve", "Flo", "Gus", "Hal"]

pub fn name_of(passenger: Passenger) -> Str { names[passenger] }

// `mood` is the one that the passenger has afterward.
pub data Line { passenger: Passenger, mood: Mood, event: Text, reason: Text }

pub fn lines(ride: Ride) -> List<Line> {
  exit_lines(ride) + ride.bus.steps.map(step => step_line(step)) + staying_lines(ride)
}

// Which of the `lines` tells of the latest step. Returns none before this stop's first step.
pub fn latest_step_index(ride: Ride) -> Size? {
  if ride.bus.steps.is_empty() { return none }
  exit_lines(ride).size + ride.bus.steps.size - 1
}

fn exit_lines(ride: Ride) -> List<Line> {
  var found = List<Line>()
  for passenger, ticket in ride.route.tickets {
    if ticket.off != ride.stop { continue }
    mood = ride.exits[passenger] else panic("passengers step off as the bus reaches their stop")
    reason = if mood == ticket.ends {
      "✓ in {mood.title}, just as the ticket says"
    } else {
      "✗ in {mood.title}, but the ticket says {ticket.ends.title}"
    }

    found.push(Line { passenger, mood, event: "steps off", reason })
  }

  found
}

table how_it_changes(mood: Mood) -> Str {
  :cheer  => "rattled"
  :worry  => "wound up"
  :temper => "deflated"
  :gloom  => "cheered up"
}

fn step_line(step: Step) -> Line {
  Rider { passenger, mood } = step.rider
  match step.action {
    :change(cause) => Line {
      passenger,
      mood: rule_for(mood).becomes,
      event: "{mood.title} → {rule_for(mood).becomes.title}",
      reason: "{how_it_changes(mood)} by {name_of(cause.passenger)}'s {cause.mood.title}",
    }
    :move(move) => Line {
      passenger,
      mood,
      event: "seat {step.seat + 1} → {move.to + 1}",
      reason: "{complaint(mood, move.ahead, move.behind)}; {why_that_seat(move)}",
    }
  }
}

fn why_that_seat(move: Move) -> Text {
  other = move.tied_with else return "nearest better seat"
  "ties with {other + 1}, front wins"
}

// Why a passenger in this mood is uncomfortable between these neighbors.
fn complaint(mood: Mood, ahead: Rider?, behind: Rider?) -> Text {
  culprits = [ahead, behind]
    .filter_map(neighbor => neighbor)
    .filter(neighbor => minds(mood, neighbor.mood))
    .map(neighbor => name_of(neighbor.passenger))
  named = culprits.join(" and ")
  match rule_for(mood).dislike {
    :being_alone => "lonely"
    :any_neighbor => "crowded by {named}"
    // With two names, there's no room on the line for the mood.
    :neighbor(_) if culprits.size == 2 => "can't stand {named}"
    :neighbor(disliked) => "can't stand {named}'s {disliked.title}"
  }
}

table excuse_in_words(excuse: Excuse) -> Str {
  :has_moved      => "has moved once"
  :no_better_seat => "no seat is better"
}

// Once the bus has settled, says why anyone who is still uncomfortable hasn't moved.
fn staying_lines(ride: Ride) -> List<Line> {
  var found = List<Line>()
  if ride.phase() is not :settled { return found }
  for seat, occupant in ride.bus.seats {
    Rider { passenger, mood } = occupant else continue
    excuse = ride.bus.excuse_for(seat) else continue
    problem = complaint(mood, ride.bus.rider_at(seat - 1), ride.bus.rider_at(seat + 1))
    reason = "{problem}, but {excuse_in_words(excuse)}"
    found.push(Line { passenger, mood, event: "stays put", reason })
  }

  found
}
