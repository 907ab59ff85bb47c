// A route is one puzzle: a bus, its stops, and the tickets of the passengers who wait at them.
import ./bus { max_passengers }
import ./moods { Mood }

// `on` and `off` are stops, counted from 0. The passenger boards in the mood `starts`, and should
// step off in the mood `ends`.
pub data Ticket { on: Size, starts: Mood, off: Size, ends: Mood } where on < off

// The tickets are in the order of boarding.
pub data Route {
  title: Text,
  tip: Text,
  seat_count: Size,
  stops: List<Text>,
  tickets: List<Ticket>,
}
  where seat_count > 0
    and 1 <= tickets.size <= max_passengers
    and tickets.all(ticket => ticket.off < stops.size)
    and every i in 1..tickets.size { tickets[i - 1].on <= tickets[i].on }
