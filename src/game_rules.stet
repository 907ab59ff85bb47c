// The terms that the claims in game.stet use, and the proofs that they need. None of this is built.
part of game

// Whether `past` goes from the route's start to `ride`, by one seating, step or drive at a time.
spec fn leads_to(past: [Ride], ride: Ride) -> Bool {
  (past.first() else ride).is_at_start()
    and (every index in 1..past.size { past[index].comes_after(past[index - 1]) })
    and (if past.last() is some(before) { ride.comes_after(before) } else { true })
    and every earlier in past { earlier.route == ride.route }
}

spec fn can_have_cursor(ride: Ride, cursor: Size) -> Bool {
  cursor < ride.bus.seats.size
    and if ride.is_anyone_waiting() { ride.bus.seats[cursor] is none } else { true }
}

// Whether everyone who has been seated was given their seat in `seats`.
spec fn Attempt.is_seated_by(self, seats: [Size]) -> Bool {
  @ride.boarded <= seats.size and every moment in 0..@past.size {
    is_seated_as_in(seats, @past[moment], @ride_at(moment + 1))
  }
}

// Whether whoever boarded between these two rides, if anyone did, was given their seat in `seats`.
spec fn is_seated_as_in(seats: [Size], before: Ride, after: Ride) -> Bool {
  after.boarded == before.boarded
    or (before.boarded < seats.size and after.is_seating_after(before, seats[before.boarded]))
}

// Whether the remembered seats `after` have this seat for this passenger, and are otherwise those
// `before`.
spec fn is_seat_remembered(seat: Int, passenger: Size, before: [Size], after: [Size]) -> Bool {
  after.size == max(before.size, passenger + 1)
    and after[passenger] == seat
    and every other in 0..before.size { other == passenger or after[other] == before[other] }
}

// Whether the cursor starts where it should. Whoever is waiting is offered their last seat if it's
// free, and otherwise one as near as any. For someone who has never had one, `from` stands in.
spec fn is_offered(cursor: Size, ride: Ride, last_seats: [Size], from: Size) -> Bool {
  if not ride.is_anyone_waiting() { return cursor == from }
  wanted = if ride.boarded < last_seats.size { last_seats[ride.boarded] } else { from }
  ride.bus.is_free(cursor) and every seat in 0..ride.bus.seats.size {
    if ride.bus.is_free(seat) { (cursor - wanted).abs() <= (seat - wanted).abs() }
  }
}

pub spec fn Game.remembers_no_seats(self) -> Bool { @last_seats.is_empty() }

spec fn Notice.is_true_of(self, attempt: Attempt) -> Bool {
  Attempt { ride, cursor, past } = attempt
  seats = ride.bus.seats
  match self {
    :seat_taken(seat) => ride.is_anyone_waiting() and seat < seats.size and seats[seat] is not none
    :no_such_seat(seat) => ride.is_anyone_waiting() and seat >= seats.size
    :nothing_to_undo => ride.boarded == 0
    :hint(:take_seat(seat)) => seat == cursor and is_winning_seat(ride, seat)
    :hint(:undo_seats(count)) => ride.is_anyone_waiting()
      and not can_be_won(ride)
      and any index in 0..past.size {
        is_last_chance(past, index) and count == ride.boarded - past[index].boarded
      }
  }
}

// Whether `past[index]` is the latest choice of a seat from which the ride could be won.
spec fn is_last_chance(past: [Ride], index: Int) -> Bool {
  0 <= index < past.size and every later in index..past.size {
    (past[later].is_anyone_waiting() and can_be_won(past[later])) == (later == index)
  }
}

// The remembered seats always fit together. While they're unchanged, whoever had been seated on the
// ride that was `left` finds their seat free, so it's the one that they're offered.
pub proof fn last_seat_is_free(left: Game, now: Game) {
  require now.current.ride.route == left.current.ride.route and now.last_seats == left.last_seats
  require now.current.ride.is_anyone_waiting()
    and now.current.ride.boarded < left.current.ride.boarded

  claim now.current.ride.bus.is_free(now.last_seats[now.current.ride.boarded])

  boarded_only_grows(now.current.past, now.current.ride)
  same_seats_retrace(left.current, now.current, now.last_seats, now.current.past.size)
}

// An attempt with the same seats goes the same way as the one that was `left`, for as far as it has
// got.
proof fn same_seats_retrace(left: Attempt, now: Attempt, seats: [Size], moment: Size) {
  require now.ride.route == left.ride.route and left.is_seated_by(seats) and now.is_seated_by(seats)
  require moment <= now.past.size and now.ride.boarded < left.ride.boarded

  decreases moment

  claim moment < left.past.size and left.past[moment] == now.ride_at(moment)

  boarded_only_grows(now.past, now.ride)
  if moment > 0 {
    same_seats_retrace(left, now, seats, moment - 1)
    only_the_seat_is_chosen(now.past[moment - 1], now.ride_at(moment), left.ride_at(moment))
  }
}

proof fn boarded_only_grows(past: [Ride], ride: Ride) {
  require leads_to(past, ride)

  decreases past.size

  claim every earlier in past { earlier.boarded <= ride.boarded }

  if past.last() is some(before) { boarded_only_grows(past[..past.size - 1], before) }
}

// If nobody boards between one moment and the next, from `from` on, nobody has boarded since.
proof fn nobody_boards(attempt: Attempt, from: Size) {
  require from <= attempt.past.size
  require every moment in from..attempt.past.size {
    attempt.ride_at(moment + 1).boarded == attempt.past[moment].boarded
  }

  decreases attempt.past.size - from

  claim attempt.ride.boarded == attempt.ride_at(from).boarded

  if from < attempt.past.size { nobody_boards(attempt, from + 1) }
}
