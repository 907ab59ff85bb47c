// One ride along a route. At each stop passengers step off, the player seats those who are
// waiting, and the bus reshuffles.
import ./bus { Bus, Passenger, Rider }
import ./moods { Mood }
import ./route { Route }

pub type Phase = seating(Rider) | reshuffling | settled | finished

pub type Ride {
  pub readonly route: Route,
  pub readonly bus: Bus,
  pub readonly stop: Size = 0,
  // How many passengers have boarded so far, which is also the number of the next one.
  pub readonly boarded: Size = 0,
  // For each ticket, the mood in which its passenger stepped off, if they have.
  pub readonly exits: List<Mood?>,
}
  claim @stop < @route.stops.size and @exits.size == @route.tickets.size
  claim @boarded <= @route.tickets.size
  claim every seat in 0..@bus.seats.size {
    if @bus.seats[seat] is some(rider) { rider.passenger < @boarded }
  }

  // Everyone boards at their first stop, is on the bus until their last, and steps off there.
  claim every passenger in 0..@route.tickets.size {
    ticket = @route.tickets[passenger]
    (if passenger < @boarded { ticket.on <= @stop } else { ticket.on >= @stop })
      and @bus.carries(passenger) == (passenger < @boarded and @stop < ticket.off)
      and (@exits[passenger] is not none) == (ticket.off <= @stop)
  }

pub fn Ride.new(take route: Route) -> Ride {
  bus = Bus.new(route.seat_count)
  exits: List<Mood?> = List.filled(route.tickets.size, none)
  Ride { route, bus, exits }
}

pub fn Ride.phase(self) -> Phase {
  if @route.tickets.get(@boarded) is some(ticket) and ticket.on == @stop {
    return :seating(Rider { passenger: @boarded, mood: ticket.starts })
  }

  if @stop == @route.stops.size - 1 { return :finished }
  if @bus.next_step() is none { :settled } else { :reshuffling }
}

// Seats the next passenger in the line. Returns false if nobody is waiting, or the seat isn't free.
pub fn Ride.seat_next(edit self, seat: Size) -> Bool uses nothing {
  claim result == ((old self).phase() is :seating(_) and (old @bus).is_free(seat))
  claim if not result { self == old self }

  :seating(rider) = @phase() else return false
  if not @bus.is_free(seat) { return false }
  @bus.board(rider, seat)
  @boarded += 1
  true
}

// Takes one step of the reshuffle, which waits until everyone at the stop is seated.
pub fn Ride.advance(edit self) uses nothing {
  if @phase() is :reshuffling { _ = @bus.advance() }
}

pub fn Ride.settle(edit self) uses nothing {
  if @phase() is :reshuffling { @bus.settle() }
}

// Goes to the next stop, and lets off those whose stop it is.
pub fn Ride.drive_on(edit self) uses nothing {
  require @phase() is :settled

  // Those who step off do so in the mood that they were in, and the rest stay as they were.
  claim @stop == old @stop + 1 and @bus.seats.size == (old @bus).seats.size
  claim every seat in 0..@bus.seats.size {
    if (old @bus).seats[seat] is some(rider) {
      if @route.tickets[rider.passenger].off == @stop {
        @exits[rider.passenger] == rider.mood
      } else {
        @bus.seats[seat] == rider
      }
    }
  }

  // The mood in which someone stepped off earlier is never rewritten.
  claim @exits.size == (old @exits).size and every passenger in 0..@exits.size {
    if (old @exits)[passenger] is some(mood) { @exits[passenger] == mood }
  }

  @stop += 1
  @bus.start_stop()
  for passenger in 0..@route.tickets.size {
    if @route.tickets[passenger].off == @stop { @exits[passenger] = @bus.let_off(passenger) }
  }
}

// Whether this passenger has stepped off in a mood that isn't on their ticket.
pub fn Ride.has_let_down(self, passenger: Passenger) -> Bool {
  @exits[passenger] is some(mood) and mood != @route.tickets[passenger].ends
}

pub fn Ride.tickets_met(self) -> Size {
  var met = 0
  for passenger, ticket in @route.tickets {
    if @exits[passenger] == ticket.ends { met += 1 }
  }

  met
}

pub fn Ride.is_won(self) -> Bool {
  claim result
    == every passenger in 0..@exits.size { @exits[passenger] == @route.tickets[passenger].ends }

  @tickets_met() == @route.tickets.size
}
