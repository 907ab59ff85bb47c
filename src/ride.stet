// One ride along a route. At each stop passengers step off, the player seats those who are
// waiting, and the bus reshuffles.
part ride_rules

import ./bus { Bus, Passenger, Rider, steps_never_fork }
import ./moods { Mood }
import ./route { Route }

pub type Phase = seating(Rider) | reshuffling | settled | finished

pub type Ride {
  pub readonly route: Route,
  pub readonly bus: Bus,
  pub readonly stop: Size = 0,
  // How many passengers have boarded so far, which is also the number of the next one.
  pub readonly boarded: Size = 0,
  // For each ticket, the mood in which its passenger stepped off, if they have.
  pub readonly exits: List<Mood?>,
}
  claim @stop < @route.stops.size and @exits.size == @route.tickets.size
  claim @boarded <= @route.tickets.size and @bus.seats.size == @route.seat_count
  claim every seat in 0..@bus.seats.size {
    if @bus.seats[seat] is some(rider) { rider.passenger < @boarded }
  }

  // Everyone boards at their first stop, is on the bus until their last, and steps off there.
  claim every passenger in 0..@route.tickets.size {
    ticket = @route.tickets[passenger]
    (if passenger < @boarded { ticket.on <= @stop } else { ticket.on >= @stop })
      and @bus.carries(passenger) == (passenger < @boarded and @stop < ticket.off)
      and (@exits[passenger] is not none) == (ticket.off <= @stop)
  }

  // The reshuffle waits until everyone at the stop is seated.
  claim if @route.tickets.get(@boarded) is some(ticket) and ticket.on == @stop {
    @bus.steps.is_empty()
  }

  // The bus's own claim stops a second move only among the steps that it remembers. So no step is
  // forgotten until the bus drives on.
  claim every method {
    @route == old @route
      and (@stop == old @stop + 1
        or (@stop == old @stop and (old @bus).steps.is_prefix_of(@bus.steps)))
  }

pub fn Ride.new(take route: Route) -> Ride {
  claim result.route == route and result.is_at_start()

  bus = Bus.new(route.seat_count)
  exits: List<Mood?> = List.filled(route.tickets.size, none)
  Ride { route, bus, exits }
}

pub fn Ride.phase(self) -> Phase {
  claim match result {
    :seating(rider) => @is_anyone_waiting()
      and rider.passenger == @boarded
      and rider.mood == @route.tickets[@boarded].starts
    :reshuffling => @is_step_due()
    :settled => not @is_anyone_waiting() and not @is_at_last_stop() and @bus.is_settled()
    :finished => @is_at_last_stop() and @exits.all(exit => exit is not none)
  }

  if @route.tickets.get(@boarded) is some(ticket) and ticket.on == @stop {
    return :seating(Rider { passenger: @boarded, mood: ticket.starts })
  }

  if @stop == @route.stops.size - 1 { return :finished }
  if @bus.next_step() is none { :settled } else { :reshuffling }
}

// Seats the next passenger in the line. Returns false if nobody is waiting, or the seat isn't free.
pub fn Ride.seat_next(edit self, seat: Size) -> Bool uses nothing {
  claim result == ((old self).phase() is :seating(_) and (old @bus).is_free(seat))
  claim if result { @is_seating_after(old self, seat) } else { self == old self }

  :seating(rider) = @phase() else return false
  if not @bus.is_free(seat) { return false }
  @bus.board(rider, seat)
  @boarded += 1
  true
}

// Takes one step of the reshuffle, which waits until everyone at the stop is seated.
pub fn Ride.advance(edit self) uses nothing {
  claim if (old self).is_step_due() { @is_step_after(old self) } else { self == old self }

  if @phase() is :reshuffling { _ = @bus.advance() }
}

pub fn Ride.settle(edit self) uses nothing {
  claim terminates
  claim if (old self).is_step_due() { @is_reshuffle_after(old self) } else { self == old self }

  if @phase() is :reshuffling { @bus.settle() }
}

// Goes to the next stop, and lets off those whose stop it is.
pub fn Ride.drive_on(edit self) uses nothing {
  require @phase() is :settled

  claim @is_drive_after(old self)

  // The mood in which someone stepped off earlier is never rewritten.
  claim @exits.size == (old @exits).size and every passenger in 0..@exits.size {
    if (old @exits)[passenger] is some(mood) { @exits[passenger] == mood }
  }

  @stop += 1
  @bus.start_stop()
  for passenger in 0..@route.tickets.size {
    invariant every seat in 0..@bus.seats.size {
      if (old @bus).seats[seat] is some(rider)
          and rider.passenger < passenger
          and @route.tickets[rider.passenger].off == @stop {
        @bus.seats[seat] is none and @exits[rider.passenger] == rider.mood
      } else {
        @bus.seats[seat] == (old @bus).seats[seat]
      }
    }

    if @route.tickets[passenger].off == @stop { @exits[passenger] = @bus.let_off(passenger) }
  }
}

// Whether this passenger has stepped off in a mood that isn't on their ticket.
pub fn Ride.has_let_down(self, passenger: Passenger) -> Bool {
  @exits[passenger] is some(mood) and mood != @route.tickets[passenger].ends
}

pub fn Ride.tickets_met(self) -> Size {
  claim result == range_list(0, @exits.size)
    .count(passenger => { @exits[passenger] == @route.tickets[passenger].ends })

  var met = 0
  for passenger, ticket in @route.tickets {
    if @exits[passenger] == ticket.ends { met += 1 }
  }

  met
}

pub fn Ride.is_won(self) -> Bool {
  claim result == @meets_every_ticket()

  @tickets_met() == @route.tickets.size
}
