// The ways in which a ride goes forward, stated for the claims about rides and games. Each
// says all that changes, and that nothing else does. None of this is built.
part of ride

pub spec fn Ride.is_anyone_waiting(self) -> Bool {
  any passenger in @boarded..@route.tickets.size { @route.tickets[passenger].on == @stop }
}

pub spec fn Ride.is_at_start(self) -> Bool {
  @stop == 0 and @boarded == 0 and @bus.steps.is_empty()
}

pub spec fn Ride.is_at_last_stop(self) -> Bool { @stop == @route.stops.size - 1 }

pub spec fn Ride.is_step_due(self) -> Bool {
  not @is_anyone_waiting() and not @is_at_last_stop() and not @bus.is_settled()
}

// Whether everyone has stepped off in the mood on their ticket.
pub spec fn Ride.meets_every_ticket(self) -> Bool {
  every passenger in 0..@exits.size { @exits[passenger] == @route.tickets[passenger].ends }
}

// Whether this is `before`, with the next in line in this seat, in the mood on their ticket.
pub spec fn Ride.is_seating_after(self, before: Ride, seat: Int) -> Bool {
  before.is_anyone_waiting()
    and before.bus.is_free(seat)
    and @route == before.route
    and @stop == before.stop
    and @exits == before.exits
    and @boarded == before.boarded + 1
    and @bus.steps == before.bus.steps
    and @bus.seats[seat] is some(rider)
    and rider.passenger == before.boarded
    and rider.mood == @route.tickets[before.boarded].starts
    and every other in 0..@bus.seats.size {
      other == seat or @bus.seats[other] == before.bus.seats[other]
    }
}

// Whether this is `before`, one step further into its reshuffle.
pub spec fn Ride.is_step_after(self, before: Ride) -> Bool {
  before.is_step_due() and @differs_only_in_bus(before) and @bus.is_step_after(before.bus)
}

// Whether this is `before`, at the end of its reshuffle.
pub spec fn Ride.is_reshuffle_after(self, before: Ride) -> Bool {
  before.is_step_due()
    and @differs_only_in_bus(before)
    and @bus.is_steps_after(before.bus)
    and @bus.is_settled()
}

pub spec fn Ride.differs_only_in_bus(self, other: Ride) -> Bool {
  @route == other.route
    and @stop == other.stop
    and @boarded == other.boarded
    and @exits == other.exits
}

// Whether this is `before` at the next stop, where everyone may change and move again. Those whose
// stop it is have stepped off in the mood that they were in.
pub spec fn Ride.is_drive_after(self, before: Ride) -> Bool {
  not before.is_anyone_waiting()
    and before.bus.is_settled()
    and @route == before.route
    and @stop == before.stop + 1
    and @boarded == before.boarded
    and @bus.steps.is_empty()
    and (every seat in 0..@bus.seats.size {
      if before.bus.seats[seat] is some(rider) and @route.tickets[rider.passenger].off == @stop {
        @bus.seats[seat] is none and @exits[rider.passenger] == rider.mood
      } else {
        @bus.seats[seat] == before.bus.seats[seat]
      }
    })
    and every passenger in 0..@exits.size {
      @route.tickets[passenger].off == @stop or @exits[passenger] == before.exits[passenger]
    }
}

// Whether one seating, one step or one drive leads here from `before`.
pub spec fn Ride.comes_after(self, before: Ride) -> Bool {
  @is_step_after(before)
    or @is_drive_after(before)
    or any seat in 0..@bus.seats.size { @is_seating_after(before, seat) }
}

// The same choices always produce the same ride: the seat is all that the rules leave open.
pub proof fn only_the_seat_is_chosen(before: Ride, one: Ride, other: Ride) {
  claim every seat: Size {
    if one.is_seating_after(before, seat) and other.is_seating_after(before, seat) { one == other }
  }

  claim if one.is_step_after(before) and other.is_step_after(before) { one == other }

  claim if one.is_reshuffle_after(before) and other.is_reshuffle_after(before) { one == other } by {
    if one.bus.steps.size <= other.bus.steps.size {
      steps_never_fork(before.bus, one.bus, other.bus)
    } else {
      steps_never_fork(before.bus, other.bus, one.bus)
    }
  }

  claim if one.is_drive_after(before) and other.is_drive_after(before) { one == other }
}
