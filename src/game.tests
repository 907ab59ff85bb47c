import ./routes { routes }

type Input = seat(SeatKey) | cursor(Bool) | step | back | skip | pause | undo | restart
type SeatKey = Int where 0 <= it < 9
type RouteIndex = Int where 0 <= it < 10

// Makes these choices on a new ride with no detours, and goes on to where `target` has got to.
fn straight_to(target: Ride, choices: [Size]) -> Ride {
  var ride = Ride.new(target.route)
  while ride.boarded < choices.size
      or ride.stop < target.stop
      or ride.bus.steps.size < target.bus.steps.size {
    match ride.phase() {
      :seating(rider) => expect ride.seat_next(choices[rider.passenger])
      :reshuffling => ride.advance()
      :settled => ride.drive_on()
      :finished => break
    }
  }

  ride
}

test "the same choices give the same ride, whatever was undone, paused or skipped" (
  route: RouteIndex,
  inputs: List<Input>,
) {
  var game = Game.new(routes[route]), choices = List<Size>(), restarted = List<Size>()
  for input in inputs {
    match input {
      :seat(seat) => match game.ride.phase() {
        :seating(_) => {
          if game.ride.bus.is_free(seat) {
            choices.push(seat)
            restarted.clear()
          }

          game.choose_seat(seat)
        }
        :reshuffling => game.skip_reshuffle()
        :settled => game.drive_on()
        :finished => {}
      }
      :cursor(is_back) => game.move_cursor(if is_back { 1 } else { -1 })
      :step => game.step()
      :back => game.step_back()
      :skip => game.skip_reshuffle()
      :pause => game.pause_or_play()
      :undo => {
        if restarted.is_empty() { _ = choices.pop() } else { choices = replace(edit restarted, []) }
        game.undo()
      }
      :restart => {
        if not choices.is_empty() { restarted = replace(edit choices, []) }
        game.restart()
      }
    }

    expect game.ride == straight_to(game.ride, choices)
    expect game.can_undo_restart() == not restarted.is_empty()
    if game.ride.phase() is :seating(_) { expect game.ride.bus.is_free(game.cursor) }
  }
}
