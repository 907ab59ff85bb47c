// The seats, and the reshuffle that follows boarding. Seat 0 is at the front.
import ./moods { Mood, rule_for }

// This many tickets fit across a screen of 80 columns.
pub const max_passengers = 8

// A passenger's place in the order of boarding.
pub type Passenger = Int where 0 <= it < max_passengers

pub data Rider { passenger: Passenger, mood: Mood }

// One step of a reshuffle. `rider` and `seat` are as they were before it.
pub data Step { rider: Rider, seat: Size, action: Action }

pub type Action = change(cause: Rider)

pub type Bus {
  pub readonly seats: List<Rider?>,
  // What has happened since the bus came to this stop.
  pub readonly steps: List<Step> = [],
}
  // Nobody is in two seats.
  claim every a in 0..@seats.size, b in 0..@seats.size {
    if @seats[a] is some(one) and @seats[b] is some(other) and a != b {
      one.passenger != other.passenger
    }
  }

pub fn Bus.new(seat_count: Size) -> Bus { Bus { seats: List.filled(seat_count, none) } }

// Returns none for an empty seat, and for one past either end of the bus.
pub fn Bus.rider_at(self, seat: Int) -> Rider? {
  if 0 <= seat < @seats.size { @seats[seat] } else { none }
}

pub fn Bus.is_free(self, seat: Int) -> Bool { 0 <= seat < @seats.size and @seats[seat] is none }

pub fn Bus.seat_of(self, passenger: Passenger) -> Size? {
  @seats.find_where(seat => seat is some(rider) and rider.passenger == passenger)
}

pub fn Bus.board(edit self, rider: Rider, seat: Size) {
  require @is_free(seat), @seat_of(rider.passenger) is none

  @seats[seat] = rider
}

pub fn Bus.has_changed(self, passenger: Passenger) -> Bool {
  @steps.any(step => step.rider.passenger == passenger and step.action is :change(_))
}

// The neighbor who would change the mood of whoever is in `seat`. The one ahead is named if both
// would.
fn Bus.cause_of_change(self, seat: Size) -> Rider? {
  rider = try @rider_at(seat)
  if @has_changed(rider.passenger) { return none }
  wanted = rule_for(rider.mood).beside
  if @rider_at(seat - 1) is some(ahead) and ahead.mood == wanted { return ahead }
  if @rider_at(seat + 1) is some(behind) and behind.mood == wanted { return behind }
  none
}

// Returns none once the bus has settled.
pub fn Bus.next_step(self) -> Step? uses nothing {
  for seat, occupant in @seats {
    if occupant is some(rider) and @cause_of_change(seat) is some(cause) {
      return Step { rider, seat, action: :change(cause) }
    }
  }

  none
}

// Takes the next step. Returns false if the bus had already settled.
pub fn Bus.advance(edit self) -> Bool {
  step = @next_step() else return false
  @seats[step.seat] = Rider { ..step.rider, mood: rule_for(step.rider.mood).becomes }
  @steps.push(step)
  true
}

pub fn Bus.settle(edit self) {
  while @advance() {}
}
