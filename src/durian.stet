// A ride's secret, and how much of it each passenger is shown.
import calls
import json { Json }
import ../share/bus { Reading, Seat, steps, true_reading }
import ../share/passenger { Passenger }
import ./lots
import ./ride { Ride }

// The seat where the smuggler and the accomplice can both pretend that the fruit is, at one leg.
pub data Cover { leg: Int, seat: Seat }

// The trail has the seat that the fruit is under at each stop, and then the one where it ends up. A
// slide only adds to it, so nobody's reading changes when the smuggler takes their turn.
pub data Durian {
  smuggler_id: Text,
  trail: List<Seat>,
  accomplice_id: Text? = none,
  covers: List<Cover> = [],
} where trail.size > 0

// Whoever may see a durian may see all of it.
pub Durian is Json

// What the smuggler and the accomplice both know. `cover` is the one for where the bus is now.
pub data Plot { smuggler_id: Text, accomplice_id: Text, cover: Seat? }

// What one passenger knows in private. `readings` has what they really smelled at each stop.
pub data Secrets { readings: List<Reading> = [], durian: Durian? = none, plot: Plot? = none }

// The fruit may start beside the smuggler, or else the first sniff would usually name them.
pub fn Durian.deal(ride: Ride) -> Durian {
  claim ride.carries(result.smuggler_id)
  claim (result.accomplice_id is not none) == ride.has_accomplice
  claim if ride.has_accomplice { was_accomplice_drawn(result, ride.passengers) }
  claim if result.accomplice_id is some(id) { id != result.smuggler_id and ride.carries(id) }
  claim result.trail.size == 1 and result.covers.is_empty()

  smuggler = lots.draw(ride.passengers)
  hiding_place = lots.draw(smuggler.seat.neighbors() + [smuggler.seat])
  other_ids = ride.passengers.map(it => it.id).filter(id => id != smuggler.id)
  Durian {
    smuggler_id: smuggler.id,
    trail: [hiding_place],
    accomplice_id: if ride.has_accomplice { lots.draw(other_ids) } else { none },
  }
}

// Just one id was drawn, from a list of everyone's but the smuggler's, and it's the accomplice's.
pub spec fn was_accomplice_drawn(dealt: Durian, passengers: [Passenger]) -> Bool {
  lots.draw<Text>.calls.size == 1 and any lots.draw<Text>(choices) returned drawn {
    dealt.accomplice_id == drawn
      and choices == passengers.map(it => it.id).filter(id => id != dealt.smuggler_id)
  }
}

pub fn Durian.seat(self) -> Seat { @trail[@trail.size - 1] }

pub fn Durian.cover_at(self, leg: Int) -> Seat? { @covers.first_where(it => it.leg == leg)?.seat }

// The secret part of a turn. If the smuggler hasn't chosen a slide, the fruit rolls, since a
// refusal would show on a face-down screen.
pub fn Durian.take_turn(edit self, passenger_id: Str, slide: Seat? = none, cover: Seat? = none) {
  claim succeeds == (old self).allows_turn(passenger_id, slide, cover)
  claim @smuggler_id == old @smuggler_id and @accomplice_id == old @accomplice_id
  claim if succeeds and slide is some(seat) {
    @trail == old @trail + [seat]
  } else if succeeds and passenger_id == @smuggler_id {
    @trail == old @trail + [@seat()] and steps((old self).seat(), @seat()) == 1
  } else {
    @trail == old @trail
  }

  claim if succeeds and passenger_id == @smuggler_id and slide is none {
    was_roll_drawn((old self).seat(), @seat())
  }

  claim if succeeds and cover is some(seat) {
    @covers == old @covers + [Cover { leg: old @trail.size, seat }]
  } else {
    @covers == old @covers
  }

  @check_turn(passenger_id, slide, cover)
  if passenger_id != @smuggler_id { return }
  if cover is some(seat) { @covers.push(Cover { leg: @trail.size, seat }) }
  if slide is some(seat) { @trail.push(seat) } else { @roll() }
}

// A refusal tells a passenger nothing but their own role.
fn Durian.check_turn(self, passenger_id: Str, slide: Seat?, cover: Seat?) {
  if slide is some(seat) {
    if passenger_id != @smuggler_id { fail only_smuggler_slides() }
    if steps(@seat(), seat) != 1 {
      fail calls.invalid("The durian has to slide exactly one seat.")
    }
  }

  if cover is not none {
    if passenger_id != @smuggler_id { fail only_smuggler_names_cover() }
    if @accomplice_id is none {
      fail calls.invalid("There's no cover without an accomplice.")
    }
  }
}

pub fn only_smuggler_slides() -> calls.CallError {
  calls.forbidden("Only the smuggler can slide the durian.")
}

pub fn only_smuggler_names_cover() -> calls.CallError {
  calls.forbidden("Only the smuggler can name a cover.")
}

pub spec fn Durian.allows_turn(self, passenger_id: Str, slide: Seat?, cover: Seat?) -> Bool {
  if passenger_id != @smuggler_id { return slide is none and cover is none }
  if slide is some(seat) and steps(@trail[@trail.size - 1], seat) != 1 { return false }
  cover is none or @accomplice_id is not none
}

// The fruit moves one seat by lot.
pub fn Durian.roll(edit self) {
  claim @smuggler_id == old @smuggler_id and @accomplice_id == old @accomplice_id
  claim @covers == old @covers
  claim @trail == old @trail + [@seat()] and steps((old self).seat(), @seat()) == 1
  claim was_roll_drawn((old self).seat(), @seat())

  @trail.push(lots.draw(@seat().neighbors()))
}

// Just one seat was drawn, from those beside the one that the fruit left, and it went there.
spec fn was_roll_drawn(from: Seat, to: Seat) -> Bool {
  lots.draw<Seat>.calls.size == 1
    and any lots.draw<Seat>(choices) returned drawn { drawn == to and choices == from.neighbors() }
}

pub fn Durian.shown_to(self, passenger: Passenger, ride: Ride) -> Secrets {
  claim (result.durian is not none) == (passenger.id == @smuggler_id or ride.stage is :over(_))

  // The two are shown each other and this leg's cover, and nobody else is.
  claim if @accomplice_id is some(partner)
      and (passenger.id == partner or passenger.id == @smuggler_id) {
    cover = @covers.first_where(it => it.leg == ride.stage.leg())?.seat
    result.plot == Plot { smuggler_id: @smuggler_id, accomplice_id: partner, cover }
  } else {
    result.plot is none
  }

  // A reading comes from the seat in that stop's turn, or until they've had it, from their own.
  claim every leg, reading in result.readings {
    sat_in = if leg < passenger.turns.size { passenger.turns[leg].seat } else { passenger.seat }
    reading == true_reading(sat_in, @trail[leg])
  }

  // There's one for each stop so far, and a fifth only by the house rule.
  claim result.readings.size == match ride.stage {
    :boarding => 0
    :at_stop(stop) => stop + 1
    :voting | :over(_) => if ride.has_last_whiff { 5 } else { 4 }
  }

  has_extra = ride.has_last_whiff and ride.stage is :voting | :over(_)
  reading_count = ride.stage.stops_reached() + if has_extra { 1 } else { 0 }
  Secrets {
    readings: List.filled_by(
      reading_count,
      leg => true_reading(passenger.seat_at(leg), @trail[leg]),
    ),
    durian: if passenger.id == @smuggler_id or ride.stage is :over(_) { self } else { none },
    plot: if @is_plotter(passenger.id) { @plot_at(ride.stage.leg()) } else { none },
  }
}

fn Durian.is_plotter(self, passenger_id: Str) -> Bool {
  passenger_id == @smuggler_id or @accomplice_id == passenger_id
}

pub fn Durian.plot_at(self, leg: Int) -> Plot? {
  Plot { smuggler_id: @smuggler_id, accomplice_id: try @accomplice_id, cover: @cover_at(leg) }
}

// The smuggler and the accomplice win if the seat is bare, and everyone else wins if it isn't.
pub fn Durian.is_win_for(self, passenger_id: Str, searched: Seat) -> Bool {
  claim if passenger_id == @smuggler_id { result == (@trail.last() != searched) }
  claim if @accomplice_id == passenger_id { result == (@trail.last() != searched) }
  claim if passenger_id != @smuggler_id and @accomplice_id != passenger_id {
    result == (@trail.last() == searched)
  }

  @is_plotter(passenger_id) == (@seat() != searched)
}
