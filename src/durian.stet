// A ride's secret, and how much of it each passenger is shown.
import json { Json }
import ../share/bus { Reading, Seat, true_reading }
import ../share/passenger { Passenger }
import ./lots
import ./ride { Ride }

// The trail has the seat that the fruit is under at each stop.
pub data Durian { smuggler_id: Text, trail: List<Seat> }

// Whoever may see a durian may see all of it.
pub Durian is Json

// What one passenger knows in private. `readings` has what they really smelled at each stop.
pub data Secrets { readings: List<Reading> = [], durian: Durian? = none }

// The fruit may start beside the smuggler, or else the first sniff would usually name them.
pub fn Durian.deal(ride: Ride) -> Durian {
  smuggler = lots.draw(ride.passengers)
  hiding_place = lots.draw(smuggler.seat.neighbors() + [smuggler.seat])
  Durian { smuggler_id: smuggler.id, trail: [hiding_place] }
}

pub fn Durian.shown_to(self, passenger: Passenger, ride: Ride) -> Secrets {
  claim (result.durian is not none) == (passenger.id == @smuggler_id)

  Secrets {
    readings: List.filled_by(
      ride.stage.stops_reached(),
      stop => true_reading(passenger.seat, @trail[stop]),
    ),
    durian: if passenger.id == @smuggler_id { self } else { none },
  }
}
