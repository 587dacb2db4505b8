// The stages that a ride goes through.
import ./bus { Seat }

pub const stop_count = 4

// Stops count from 0, though people are shown them from 1.
pub type Stop = Int where 0 <= it < stop_count, "There's no such stop."

pub type Stage = boarding | at_stop(Stop) | voting | over(searched: Seat)

// How many stops the bus has come to, including any that it's at.
pub fn Stage.stops_reached(self) -> Size {
  match self {
    :boarding => 0
    :at_stop(stop) => stop + 1
    :voting | :over(_) => stop_count
  }
}

// How far along the route the bus is. The legs are the four stops, and then the end of the line.
pub fn Stage.leg(self) -> Size {
  match self {
    :boarding => 0
    :at_stop(stop) => stop
    :voting | :over(_) => stop_count
  }
}
