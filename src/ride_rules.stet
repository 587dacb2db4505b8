// What `State.rules` asks of each change to a ride or its durian. These don't call the code that
// makes the changes, so that a mistake there isn't repeated here.
import ./durian { Durian }
import ./ride { Ride }

pub fn has_a_seat_each(ride: Ride) -> Bool {
  every i in 0..ride.passengers.size {
    every j in 0..i { ride.passengers[i].seat != ride.passengers[j].seat }
  }
}

// Until the bus leaves, someone who isn't its host can only get on or off it themselves.
pub fn leaves_seating_to_host(was: Ride, now: Ride?, user_id: Str) -> Bool {
  if was.stage != :boarding or was.host_id == user_id { return true }
  ride = now else return false
  ride.stage == :boarding
    and was.passengers.all(it => it.id == user_id or ride.passengers.has(it))
    and ride.passengers.all(it => it.id == user_id or was.passengers.has(it))
}

pub fn keeps_doors_shut(was: Ride, now: Ride?) -> Bool {
  if was.stage == :boarding { return true }
  ride = now else return false
  ride.stage != :boarding
    and ride.passengers.size == was.passengers.size
    and every i in 0..was.passengers.size { ride.passengers[i].id == was.passengers[i].id }
}

pub fn keeps_one_smuggler(was: Durian?, now: Durian?, ride: Ride?) -> Bool {
  durian = now else return false
  match was {
    some(earlier) => durian.smuggler_id == earlier.smuggler_id
    none => ride is some(bus) and bus.passengers.any(it => it.id == durian.smuggler_id)
  }
}
