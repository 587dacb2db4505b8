// What the app does for the regulars, and for players who aren't there. These functions can look at
// the durian, so they save the ride themselves, and return nothing.
import ../share/passenger { Passenger }
import ../share/route { Stop }
import ./durian { Durian }
import ./lots
import ./regulars
import ./ride { Ride }
import ./ride_rules
import ./state { State }

// Call this whenever the bus may have come to a new stop.
pub fn arrive(edit db: State, code: Str, take ride: Ride) {
  var durian = db.uncover_durian(code) else panic("a bus that has left has a durian")

  // If the smuggler missed their turn, the fruit rolls by itself. Were it to stay put, the next
  // readings would show that a silent passenger has it.
  if durian.trail.size <= ride.stage.leg() {
    durian.slide(copy durian.smuggler_id, lots.draw(durian.seat().neighbors()))
  }

  if ride.stage is :at_stop(stop) { play_regulars(edit ride, edit durian, stop) }
  db.hide_durian(code, durian)
  db.rides.put(code, ride)
}

fn play_regulars(edit ride: Ride, edit durian: Durian, stop: Stop) {
  on_arrival = copy ride.passengers
  for place, regular in on_arrival {
    invariant ride.passengers.size == on_arrival.size
    invariant every i, was in on_arrival {
      now = ride.passengers[i]
      identical(now, was) or (i < place and was.is_regular and has_played_at(stop, was, now))
    }

    invariant ride_rules.slides_one_seat(old durian, durian)

    if not regular.is_regular or not regular.is_awaited(ride.stage) { continue }
    secrets = durian.shown_to(regular, ride)
    announced = regulars.choose_reading(regular, secrets, stop)
    ride.take_turn(place, stop, announced, regulars.choose_seat(regular, ride, stop))
    durian.slide(regular.id, regulars.choose_slide(secrets))
  }
}

spec fn has_played_at(stop: Stop, was: Passenger, now: Passenger) -> Bool {
  was.turns.size == stop
    and now.turns.size == stop + 1
    and now.turns[..stop] == was.turns
    and now.turns[stop].seat == was.seat
    and Passenger { ..now, seat: was.seat, turns: was.turns } == was
}

// Call this after a person's vote. The regulars wait for the first of those, so that people lead.
pub fn count_votes(edit db: State, code: Str, take ride: Ride) {
  durian = db.uncover_durian(code) else panic("a bus that has left has a durian")
  for place, regular in copy ride.passengers {
    if not regular.is_regular or not regular.is_awaited(ride.stage) { continue }
    ride.cast_vote(place, regulars.choose_vote(regular, durian.shown_to(regular, ride), ride))
  }

  ride.drive_on_if_ready()
  db.rides.put(code, ride)
}
