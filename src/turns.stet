// What passengers do once the bus has left.
import server/backend { User }
import ../share/bus { Reading, Seat }
import ../share/passenger { Vote }
import ../share/route { Stop }
import ./access
import ./driver
import ./ride_rules
import ./state { State }

// Everyone makes this same call, and the others see only `announced` and `seat`. Only the smuggler
// passes a `slide`. `stop` is the one that their screen showed, so that a late turn can't land on
// the next.
export mutation take_turn(
  user: User,
  edit db: State,
  code: Text,
  stop: Stop,
  announced: Reading,
  seat: Seat,
  slide: Seat?,
) {
  spec was_in_step = (old db).is_in_step(code)
  claim if succeeds and was_in_step { db.is_in_step(code) }

  var ride = access.ride(db, user, code)
  ride.take_turn(ride.place_of(user.id), stop, announced, seat)
  access.slide_durian(edit db, user, code, slide)
  prove if was_in_step { ride_rules.is_in_step(ride, db.uncover_durian(code)) }
  ride.drive_on_if_ready()
  prove if was_in_step { ride_rules.is_in_step(ride, db.uncover_durian(code)) }
  driver.arrive(edit db, code, ride)
}

// The smuggler votes too. The last vote brings on the search.
export mutation vote(user: User, edit db: State, code: Text, seat: Seat, suspect_id: Text?) {
  var ride = access.ride(db, user, code)
  ride.cast_vote(ride.place_of(user.id), Vote { seat, suspect_id })
  driver.count_votes(edit db, code, ride)
}
