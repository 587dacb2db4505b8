// The bell keeps one absent friend from stranding the rest. Any passenger can use it, since the
// absent one may be the host.
import server/backend { Now, Tx, User }
import ./access
import ./driver
import ./state { State }

export mutation ring(user: User, edit db: State, edit tx: Tx, code: Text) {
  var ride = access.ride(db, user, code)
  ride.ring_bell(ride.place_of(user.id), tx.now)
  db.rides.put(code, ride)
}

// The page counts down from this, since a phone's own clock may be wrong.
export query seconds_left(user: User, db: State, now: Now, code: Text) -> Int {
  deadline = access.ride(db, user, code).deadline else return 0
  max(0, (deadline - now).ms().ceil_div(1000))
}

// Nothing happens at the deadline itself, so friends can choose to wait longer.
export mutation drive_on(user: User, edit db: State, edit tx: Tx, code: Text) {
  spec was_in_step = (old db).is_in_step(code)
  claim if succeeds and was_in_step { db.is_in_step(code) }

  var ride = access.ride(db, user, code)
  ride.leave_stragglers(ride.place_of(user.id), tx.now)
  prove if was_in_step { driver.can_catch_up(ride, db.uncover_durian(code)) }
  driver.arrive(edit db, code, ride)
}
