// The bell keeps one absent friend from stranding the rest. Any passenger can use it, since the
// absent one may be the host.
import server/backend { Now, Tx, User }
import ../share/passenger { Passenger, Turn }
import ../share/route { Stage }
import ./access
import ./driver
import ./ride { Ride, was_drawn_from_tie }
import ./ride_rules
import ./state { State }

export mutation ring(user: User, edit db: State, edit tx: Tx, code: Text) {
  // Nobody can hurry the others into a search on their own vote.
  claim if succeeds and (old db).rides.row(code) is some(was) and has_lone_voter(was) {
    db.rides.row(code)?.deadline is some(deadline)
      and (deadline == was.deadline or deadline >= (old tx).now + 5m)
  }

  var ride = access.ride(db, user, code)
  ride.ring_bell(ride.place_of(user.id), tx.now)
  db.rides.put(code, ride)
}

spec fn has_lone_voter(ride: Ride) -> Bool {
  ride.stage == :voting
    and ride.passengers.count(it => not it.is_regular and it.vote is not none) <= 1
    and ride.passengers.count(it => not it.is_regular) >= 2
}

// The page counts down from this, since a phone's own clock may be wrong.
export query seconds_left(user: User, db: State, now: Now, code: Text) -> Int {
  claim succeeds == ride_rules.is_aboard(db.rides.row(code), user.id)

  deadline = access.ride(db, user, code).deadline else return 0
  max(0, (deadline - now).ms().ceil_div(1000))
}

// Nothing happens at the deadline itself, so friends can choose to wait longer.
export mutation drive_on(user: User, edit db: State, edit tx: Tx, code: Text) {
  claim if succeeds and (old db).rides.row(code) is some(was) {
    db.rides.row(code) is some(now) and shows_silence(was, now)
  }

  spec was_in_step = (old db).is_in_step(code)
  claim if succeeds and was_in_step { db.is_in_step(code) }

  // A tie is settled by lot, wherever the fruit is.
  claim if succeeds
      and was_in_step
      and db.rides.row(code) is some(now)
      and now.stage is :over(searched) {
    was_drawn_from_tie(searched, now.passengers)
  }

  var ride = access.ride(db, user, code)
  ride.leave_stragglers(ride.place_of(user.id), tx.now)
  prove if was_in_step { driver.can_catch_up(ride, db.uncover_durian(code)) }
  driver.arrive(edit db, code, ride)
}

// The bus goes one stage on, and whoever was late is marked silent, whatever their role.
spec fn shows_silence(before: Ride, after: Ride) -> Bool {
  :at_stop(stop) = before.stage else return before.stage == :voting and after.stage is :over(_)
  next: Stage = if stop < 3 { :at_stop(stop + 1) } else { :voting }
  after == Ride { ..before, stage: next, deadline: none, passengers: after.passengers }
    and after.passengers.size == before.passengers.size
    and every i, was in before.passengers {
      now = after.passengers[i]
      (was.is_regular and was.is_awaited(next))
        or if was.turns.size > stop {
          now == was
        } else {
          now.turns == was.turns + [Turn { seat: was.seat, announced: none }]
            and now == Passenger { ..was, turns: now.turns }
        }
    }
}
