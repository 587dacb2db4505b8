// What passengers do once the bus has left.
import calls { CallError }
import error
import server/backend { User }
import ../share/bus { Reading, Seat }
import ../share/passenger { Passenger, Turn, Vote }
import ../share/route { Stage, Stop }
import ./access
import ./driver
import ./durian { only_smuggler_names_cover, only_smuggler_slides }
import ./ride { Ride, was_drawn_from_tie }
import ./ride_rules
import ./state { State }

// Everyone makes this same call, and the others see only `announced` and `seat`. Only the smuggler
// may pass a `slide` or a `cover`. `stop` is the one that their screen showed, so that a late turn
// can't land on the next.
export mutation take_turn(
  user: User,
  edit db: State,
  code: Text,
  stop: Stop,
  announced: Reading,
  seat: Seat,
  slide: Seat?,
  cover: Seat? = none,
) {
  spec stored = (old db).rides.row(code)
  spec own_place = stored?.passengers.find_where(it => it.id == user.id)
  spec hidden = (old db).uncover_durian(code)

  // A turn is accepted just when the rules allow it, whatever it announces.
  claim succeeds
    == (stored is some(was)
      and own_place is some(place)
      and hidden is some(fruit)
      and was.allows_turn(place, stop, seat)
      and fruit.allows_turn(user.id, slide, cover))

  // Nobody needs a peek, since a reading and a seat are enough, whatever their role.
  claim if slide is none and cover is none and stored is some(was) and own_place is some(place) {
    succeeds == was.allows_turn(place, stop, seat)
  }

  claim if succeeds and stored is some(was) and own_place is some(place) {
    db.rides.row(code) is some(now) and shows_turn(was, now, place, stop, announced, seat)
  }

  // Unless they're the smuggler, a refusal comes from the public ride, or says just that they
  // aren't.
  claim never fails error.Error
  claim if fails CallError(refusal) and access.ride(old db, user, code) fails reason {
    identical(refusal, reason)
  }

  claim if fails CallError(refusal) and stored is some(was) and own_place is some(place) {
    if was.check_turn(place, stop, seat) fails reason {
      identical(refusal, reason)
    } else {
      hidden?.smuggler_id == user.id
        or (slide is not none and identical(refusal, only_smuggler_slides()))
        or (slide is none and identical(refusal, only_smuggler_names_cover()))
    }
  }

  spec was_in_step = (old db).is_in_step(code)
  claim if succeeds and was_in_step { db.is_in_step(code) }

  var ride = access.ride(db, user, code)
  ride.take_turn(ride.place_of(user.id), stop, announced, seat)
  access.take_secret_turn(edit db, user, code, slide, cover)

  // The two stay in step, since the user has one more turn, and one more slide if they smuggle.
  prove if stored is some(was) {
    every i, it in was.passengers {
      ride.passengers[i].id == it.id
        and ride.passengers[i].turns.size == it.turns.size + if i == own_place { 1 } else { 0 }
    }
  }

  prove if hidden is some(was) and db.uncover_durian(code) is some(now) {
    now.smuggler_id == was.smuggler_id
      and now.trail.size == was.trail.size + if was.smuggler_id == user.id { 1 } else { 0 }
  }

  prove if was_in_step { ride_rules.is_in_step(ride, db.uncover_durian(code)) }
  ride.drive_on_if_ready()
  prove if was_in_step { ride_rules.is_in_step(ride, db.uncover_durian(code)) }
  driver.arrive(edit db, code, ride)
}

// A turn is shown as it was sent, and the last one moves the bus on. None of that turns on a role.
spec fn shows_turn(
  before: Ride,
  after: Ride,
  place: Size,
  stop: Stop,
  announced: Reading,
  seat: Seat,
) -> Bool {
  is_last = every i, it in before.passengers { i == place or it.turns.size > stop }
  next: Stage = if stop < 3 { :at_stop(stop + 1) } else { :voting }
  expected = if is_last { Ride { ..before, stage: next, deadline: none } } else { before }
  after == Ride { ..expected, passengers: after.passengers }
    and after.passengers.size == before.passengers.size
    and every i, was in before.passengers {
      now = after.passengers[i]
      (was.is_regular and was.is_awaited(after.stage))
        or if i == place {
          now.turns == was.turns + [Turn { seat: was.seat, announced }]
            and now == Passenger { ..was, seat, turns: now.turns }
        } else {
          now == was
        }
    }
}

// This can't look at the durian, so it's the same for every role.
export mutation tell_last_whiff(user: User, edit db: State, code: Text, announced: Reading) {
  spec stored = (old db).rides.row(code)
  spec own_place = stored?.passengers.find_where(it => it.id == user.id)

  // Nobody is refused for what they tell.
  claim succeeds
    == (stored is some(was) and own_place is some(place) and allows_telling(was, place))

  claim if succeeds and stored is some(was) and own_place is some(place) {
    db.rides.row(code) is some(now) and shows_telling(was, now, place, announced)
  }

  var ride = access.ride(db, user, code)
  ride.tell_last_whiff(ride.place_of(user.id), announced)
  db.rides.put(code, ride)
}

spec fn allows_telling(ride: Ride, place: Size) -> Bool {
  me = ride.passengers.get(place) else return false
  ride.has_last_whiff and ride.stage == :voting and me.vote is none and me.last_whiff is none
}

// It's saved as it was sent, and nothing else changes, such as the bell or who is awaited.
spec fn shows_telling(before: Ride, after: Ride, place: Size, announced: Reading) -> Bool {
  after == Ride { ..before, passengers: after.passengers }
    and after.passengers.size == before.passengers.size
    and every i, was in before.passengers {
      after.passengers[i]
        == if i == place { Passenger { ..was, last_whiff: announced } } else { was }
    }
}

// The smuggler votes too. The last vote brings on the search.
export mutation vote(user: User, edit db: State, code: Text, seat: Seat, suspect_id: Text?) {
  spec stored = (old db).rides.row(code)
  spec own_place = stored?.passengers.find_where(it => it.id == user.id)

  // Nobody is refused for the seat that they choose.
  claim succeeds
    == (stored is some(was) and own_place is some(place) and allows_vote(was, place, suspect_id))

  claim if succeeds and own_place is some(place) {
    db.rides.row(code) is some(now)
      and now.passengers.get(place)?.vote == Vote { seat, suspect_id }
      and (now.stage is :over(_)) == now.passengers.all(it => it.vote is not none)
  }

  // A tie is settled by lot, wherever the fruit is.
  claim if succeeds and db.rides.row(code) is some(now) and now.stage is :over(searched) {
    was_drawn_from_tie(searched, now.passengers)
  }

  var ride = access.ride(db, user, code)
  ride.cast_vote(ride.place_of(user.id), Vote { seat, suspect_id })
  driver.count_votes(edit db, code, ride)
}

spec fn allows_vote(ride: Ride, place: Size, suspect_id: Text?) -> Bool {
  me = ride.passengers.get(place) else return false
  if ride.stage != :voting or me.vote is not none { return false }
  id = suspect_id else return true
  id != me.id and ride.passengers.any(it => it.id == id)
}
