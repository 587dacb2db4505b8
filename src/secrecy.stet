// A proof that a ride's screen gives nothing away. Nothing calls this, and `stet prove` checks it.
import server/backend { User }
import ../share/bus { true_reading }
import ../share/passenger { Passenger }
import ./durian { Durian }
import ./ride { Ride }
import ./rides
import ./state { State }

type Outcome<T, E> = replied(T) | refused(E)

fn outcome<T, E>(call: fn() -> T fails E) -> Outcome<T, E> {
  :replied(call() catch failure { return :refused(failure) })
}

// Take any two durians, with any smugglers and trails, that this user has no right to tell apart.
// Whichever is on the bus, they're sent the same reply, or the same refusal.
pub fn hidden_durian_changes_no_reply(
  edit db: State,
  user: User,
  code: Text,
  asked_code: Text,
  one: Durian,
  other: Durian,
) -> ProofOnly<Bool> fails nothing {
  claim result

  ride = db.rides.get(code) else return proof_only(true)
  if ride.passengers.find_where(it => it.id == user.id) is some(place) {
    if may_tell_apart(ride.passengers[place], ride, one, other) { return proof_only(true) }
    proof look_alike(ride.passengers[place], ride, one, other)
  }

  db.hide_durian(code, one)
  first = outcome(() => rides.show(user, db, asked_code))
  db.hide_durian(code, other)
  second = outcome(() => rides.show(user, db, asked_code))
  proof_only(identical(first, second))
}

// They may once the search is over, or if they're the smuggler, or if the two would have smelled
// different to them on the way here.
fn may_tell_apart(me: Passenger, ride: Ride, one: Durian, other: Durian) -> Bool {
  if ride.stage is :over(_) or one.smuggler_id == me.id or other.smuggler_id == me.id {
    return true
  }

  has_sniffed_here = ride.stage is :at_stop(_) or (ride.stage == :voting and ride.has_last_whiff)
  sniff_count = ride.stage.leg() + if has_sniffed_here { 1 } else { 0 }
  any leg in 0..sniff_count {
    true_reading(me.seat_at(leg), one.trail[leg]) != true_reading(me.seat_at(leg), other.trail[leg])
  }
}

proof fn look_alike(me: Passenger, ride: Ride, one: Durian, other: Durian) {
  require not may_tell_apart(me, ride, one, other)
  claim if one.shown_to(me, ride) returns first and other.shown_to(me, ride) returns second {
    identical(first, second)
  }
}
