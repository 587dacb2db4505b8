// Proofs that no export gives away the smuggler or the fruit. Nothing calls these, and `stet prove`
// checks them. A claim in main.stet keeps every export that isn't here from looking at a durian.
import server/backend { Now, User }
import ../share/bus { true_reading }
import ../share/passenger { Passenger }
import ./bell
import ./chat
import ./durian { Durian }
import ./ride { Ride }
import ./rides
import ./standings
import ./state { State }

type Outcome<T, E> = replied(T) | refused(E)

fn outcome<T, E>(call: fn() -> T fails E) -> Outcome<T, E> {
  :replied(call() catch failure { return :refused(failure) })
}

// Two durians that the ride with this code might have, with any smugglers and any trails.
pub data Pair { code: Text, one: Durian, other: Durian }

// They may once the search is over, or if they're the smuggler, or if the two would have smelled
// different to them on the way here.
fn may_tell_apart(me: Passenger, ride: Ride, one: Durian, other: Durian) -> Bool {
  if ride.stage is :over(_) or one.smuggler_id == me.id or other.smuggler_id == me.id {
    return true
  }

  has_sniffed_here = ride.stage is :at_stop(_) or (ride.stage == :voting and ride.has_last_whiff)
  sniff_count = ride.stage.leg() + if has_sniffed_here { 1 } else { 0 }
  any leg in 0..sniff_count {
    true_reading(me.seat_at(leg), one.trail[leg]) != true_reading(me.seat_at(leg), other.trail[leg])
  }
}

proof fn look_alike(me: Passenger, ride: Ride, one: Durian, other: Durian) {
  require not may_tell_apart(me, ride, one, other)
  claim if one.shown_to(me, ride) returns first and other.shown_to(me, ride) returns second {
    identical(first, second)
  }
}

fn Pair.is_hidden_from(self, user: User, db: State) -> Bool {
  ride = db.rides.get(@code) else return true
  place = ride.passengers.find_where(it => it.id == user.id) else return true
  if may_tell_apart(ride.passengers[place], ride, @one, @other) { return false }
  proof look_alike(ride.passengers[place], ride, @one, @other)
  true
}

// ## Queries
// Unless the user may tell the two apart, they're sent the same reply or refusal with either.

pub fn screen_hides(edit db: State, user: User, pair: Pair, code: Text) -> ProofOnly<Bool>
    fails nothing {
  claim result

  if not pair.is_hidden_from(user, db) { return proof_only(true) }
  db.hide_durian(pair.code, pair.one)
  first = outcome(() => rides.show(user, db, code))
  db.hide_durian(pair.code, pair.other)
  second = outcome(() => rides.show(user, db, code))
  proof_only(identical(first, second))
}

pub fn ride_list_hides(edit db: State, user: User, pair: Pair) -> ProofOnly<Bool> fails nothing {
  claim result

  if not pair.is_hidden_from(user, db) { return proof_only(true) }
  db.hide_durian(pair.code, pair.one)
  first = outcome(() => rides.mine(user, db))
  db.hide_durian(pair.code, pair.other)
  second = outcome(() => rides.mine(user, db))
  proof_only(identical(first, second))
}

pub fn standings_hide(edit db: State, user: User, pair: Pair) -> ProofOnly<Bool> fails nothing {
  claim result

  if not pair.is_hidden_from(user, db) { return proof_only(true) }
  db.hide_durian(pair.code, pair.one)
  first = outcome(() => standings.among_friends(user, db))
  db.hide_durian(pair.code, pair.other)
  second = outcome(() => standings.among_friends(user, db))
  proof_only(identical(first, second))
}

pub fn chat_hides(edit db: State, user: User, pair: Pair, code: Text) -> ProofOnly<Bool>
    fails nothing {
  claim result

  if not pair.is_hidden_from(user, db) { return proof_only(true) }
  db.hide_durian(pair.code, pair.one)
  first = outcome(() => chat.messages(user, db, code))
  db.hide_durian(pair.code, pair.other)
  second = outcome(() => chat.messages(user, db, code))
  proof_only(identical(first, second))
}

pub fn bell_hides(edit db: State, user: User, pair: Pair, now: Now, code: Text) -> ProofOnly<Bool>
    fails nothing {
  claim result

  if not pair.is_hidden_from(user, db) { return proof_only(true) }
  db.hide_durian(pair.code, pair.one)
  first = outcome(() => bell.seconds_left(user, db, now, code))
  db.hide_durian(pair.code, pair.other)
  second = outcome(() => bell.seconds_left(user, db, now, code))
  proof_only(identical(first, second))
}
