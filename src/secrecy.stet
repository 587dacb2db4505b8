// Proofs that no export gives away the smuggler, the accomplice or the fruit. Nothing calls these,
// and `stet prove` checks them. A claim in main.stet keeps every export that isn't here from
// looking at a durian.
import server/backend { Now, Tx, User }
import ../share/bus { Reading, Seat, true_reading }
import ../share/passenger { Passenger, Vote }
import ../share/route { Stop }
import ./bell
import ./boarding
import ./chat
import ./durian { Durian }
import ./ride { Ride }
import ./rides
import ./standings
import ./state { State }
import ./turns

type Outcome<T, E> = replied(T) | refused(E)

fn outcome<T, E>(call: fn() -> T fails E) -> Outcome<T, E> {
  :replied(call() catch failure { return :refused(failure) })
}

// Two durians that the ride with this code might have, with any smugglers, accomplices, trails and
// covers.
pub data Pair { code: Text, one: Durian, other: Durian }

// A passenger may tell two durians apart once the search is over, or if they're the smuggler, or if
// the two would have smelled different to them on the way here. An accomplice may also tell who is
// in the plot, and the cover for where the bus is now.
fn may_tell_apart(me: Passenger, ride: Ride, one: Durian, other: Durian) -> Bool {
  if ride.stage is :over(_) or one.smuggler_id == me.id or other.smuggler_id == me.id {
    return true
  }

  if one.accomplice_id == me.id or other.accomplice_id == me.id {
    if one.accomplice_id != other.accomplice_id or one.smuggler_id != other.smuggler_id {
      return true
    }

    if one.cover_at(ride.stage.leg()) != other.cover_at(ride.stage.leg()) { return true }
  }

  has_sniffed_here = ride.stage is :at_stop(_) or (ride.stage == :voting and ride.has_last_whiff)
  sniff_count = ride.stage.leg() + if has_sniffed_here { 1 } else { 0 }
  any leg in 0..sniff_count {
    true_reading(me.seat_at(leg), one.trail[leg]) != true_reading(me.seat_at(leg), other.trail[leg])
  }
}

proof fn look_alike(me: Passenger, ride: Ride, one: Durian, other: Durian) {
  require not may_tell_apart(me, ride, one, other)
  claim if one.shown_to(me, ride) returns first and other.shown_to(me, ride) returns second {
    identical(first, second)
  }
}

fn Pair.is_hidden_from(self, user: User, db: State) -> Bool {
  ride = db.rides.get(@code) else return true
  place = ride.passengers.find_where(it => it.id == user.id) else return true
  if may_tell_apart(ride.passengers[place], ride, @one, @other) { return false }
  proof look_alike(ride.passengers[place], ride, @one, @other)
  true
}

// ## Queries
// Unless the user may tell the two apart, they're sent the same reply or refusal with either.

pub fn screen_hides(edit db: State, user: User, pair: Pair, code: Text) -> ProofOnly<Bool>
    fails nothing {
  claim result

  if not pair.is_hidden_from(user, db) { return proof_only(true) }
  db.hide_durian(pair.code, pair.one)
  first = outcome(() => rides.show(user, db, code))
  db.hide_durian(pair.code, pair.other)
  second = outcome(() => rides.show(user, db, code))
  proof_only(identical(first, second))
}

pub fn ride_list_hides(edit db: State, user: User, pair: Pair) -> ProofOnly<Bool> fails nothing {
  claim result

  if not pair.is_hidden_from(user, db) { return proof_only(true) }
  db.hide_durian(pair.code, pair.one)
  first = outcome(() => rides.mine(user, db))
  db.hide_durian(pair.code, pair.other)
  second = outcome(() => rides.mine(user, db))
  proof_only(identical(first, second))
}

pub fn standings_hide(edit db: State, user: User, pair: Pair) -> ProofOnly<Bool> fails nothing {
  claim result

  if not pair.is_hidden_from(user, db) { return proof_only(true) }
  db.hide_durian(pair.code, pair.one)
  first = outcome(() => standings.among_friends(user, db))
  db.hide_durian(pair.code, pair.other)
  second = outcome(() => standings.among_friends(user, db))
  proof_only(identical(first, second))
}

pub fn chat_hides(edit db: State, user: User, pair: Pair, code: Text) -> ProofOnly<Bool>
    fails nothing {
  claim result

  if not pair.is_hidden_from(user, db) { return proof_only(true) }
  db.hide_durian(pair.code, pair.one)
  first = outcome(() => chat.messages(user, db, code))
  db.hide_durian(pair.code, pair.other)
  second = outcome(() => chat.messages(user, db, code))
  proof_only(identical(first, second))
}

pub fn bell_hides(edit db: State, user: User, pair: Pair, now: Now, code: Text) -> ProofOnly<Bool>
    fails nothing {
  claim result

  if not pair.is_hidden_from(user, db) { return proof_only(true) }
  db.hide_durian(pair.code, pair.one)
  first = outcome(() => bell.seconds_left(user, db, now, code))
  db.hide_durian(pair.code, pair.other)
  second = outcome(() => bell.seconds_left(user, db, now, code))
  proof_only(identical(first, second))
}

// ## Mutations
// With either durian, a call gets the same refusal, or else leaves the same public rows.

// The user may be the smuggler with one durian, both or neither, and may slide them different ways
// and name different covers. Only the smuggler's turn has those, so this compares the turns that
// are accepted.
pub fn smugglers_turn_hides(
  edit db: State,
  user: User,
  pair: Pair,
  code: Text,
  stop: Stop,
  announced: Reading,
  seat: Seat,
  slides: (Seat?, Seat?),
  covers: (Seat?, Seat?),
) -> ProofOnly<Bool> fails nothing {
  claim result

  db.hide_durian(pair.code, pair.one)
  first =
    tried(db, it => turns.take_turn(user, edit it, code, stop, announced, seat, slides.0, covers.0))
  db.hide_durian(pair.code, pair.other)
  second =
    tried(db, it => turns.take_turn(user, edit it, code, stop, announced, seat, slides.1, covers.1))
  if first is :refused(_) or second is :refused(_) { return proof_only(true) }
  proof_only(end_alike(db, code, first, second))
}

// Someone who hasn't got the fruit can't probe for it, even by trying to slide it or name a cover.
// And a turn with neither is refused in the same way for the smuggler, so a neighbor learns
// nothing.
pub fn turns_refusal_hides(
  edit db: State,
  user: User,
  pair: Pair,
  code: Text,
  stop: Stop,
  announced: Reading,
  seat: Seat,
  slide: Seat?,
  cover: Seat?,
) -> ProofOnly<Bool> fails nothing {
  claim result

  may_have_it = user.id == pair.one.smuggler_id or user.id == pair.other.smuggler_id
  if may_have_it and (slide is not none or cover is not none) { return proof_only(true) }

  db.hide_durian(pair.code, pair.one)
  first = tried(db, it => turns.take_turn(user, edit it, code, stop, announced, seat, slide, cover))
  db.hide_durian(pair.code, pair.other)
  second =
    tried(db, it => turns.take_turn(user, edit it, code, stop, announced, seat, slide, cover))
  if first is :replied(_) and second is :replied(_) { return proof_only(true) }
  prove if code == pair.code { identical(first, second) }
  prove if code != pair.code { identical(first, second) }
  proof_only(identical(first, second))
}

pub fn vote_hides(edit db: State, user: User, pair: Pair, code: Text, vote: Vote) -> ProofOnly<Bool>
    fails nothing {
  claim result

  db.hide_durian(pair.code, pair.one)
  first = tried(db, it => turns.vote(user, edit it, code, vote.seat, vote.suspect_id))
  db.hide_durian(pair.code, pair.other)
  second = tried(db, it => turns.vote(user, edit it, code, vote.seat, vote.suspect_id))
  proof_only(end_alike(db, code, first, second))
}

pub fn driving_on_hides(
  edit db: State,
  edit tx: Tx,
  user: User,
  pair: Pair,
  code: Text,
) -> ProofOnly<Bool> fails nothing {
  claim result

  db.hide_durian(pair.code, pair.one)
  first = tried(db, it => bell.drive_on(user, edit it, edit tx, code))
  db.hide_durian(pair.code, pair.other)
  second = tried(db, it => bell.drive_on(user, edit it, edit tx, code))
  proof_only(end_alike(db, code, first, second))
}

// Each call draws its own lots, so this compares any two deals.
pub fn deal_hides(db: State, user: User, code: Text) -> ProofOnly<Bool> fails nothing {
  claim result

  first = tried(db, it => boarding.depart(user, edit it, code))
  second = tried(db, it => boarding.depart(user, edit it, code))
  proof_only(end_alike(db, code, first, second))
}

// Makes a call on a copy of the store, and returns that copy or the refusal. The call has no result
// of its own, which would have to be compared too.
fn tried<E>(db: State, call: fn(edit State) fails E) -> Outcome<State, E> {
  var world = copy db
  call(edit world) catch failure { return :refused(failure) }
  :replied(world)
}

spec fn end_alike<E>(
  before: State,
  code: Str,
  first: Outcome<State, E>,
  second: Outcome<State, E>,
) -> Bool {
  match (first, second) {
    (:refused(one), :refused(other)) => identical(one, other)
    (:replied(one), :replied(other)) => are_alike_in_public(before, one, other, code)
    else => false
  }
}

spec fn are_alike_in_public(before: State, one: State, other: State, code: Str) -> Bool {
  was = before.rides.row(code) else return false
  identical(one.names, other.names)
    and identical(one.messages, other.messages)
    and one.rides.differs_only_at(before.rides, code)
    and other.rides.differs_only_at(before.rides, code)
    and one.rides.row(code) is some(first)
    and other.rides.row(code) is some(second)
    and are_alike(was, first, second)
}

// A regular who has just played chose for themselves, as a person would. Once the search is over,
// nothing is secret.
spec fn are_alike(was: Ride, one: Ride, other: Ride) -> Bool {
  if one.stage is :over(_) { return other.stage is :over(_) }
  Ride { ..one, passengers: other.passengers } == other
    and one.passengers.size == was.passengers.size
    and other.passengers.size == was.passengers.size
    and every i, it in was.passengers {
      one.passengers[i] == other.passengers[i] or (it.is_regular and it.is_awaited(one.stage))
    }
}
