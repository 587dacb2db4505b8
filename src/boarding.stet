// Getting a bus ready to leave.
import calls
import server/backend { After, Tx, User }
import ../share/bus { Seat }
import ../share/passenger { Passenger }
import ./access
import ./driver
import ./durian { Durian, was_accomplice_drawn }
import ./lots
import ./regulars
import ./ride { Ride }
import ./ride_rules
import ./state { State }

// With no vowels, a code can't spell a word, and no letter looks like a digit.
const code_letters = "BCDFGHJKLMNPQRSTVWXZ"
const code_length = 6

fn unused_code(db: State) -> Text {
  loop {
    var code = ""
    for _ in 0..code_length { code.push(code_letters[Random.below(code_letters.size)]) }
    if not db.rides.has(code) { return code }
  }
}

// Opens a new ride, and returns the code that friends board it with.
export mutation host(user: User, edit db: State, edit tx: Tx) -> Text {
  access.check_may_host(db, user, tx.now)
  var ride = Ride { host_id: user.id, opened_at: tx.now }
  ride.board(user.id, access.own_name(db, user))
  code = unused_code(db)
  db.rides.insert(code, ride)
  code
}

// The first to ask hosts the rematch, with the same regulars and house rules, and the rest board
// it.
export mutation ride_again(user: User, edit db: State, edit tx: Tx, code: Text) -> Text {
  // It puts the user on a bus whose host they've just ridden with.
  claim if succeeds {
    db.rides.row(result) is some(next)
      and ride_rules.is_aboard(next, user.id)
      and ride_rules.is_aboard((old db).rides.row(code), next.host_id)
  }

  var finished = access.ride(db, user, code)
  if finished.stage is not :over(_) { fail calls.invalid("This ride isn't over yet.") }
  if access.open_rematch(db, finished) is some(waiting) { return get_on(user, edit db, waiting) }

  access.check_may_host(db, user, tx.now)
  var rematch = Ride {
    host_id: user.id,
    opened_at: tx.now,
    has_last_whiff: finished.has_last_whiff,
    has_accomplice: finished.has_accomplice,
  }

  name = access.own_name(db, user)
  rematch.board(user.id, name)
  for regular in finished.passengers.filter(it => it.is_regular) {
    invariant rematch.passengers.all(it => ride_rules.may_board(it, user.id, name))
    invariant ride_rules.has_each_once(rematch.passengers)

    rematch.board_regular(regular.name)
  }

  new_code = unused_code(db)
  finished.rematch_code = new_code
  db.rides.insert(new_code, rematch)
  db.rides.put(code, finished)
  new_code
}

// Takes the code as it was typed, and returns it as it's saved.
export mutation board(user: User, code: Text) -> After<Boarding, Text> {
  // A refused change saves nothing, so the try is counted before it.
  access.count_try_at_code(user)
  After(Boarding { code: code.trim().upper_ascii() })
}

data Boarding { code: Text }

Boarding is backend.Change {
  fn save(self, user: User, edit db: State, edit _tx: Tx) -> Text { get_on(user, edit db, @code) }
}

fn get_on(user: User, edit db: State, code: Str) -> Text {
  var ride = access.ride_to_board(db, code)
  ride.board(user.id, access.own_name(db, user))
  db.rides.put(code, ride)
  code
}

export mutation get_off(user: User, edit db: State, code: Text) {
  var ride = access.ride(db, user, code)
  ride.let_off(user.id)
  db.rides.put(code, ride)
}

// ## For the host

export mutation assign_seat(
  user: User,
  edit db: State,
  code: Text,
  passenger_id: Text,
  seat: Seat,
) {
  var ride = access.hosted_ride(db, user, code)
  ride.assign_seat(passenger_id, seat)
  db.rides.put(code, ride)
}

export mutation add_regular(user: User, edit db: State, code: Text) {
  var ride = access.hosted_ride(db, user, code)
  ride.board_regular(regulars.next_name(ride))
  db.rides.put(code, ride)
}

export mutation set_last_whiff(user: User, edit db: State, code: Text, is_on: Bool) {
  var ride = access.hosted_ride(db, user, code)
  ride.check_is_boarding()
  ride.has_last_whiff = is_on
  db.rides.put(code, ride)
}

export mutation set_accomplice(user: User, edit db: State, code: Text, is_on: Bool) {
  var ride = access.hosted_ride(db, user, code)
  ride.check_is_boarding()
  ride.has_accomplice = is_on
  db.rides.put(code, ride)
}

export mutation take_off(user: User, edit db: State, code: Text, passenger_id: Text) {
  var ride = access.hosted_ride(db, user, code)
  ride.let_off(passenger_id)
  db.rides.put(code, ride)
}

export mutation cancel(user: User, edit db: State, code: Text) {
  access.hosted_ride(db, user, code).check_is_boarding()
  db.rides.remove(code)
  for key in db.messages.all().under(code).keys() {
    invariant every other: (Text, Int) {
      other.0 == code or identical(db.messages.row(other), (old db).messages.row(other))
    }

    db.messages.remove(key)
  }
}

export mutation depart(user: User, edit db: State, code: Text) {
  // The smuggler is whoever comes up in one draw among everyone aboard, person or regular.
  claim if succeeds {
    lots.draw<Passenger>.calls.size == 1 and any lots.draw<Passenger>(choices) returned drawn {
      choices == (old db).rides.row(code)?.passengers
        and drawn.id == db.uncover_durian(code)?.smuggler_id
    }
  }

  // By the house rule, the accomplice is whoever comes up in one draw among all of the others.
  claim if succeeds
      and (old db).rides.row(code) is some(was)
      and was.has_accomplice
      and db.uncover_durian(code) is some(dealt) {
    was_accomplice_drawn(dealt, was.passengers)
  }

  spec was_in_step = (old db).is_in_step(code)
  claim if succeeds and was_in_step { db.is_in_step(code) }

  // Stop 1 has no cover, and only a regular can have named one for stop 2 yet.
  claim if succeeds and db.uncover_durian(code) is some(dealt) {
    (every it in dealt.covers { 1 <= it.leg < dealt.trail.size })
      and (dealt.covers.is_empty()
        or (dealt.accomplice_id is not none
          and db.rides.row(code) is some(now)
          and now.passengers.any(it => it.id == dealt.smuggler_id and it.is_regular)))
  }

  var ride = access.hosted_ride(db, user, code)
  ride.depart()
  db.add_durian(code, Durian.deal(ride))
  prove if was_in_step { ride_rules.is_in_step(ride, db.uncover_durian(code)) }
  driver.arrive(edit db, code, ride)
}
