// Who may see and do what. Queries and mutations get their rows from these functions, and don't
// test the user themselves.
import calls
import server/backend { User }
import server/rate
import ../share/bus { Seat }
import ./durian { Secrets }
import ./ride { Ride }
import ./state { Message, State, max_daily_messages, max_daily_rides }

pub fn own_name(db: State, user: User) -> Text {
  db.names.get(user.id) else panic("joining saves a name")
}

// ## Rides

// Only the people on a bus can see it or act on it.
pub fn ride(db: State, user: User, code: Str) -> Ride {
  claim if succeeds { result.carries(user.id) }

  if db.rides.get(code) is some(found) and found.carries(user.id) { return found }
  fail calls.not_found("You aren't on this bus. It may have been canceled, or left without you.")
}

pub fn is_host(hosted: Ride, user: User) -> Bool { hosted.host_id == user.id }

pub fn hosted_ride(db: State, user: User, code: Str) -> Ride {
  found = ride(db, user, code)
  if not is_host(found, user) { fail calls.forbidden("Only the host can do that.") }
  found
}

// Anyone who has a ride's code may ask to board it.
pub fn ride_to_board(db: State, code: Str) -> Ride {
  db.rides.get(code) else fail calls.invalid("No bus has that code.")
}

// The code of a ride's rematch, for as long as that can be boarded.
pub fn open_rematch(db: State, finished: Ride) -> Text? {
  code = try finished.rematch_code
  next = try db.rides.get(code)

  // A canceled rematch's code may since have gone to a stranger's ride.
  if next.stage == :boarding and finished.carries(next.host_id) { code } else { none }
}

// A screen's work mustn't grow with someone's whole history.
const history_length = 50

// The user's own rides, newest first, with each one's code and what they know of its durian.
pub fn latest_rides(db: State, user: User) -> List<(Text, Ride, Secrets)> {
  latest = db.rides.all_by(it => it.passenger).under(user.id).reversed().limit(history_length)
  latest.to_list().map(((code, found)) => (code, found, secrets(db, user, code)))
}

// What's been said on a bus, oldest first.
pub fn messages(db: State, user: User, code: Str) -> List<((Text, Int), Message)> {
  _ = ride(db, user, code)
  db.messages.all().under(code).to_list()
}

// ## Quotas

pub fn check_may_host(db: State, user: User, now: Moment) {
  if db.rides_hosted(user.id, now) >= max_daily_rides {
    fail calls.invalid("You've hosted {max_daily_rides} rides today. Ask a friend to host.")
  }
}

pub fn check_may_speak(db: State, user: User, now: Moment) {
  if db.messages_sent(user.id, now) >= max_daily_messages {
    count = max_daily_messages.with_commas()
    fail calls.invalid("You've sent {count} messages today. You can say more tomorrow.")
  }
}

// A code is short enough to read out, and so to guess, given enough tries.
const tries_at_codes = rate.Rate { name: "ride codes", n: 60, per: 1h }

pub fn count_try_at_code(user: User) {
  if not rate.spend(tries_at_codes, user.id, 1) {
    fail calls.invalid("You've tried too many codes. Try again in an hour.")
  }
}

// ## The durian

// This is the only way for a query to learn anything about a durian. A stranger learns nothing.
pub fn secrets(db: State, user: User, code: Str) -> Secrets {
  found = db.rides.get(code) else return Secrets {}
  place = found.passengers.find_where(it => it.id == user.id) else return Secrets {}
  durian = db.uncover_durian(code) else return Secrets {}
  durian.shown_to(found.passengers[place], found)
}

// The row is saved at everyone's turn, so that the server does the same work for each of them.
pub fn take_secret_turn(edit db: State, user: User, code: Str, slide: Seat?, cover: Seat?) {
  var durian = db.uncover_durian(code) else panic("a bus that has left has a durian")
  durian.take_turn(user.id, slide, cover)
  db.hide_durian(code, durian)
}
