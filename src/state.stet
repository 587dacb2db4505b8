// What the server saves. Rows are held in memory, and each change is synced to a log on disk before
// the reply is sent. The rules that each change has to pass are in state_rules.stet.
import time
import server/members
import server/private_rows { Private }
import server/saved_state
import server/store
import ./durian { Durian }
import ./ride { Ride }
import ./ride_rules

part state_rules

// A form shows the message that follows each `where`.
pub type UserName = Text
  where not it.is_blank() and it.char_count() <= 16, "Enter a name of up to 16 characters."

pub type MessageText = Text
  where not it.is_blank() and it.char_count() <= 280, "Say something, in up to 280 characters."

pub data Message { author_id: Text, text: MessageText, sent_at: Moment = Moment.epoch() }

// Every row is held in memory, and a full store would strand every bus. So one account can add only
// this many in a day, by UTC.
pub const max_daily_rides = 200
pub const max_daily_messages = 1_000

// The store remembers each call for a day, so even a change that adds no row takes room.
const max_daily_changes = 5_000

// How many changes someone saved on the last day that they saved any.
data ChangeCount { day: time.Date, count: Int }

pub data MessageIndexes { author_and_day: store.Index<(Text, time.Date)> }

pub MessageIndexes is store.Indexes<(Text, Int), Message> {
  fn add_keys(edit self, _key: (Text, Int), message: Message) {
    @author_and_day.add((message.author_id, time.date(message.sent_at)))
  }
}

pub data RideIndexes {
  passenger: store.Index<(Text, Moment)>,
  host_and_day: store.Index<(Text, time.Date)>,
}

pub RideIndexes is store.Indexes<Text, Ride> {
  fn add_keys(edit self, _code: Text, ride: Ride) {
    claim every it: (Text, time.Date) {
      @host_and_day.has(it)
        == ((old @host_and_day).has(it) or it == (ride.host_id, time.date(ride.opened_at)))
    }

    for passenger in ride.passengers { @passenger.add((passenger.id, ride.opened_at)) }
    @host_and_day.add((ride.host_id, time.date(ride.opened_at)))
  }
}

pub type State {
  pub names: store.Table<Text, UserName> = store.Table(),                           // by user id
  pub rides: store.Table<Text, Ride, store.InMemory, RideIndexes> = store.Table(),  // by code

  // By the ride's code, and then a number that counts up.
  pub messages: store.Table<(Text, Int), Message, store.InMemory, MessageIndexes> = store.Table(),

  // By the ride's code. Any code can read a row's owner, so that's the ride and not the smuggler.
  durians: store.Table<Text, Private<Durian>> = store.Table(),

  change_counts: store.Table<Text, ChangeCount> = store.Table(),  // by user id
}

pub State is store.Tables

// These two count the rows that someone added on the day of `at`, and that are still saved.
pub fn State.rides_hosted(self, user_id: Str, at: Moment) -> Int {
  @rides.count_by(it => it.host_and_day, (user_id, time.date(at)))
}

pub fn State.messages_sent(self, user_id: Str, at: Moment) -> Int {
  @messages.count_by(it => it.author_and_day, (user_id, time.date(at)))
}

fn State.changes_saved(self, user_id: Str, at: Moment) -> Int {
  last = @change_counts.get(user_id) else return 0
  if last.day == time.date(at) { last.count } else { 0 }
}

fn State.count_change(edit self, caller_id: Str, at: Moment) {
  if caller_id == "" { return }
  count = @changes_saved(caller_id, at) + 1
  @change_counts.put(caller_id, ChangeCount { day: time.date(at), count })
}

// This panics if the ride already has one.
pub fn State.add_durian(edit self, code: Str, take durian: Durian) {
  @durians.insert(code, Private(code, durian))
}

pub fn State.hide_durian(edit self, code: Str, take durian: Durian) {
  @durians.put(code, Private(code, durian))
}

// A claim in main.stet lists the few functions that may call this. A ride has no durian until it
// leaves.
pub fn State.uncover_durian(self, code: Str) -> Durian? {
  hidden = try @durians.get(code)
  copy try hidden.read(private_rows.read_as(hidden.owner))
}

pub fn State.is_in_step(self, code: Str) -> Bool {
  ride_rules.is_in_step(@rides.get(code), @uncover_durian(code))
}

pub const database = saved_state.Database<State>.new()

// Users sign in with a name and a password. Their session is in a cookie.
pub const store_options: saved_state.Options = saved_state.Options {
  members: members.Options { token_transport: :cookie, names: :words },

  // The store also remembers a call that a page gave up on and canceled, which isn't a change. It
  // remembers for 24 hours, and those can have two days' changes in them.
  max_idempotency_keys_per_caller: 2 * max_daily_changes,
}
