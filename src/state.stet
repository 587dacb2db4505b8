// What the server saves, and the rules that it follows. Rows are held in memory, and each change is
// synced to a log on disk before the reply is sent.
import time
import server/members
import server/private_rows { Private }
import server/saved_state
import server/store
import ./durian { Durian }
import ./ride { Ride }
import ./ride_rules

// A form shows the message that follows each `where`.
pub type UserName = Text
  where not it.is_blank() and it.char_count() <= 16, "Enter a name of up to 16 characters."

pub type MessageText = Text
  where not it.is_blank() and it.char_count() <= 280, "Say something, in up to 280 characters."

pub data Message { author_id: Text, text: MessageText, sent_at: Moment = Moment.epoch() }

// Every row is held in memory, and a full store would strand every bus. So one account can add only
// this many in a day, by UTC.
pub const max_daily_rides = 200
pub const max_daily_messages = 1_000

// The store remembers each call for a day, so even a change that adds no row takes room.
const max_daily_changes = 5_000

// How many changes someone saved on the last day that they saved any.
data ChangeCount { day: time.Date, count: Int }

pub data MessageIndexes { author_and_day: store.Index<(Text, time.Date)> }

pub MessageIndexes is store.Indexes<(Text, Int), Message> {
  fn add_keys(edit self, _key: (Text, Int), message: Message) {
    @author_and_day.add((message.author_id, time.date(message.sent_at)))
  }
}

pub data RideIndexes {
  passenger: store.Index<(Text, Moment)>,
  host_and_day: store.Index<(Text, time.Date)>,
}

pub RideIndexes is store.Indexes<Text, Ride> {
  fn add_keys(edit self, _code: Text, ride: Ride) {
    claim every it: (Text, time.Date) {
      @host_and_day.has(it)
        == ((old @host_and_day).has(it) or it == (ride.host_id, time.date(ride.opened_at)))
    }

    for passenger in ride.passengers { @passenger.add((passenger.id, ride.opened_at)) }
    @host_and_day.add((ride.host_id, time.date(ride.opened_at)))
  }
}

pub type State {
  pub names: store.Table<Text, UserName> = store.Table(),                           // by user id
  pub rides: store.Table<Text, Ride, store.InMemory, RideIndexes> = store.Table(),  // by code

  // By the ride's code, and then a number that counts up.
  pub messages: store.Table<(Text, Int), Message, store.InMemory, MessageIndexes> = store.Table(),

  // By the ride's code. Any code can read a row's owner, so that's the ride and not the smuggler.
  durians: store.Table<Text, Private<Durian>> = store.Table(),

  change_counts: store.Table<Text, ChangeCount> = store.Table(),  // by user id
}

pub State is store.Tables

// These two count the rows that someone added on the day of `at`, and that are still saved.
pub fn State.rides_hosted(self, user_id: Str, at: Moment) -> Int {
  @rides.count_by(it => it.host_and_day, (user_id, time.date(at)))
}

pub fn State.messages_sent(self, user_id: Str, at: Moment) -> Int {
  @messages.count_by(it => it.author_and_day, (user_id, time.date(at)))
}

fn State.changes_saved(self, user_id: Str, at: Moment) -> Int {
  last = @change_counts.get(user_id) else return 0
  if last.day == time.date(at) { last.count } else { 0 }
}

fn State.count_change(edit self, caller_id: Str, at: Moment) {
  if caller_id == "" { return }
  count = @changes_saved(caller_id, at) + 1
  @change_counts.put(caller_id, ChangeCount { day: time.date(at), count })
}

// This panics if the ride already has one.
pub fn State.add_durian(edit self, code: Str, take durian: Durian) {
  @durians.insert(code, Private(code, durian))
}

pub fn State.hide_durian(edit self, code: Str, take durian: Durian) {
  @durians.put(code, Private(code, durian))
}

// A claim in main.stet lists the few functions that may call this. A ride has no durian until it
// leaves.
pub fn State.uncover_durian(self, code: Str) -> Durian? {
  hidden = try @durians.get(code)
  copy try hidden.read(private_rows.read_as(hidden.owner))
}

pub const database = saved_state.Database<State>.new()

// Users sign in with a name and a password. Their session is in a cookie.
pub const store_options: saved_state.Options = saved_state.Options {
  members: members.Options { token_transport: :cookie, names: :words },

  // The store also remembers a call that a page gave up on and canceled, which isn't a change. It
  // remembers for 24 hours, and those can have two days' changes in them.
  max_idempotency_keys_per_caller: 2 * max_daily_changes,
}

pub State is saved_state.Stored {
  keeps_members = true

  // This runs just before the rules. Signing in or out isn't a change to State, so isn't counted.
  fn add_to_change(_before: State, edit after: State, edit tx: saved_state.Tx) {
    after.count_change(tx.caller_id, tx.now)
  }

  // This runs after every change, whichever mutation made it, and nothing is saved if a rule is
  // broken. Each `proved require` has the prover show that no mutation can break that rule.
  fn rules(before: State, after: State, edit tx: saved_state.Tx) {
    State { names, rides, messages, durians, change_counts } = after

    only_own_name = names.all_changes(before.names, (id, _, _) => id == tx.user_id)
    kept_names = tx.keeps_rule("nobody can set someone else's name", only_own_name)
    proved require kept_names

    // The chat looks up each author's name, so a new one would go on all that they've said.
    is_new_name = names.all_changes(before.names, (_, was, _) => was is none)
    kept_old_names = tx.keeps_rule("a name never changes", is_new_name)
    proved require kept_old_names

    is_author = messages.all_changes(before.messages, (_, _, now) => {
      now is none or now?.author_id == tx.user_id
    })

    kept_authors = tx.keeps_rule("nobody can put words in someone else's mouth", is_author)
    proved require kept_authors

    stays_said = messages.all_changes(before.messages, ((code, number), was, now) => {
      was is none or (now is none and (not rides.has(code) or messages.has((code, number + 200))))
    })

    kept_messages = tx.keeps_rule("a message stays until 200 more have come", stays_said)
    proved require kept_messages

    is_host = rides.all_changes(before.rides, (_, was, now) => {
      ride_rules.keeps_one_host(was, now else return true, tx.user_id)
    })

    kept_hosts = tx.keeps_rule("a ride's host is whoever opened it", is_host)
    proved require kept_hosts

    host_sets_rules = rides.all_changes(before.rides, (_, was, now) => {
      ride_rules.leaves_house_rules_to_host(was else return true, now else return true, tx.user_id)
    })

    kept_rules = tx.keeps_rule("the host sets the house rules, before leaving", host_sets_rules)
    proved require kept_rules

    // A proof starts from any rows at all, so this lets off a ride that was already wrong.
    are_apart = rides.all_changes(before.rides, (_, was, now) => {
      now.map(ride_rules.has_a_seat_each) != false or was.map(ride_rules.has_a_seat_each) == false
    })

    kept_seats = tx.keeps_rule("no two people have the same seat", are_apart)
    proved require kept_seats

    host_arranges = rides.all_changes(before.rides, (_, was, now) => {
      ride_rules.leaves_seating_to_host(was else return true, now, tx.user_id)
    })

    kept_seating = tx.keeps_rule("only the host arranges, starts or cancels a ride", host_arranges)
    proved require kept_seating

    boards_afresh = rides.all_changes(before.rides, (_, was, now) => {
      ride_rules.boards_afresh(was, now else return true, tx.user_id, names.get(tx.user_id) else "")
    })

    kept_boarding = tx.keeps_rule("people board as themselves, with nothing played", boards_afresh)
    proved require kept_boarding

    doors_stay_shut = rides.all_changes(before.rides, (_, was, now) => {
      ride_rules.keeps_doors_shut(was else return true, now)
    })

    kept_doors = tx.keeps_rule("nobody gets on or off once the bus has left", doors_stay_shut)
    proved require kept_doors

    has_room = rides.all_changes(before.rides, (_, was, now) => {
      ride_rules.carries_three_to_ten(was, now else return true)
    })

    kept_size = tx.keeps_rule("a bus carries 3 to 10 passengers", has_room)
    proved require kept_size

    has_five = rides.all_changes(before.rides, (_, was, now) => {
      ride_rules.has_five_for_accomplice(was else return true, now else return true)
    })

    kept_five = tx.keeps_rule("an accomplice needs five passengers", has_five)
    proved require kept_five

    are_same_people = rides.all_changes(before.rides, (_, was, now) => {
      ride_rules.keeps_identities(was else return true, now else return true)
    })

    kept_people = tx.keeps_rule("nobody becomes someone else during a ride", are_same_people)
    proved require kept_people

    is_own_turn = rides.all_changes(before.rides, (_, was, now) => {
      ride_rules.keeps_turns_personal(
        was else return true,
        now else return true,
        tx.user_id,
        tx.now,
      )
    })

    kept_turns =
      tx.keeps_rule("nobody plays twice, plays for someone else or takes a turn back", is_own_turn)
    proved require kept_turns

    has_suspects = rides.all_changes(before.rides, (_, was, now) => {
      ride_rules.has_regulars_name_suspects(was else return true, now else return true, tx.user_id)
    })

    kept_suspects = tx.keeps_rule("a regular's vote names another passenger", has_suspects)
    proved require kept_suspects

    is_own_whiff = rides.all_changes(before.rides, (_, was, now) => {
      ride_rules.tells_last_whiff_once(was else return true, now else return true, tx.user_id)
    })

    kept_telling = tx.keeps_rule("a last whiff is told once, before its owner votes", is_own_whiff)
    proved require kept_telling

    has_true_seats = rides.all_changes(before.rides, (_, was, now) => {
      ride_rules.records_true_seats(was else return true, now else return true)
    })

    kept_records = tx.keeps_rule("a turn records the seat that it was taken in", has_true_seats)
    proved require kept_records

    gives_warning = rides.all_changes(before.rides, (_, was, now) => {
      ride_rules.gives_fair_warning(was, now else return true, tx.user_id, tx.now)
    })

    kept_bell =
      tx.keeps_rule("a bell gives fair warning, from someone who has played", gives_warning)
    proved require kept_bell

    follows_route = rides.all_changes(before.rides, (_, was, now) => {
      ride_rules.follows_route(was else return true, now else return true, tx.now)
    })

    kept_route = tx.keeps_rule("the vote comes after everyone's turn at four stops", follows_route)
    proved require kept_route

    is_top_seat = rides.all_changes(before.rides, (_, was, now) => {
      ride_rules.searches_top_seat(was else return true, now else return true)
    })

    kept_search = tx.keeps_rule("one seat is searched, and none has more votes", is_top_seat)
    proved require kept_search

    has_smuggler = durians.all_changes(before.durians, (code, _, _) => {
      (was, now) = (before.uncover_durian(code), after.uncover_durian(code))
      ride_rules.keeps_one_smuggler(was, now, rides.get(code))
    })

    kept_smuggler = tx.keeps_rule("the smuggler is on the bus, and never changes", has_smuggler)
    proved require kept_smuggler

    has_partner = durians.all_changes(before.durians, (code, _, _) => {
      now = after.uncover_durian(code) else return true
      ride_rules.keeps_one_accomplice(before.uncover_durian(code), now, rides.get(code))
    })

    kept_partner = tx.keeps_rule("an accomplice is dealt by the house rule, for good", has_partner)
    proved require kept_partner

    slides_one_seat = durians.all_changes(before.durians, (code, _, _) => {
      now = after.uncover_durian(code) else return true
      ride_rules.slides_one_seat(before.uncover_durian(code) else as_dealt(now), now)
    })

    kept_slides = tx.keeps_rule("the fruit slides one seat at a time", slides_one_seat)
    proved require kept_slides

    names_covers = durians.all_changes(before.durians, (code, _, _) => {
      now = after.uncover_durian(code) else return true
      was = before.uncover_durian(code) else as_dealt(now)
      ride_rules.leaves_covers_to_smuggler(was, now, rides.get(code), tx.user_id)
    })

    kept_covers = tx.keeps_rule("a cover comes with the smuggler's slide, for good", names_covers)
    proved require kept_covers

    is_passenger = rides.all_changes(before.rides, (_, was, now) => {
      ride_rules.is_aboard(was, tx.user_id) or ride_rules.is_aboard(now, tx.user_id)
    })
      and messages.all_changes(before.messages, (key, _, _) => {
        ride_rules.is_aboard(before.rides.get(key.0), tx.user_id)
      })

    kept_strangers_out = tx.keeps_rule("a stranger can't change a ride or its chat", is_passenger)
    proved require kept_strangers_out

    stays_in_step = rides.all_changes(before.rides, (code, _, _) => keeps_step(before, after, code))
      and durians.all_changes(before.durians, (code, _, _) => keeps_step(before, after, code))
    kept_step =
      tx.keeps_rule("the fruit slides once for each of the smuggler's turns", stays_in_step)
    proved require kept_step

    // That proof lets off a ride that another release saved wrongly.
    is_in_step = rides.all_changes(before.rides, (code, _, _) => after.is_in_step(code))
      and durians.all_changes(before.durians, (code, _, _) => after.is_in_step(code))
    tx.guard_rule("a ride that's out of step isn't played on", is_in_step)

    has_few_rides = rides.all_new_values(
      before.rides,
      ride => (ride.host_id, ride.opened_at),
      ((id, at)) => at == tx.now and after.rides_hosted(id, at) <= max_daily_rides,
    )

    kept_ride_quota = tx.keeps_rule("nobody hosts more than a day's rides", has_few_rides)
    proved require kept_ride_quota

    has_few_messages = messages.all_new_values(
      before.messages,
      message => (message.author_id, message.sent_at),
      ((id, at)) => at == tx.now and after.messages_sent(id, at) <= max_daily_messages,
    )

    kept_chat_quota = tx.keeps_rule("nobody sends more than a day's messages", has_few_messages)
    proved require kept_chat_quota

    // Joining has no caller yet.
    changes_today = after.changes_saved(tx.caller_id, tx.now)
    is_counted = change_counts.all_changes(before.change_counts, (id, _, _) => id == tx.caller_id)
      and (tx.caller_id == "" or changes_today == before.changes_saved(tx.caller_id, tx.now) + 1)
    kept_count = tx.keeps_rule("a change counts once, for its caller alone", is_counted)
    proved require kept_count

    // This one is the refusal itself, so that no mutation has to ask.
    tx.guard_rule(
      "nobody saves more than a day's changes",
      changes_today <= max_daily_changes,
      message: "You've saved 5,000 changes today. Please try again later.",
    )
  }
}

// A regular may slide the fruit and name a cover in the change that deals it.
fn as_dealt(durian: Durian) -> Durian { Durian { ..durian, trail: [durian.trail[0]], covers: [] } }

pub fn State.is_in_step(self, code: Str) -> Bool {
  ride_rules.is_in_step(@rides.get(code), @uncover_durian(code))
}

fn keeps_step(before: State, after: State, code: Str) -> Bool {
  after.is_in_step(code) or not before.is_in_step(code)
}
