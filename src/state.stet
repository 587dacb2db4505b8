// What the server saves, and the rules that it follows. Rows are held in memory, and each change is
// synced to a log on disk before the reply is sent.
import server/members
import server/private_rows { Private }
import server/saved_state
import server/store
import ./durian { Durian }
import ./ride { Ride }
import ./ride_rules

// A form shows the message that follows each `where`.
pub type UserName = Text
  where not it.is_blank() and it.char_count() <= 16, "Enter a name of up to 16 characters."

pub type MessageText = Text
  where not it.is_blank() and it.char_count() <= 280, "Say something, in up to 280 characters."

pub data Message { author_id: Text, text: MessageText }

pub data RideIndexes { passenger: store.Index<(Text, Moment)> }

pub RideIndexes is store.Indexes<Text, Ride> {
  fn add_keys(edit self, _code: Text, ride: Ride) {
    for passenger in ride.passengers { @passenger.add((passenger.id, ride.opened_at)) }
  }
}

pub type State {
  pub names: store.Table<Text, UserName> = store.Table(),                           // by user id
  pub rides: store.Table<Text, Ride, store.InMemory, RideIndexes> = store.Table(),  // by code

  // By the ride's code, and then a number that counts up.
  pub messages: store.Table<(Text, Int), Message> = store.Table(),

  // By the ride's code. Any code can read a row's owner, so that's the ride and not the smuggler.
  durians: store.Table<Text, Private<Durian>> = store.Table(),
}

pub State is store.Tables

pub fn State.hide_durian(edit self, code: Str, take durian: Durian) {
  @durians.put(code, Private(code, durian))
}

// A claim in main.stet lists the few functions that may call this. A ride has no durian until it
// leaves.
pub fn State.uncover_durian(self, code: Str) -> Durian? {
  hidden = try @durians.get(code)
  copy try hidden.read(private_rows.read_as(hidden.owner))
}

pub const database = saved_state.Database<State>.new()

// Users sign in with a name and a password. Their session is in a cookie.
pub const store_options: saved_state.Options = saved_state.Options {
  members: members.Options { token_transport: :cookie, names: :words },
}

pub State is saved_state.Stored {
  keeps_members = true

  // This runs after every change, whichever mutation made it. If a rule is broken, nothing is
  // saved.
  fn rules(before: State, after: State, edit tx: saved_state.Tx) {
    State { names, rides, messages, durians } = after

    only_own_name = names.all_changes(before.names, (id, _, _) => id == tx.user_id)
    tx.guard_rule("nobody can set someone else's name", only_own_name)

    is_author = messages.all_changes(
      before.messages,
      (_, _, now) => now is none or now?.author_id == tx.user_id,
    )
    tx.guard_rule("nobody can put words in someone else's mouth", is_author)

    is_host = rides.all_new_values(before.rides, ride => ride.host_id, id => id == tx.user_id)
    tx.guard_rule("a ride's host is whoever opened it", is_host)

    seats_are_apart = rides.all_changes(before.rides, (_, was, now) => {
      now.map(ride_rules.has_a_seat_each) != false or was.map(ride_rules.has_a_seat_each) == false
    })

    tx.guard_rule("no two people have the same seat", seats_are_apart)

    host_arranges = rides.all_changes(before.rides, (_, was, now) => {
      ride_rules.leaves_seating_to_host(was else return true, now, tx.user_id)
    })

    tx.guard_rule("only the host arranges, starts or cancels a ride", host_arranges)

    doors_stay_shut = rides.all_changes(before.rides, (_, was, now) => {
      ride_rules.keeps_doors_shut(was else return true, now)
    })

    tx.guard_rule("nobody gets on or off once the bus has left", doors_stay_shut)

    turns_are_personal = rides.all_changes(before.rides, (_, was, now) => {
      ride_rules.keeps_turns_personal(
        was else return true,
        now else return true,
        tx.user_id,
        tx.now,
      )
    })

    tx.guard_rule(
      "nobody plays twice, plays for someone else or takes a turn back",
      turns_are_personal,
    )

    follows_route = rides.all_changes(before.rides, (_, was, now) => {
      ride_rules.follows_route(was else return true, now else return true, tx.now)
    })

    tx.guard_rule("the vote comes after everyone's turn at four stops", follows_route)

    searches_top_seat = rides.all_changes(before.rides, (_, was, now) => {
      ride_rules.searches_top_seat(was else return true, now else return true)
    })

    tx.guard_rule("one seat is searched, and none has more votes", searches_top_seat)

    has_one_smuggler = durians.all_changes(before.durians, (code, _, _) => {
      ride_rules.keeps_one_smuggler(
        before.uncover_durian(code),
        after.uncover_durian(code),
        rides.get(code),
      )
    })

    tx.guard_rule("the smuggler is on the bus, and never changes", has_one_smuggler)

    slides_one_seat = durians.all_changes(before.durians, (code, _, _) => {
      was = before.uncover_durian(code) else return true
      ride_rules.slides_one_seat(was, after.uncover_durian(code) else return true)
    })

    tx.guard_rule("the fruit slides one seat at a time", slides_one_seat)
  }
}
