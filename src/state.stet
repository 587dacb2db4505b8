// What the server saves, and the rules that it follows. Rows are held in memory, and each change is
// synced to a log on disk before the reply is sent.
import server/members
import server/saved_state
import server/store
import ./ride { Ride }

// A form shows the message that follows each `where`.
pub type UserName = Text
  where not it.is_blank() and it.char_count() <= 16, "Enter a name of up to 16 characters."

pub data RideIndexes { passenger: store.Index<(Text, Moment)> }

pub RideIndexes is store.Indexes<Text, Ride> {
  fn add_keys(edit self, _code: Text, ride: Ride) {
    for passenger in ride.passengers { @passenger.add((passenger.id, ride.opened_at)) }
  }
}

pub type State {
  pub names: store.Table<Text, UserName> = store.Table(),                           // by user id
  pub rides: store.Table<Text, Ride, store.InMemory, RideIndexes> = store.Table(),  // by code
}

pub State is store.Tables

pub const database = saved_state.Database<State>.new()

// Users sign in with a name and a password. Their session is in a cookie.
pub const store_options: saved_state.Options = saved_state.Options {
  members: members.Options { token_transport: :cookie, names: :words },
}

pub State is saved_state.Stored {
  keeps_members = true

  // This runs after every change, whichever mutation made it. If a rule is broken, nothing is
  // saved.
  fn rules(before: State, after: State, edit tx: saved_state.Tx) {
    State { names, rides } = after

    only_own_name = names.all_changes(before.names, (id, _, _) => id == tx.user_id)
    tx.guard_rule("nobody can set someone else's name", only_own_name)

    is_host = rides.all_new_values(before.rides, ride => ride.host_id, id => id == tx.user_id)
    tx.guard_rule("a ride's host is whoever opened it", is_host)
  }
}
