// Who may see and do what. Queries and mutations get their rows from these functions, and don't
// test the user themselves.
import server/backend { User }
import ./state { State }

pub fn own_name(db: State, user: User) -> Text {
  db.names.get(user.id) else panic("joining saves a name")
}
