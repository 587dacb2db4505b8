// Getting a bus ready to leave.
import server/backend { Tx, User }
import ./ride { Ride }
import ./state { State }

// With no vowels, a code can't spell a word, and no letter looks like a digit.
const code_letters = "BCDFGHJKLMNPQRSTVWXZ"
const code_length = 6

fn random_code() -> Text {
  var code = ""
  for _ in 0..code_length { code.push(code_letters[Random.below(code_letters.size)]) }
  code
}

// Opens a new ride, and returns the code that friends board it with.
export mutation host(user: User, edit db: State, edit tx: Tx) -> Text {
  var code = random_code()
  while db.rides.has(code) { code = random_code() }
  db.rides.insert(code, Ride { host_id: user.id, opened_at: tx.now })
  code
}
