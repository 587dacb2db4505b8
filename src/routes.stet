// The server's routes.
import server/backend
import server/http
import ./account
import ./bell
import ./boarding
import ./chat
import ./rides
import ./standings
import ./state { database }
import ./turns

pub fn config() -> http.Config { http.Config {} }

// A file's add_routes serves its queries and mutations.
pub fn add(edit router: backend.Router) {
  account.add_routes(edit router)
  bell.add_routes(edit router)
  boarding.add_routes(edit router)
  chat.add_routes(edit router)
  rides.add_routes(edit router)
  standings.add_routes(edit router)
  turns.add_routes(edit router)
  backend.add_sign_out(edit router, database)
}

// Says who sent each request.
pub fn identify(request: backend.Credentials) -> backend.Identity {
  backend.identify(request, database.members())
}
