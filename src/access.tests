import server/access_test { Customer }
import server/scenarios
import ./account { joined }
import ./main { play }
import ./party { Party }
import ./boarding

// This finds each export by itself, and fails if a user can see or change what's another's.
test "each route keeps users apart" with scenarios {
  set_time_limit(5m)
  access_test.run(play, set_up_users, [
    :shared("/_calls/account/join"),
    :shared("/_calls/boarding/board"),  // A code works for whoever has it.
  ])
}

// This is called for each of two users, on one server.
fn set_up_users(name: Str) -> Customer {
  party = Party([name, "{name}-bo", "{name}-cy"])
  party.client("{name}-cy").send(Server.boarding.get_off(party.code))
  _ = party.client("{name}-cy").send(Server.boarding.board(party.code))

  signed_out = joined("old-{name}")
  expect signed_out.post("/_calls/sign_out", "").status() == 204
  Customer { people: party.clients, refused: [(signed_out, "/_calls/account/my_name")] }
}
