import server/access_test { Customer }
import server/request_search
import server/scenarios { anonymous }
import ../share/bus { seat }
import ./bell
import ./boarding
import ./chat
import ./main { play }
import ./party { Party, joined }
import ./turns

// This finds each export by itself, and fails if a user can see or change what's another's.
test "each route keeps users apart" with scenarios {
  set_time_limit(5m)
  access_test.run(play, set_up_users, [
    :shared("/_calls/account/join"),
    :shared("/_calls/boarding/board"),  // A code works for whoever has it.
  ])
}

test "a stranger can't play, vote or use the bell, at a moment when a passenger could"
    with scenarios {
  play(() => {
    (party, stranger) = (Party(["Ann", "Bo", "Cy"]), Party(["Mal"]).host())
    party.allow_last_whiff()
    party.depart()
    if each(false, true) {
      party.pass_stops(4)
      party.vote("Ann", seat("1A"))
    } else {
      party.take_turn("Ann")
    }

    party.ring_bell("Ann")
    scenarios.wait(1m)
    attempts = [
      Server.turns.take_turn(party.code, 0, 0, seat("3B"), none),
      Server.turns.tell_last_whiff(party.code, 0),
      Server.turns.vote(party.code, seat("3B"), none),
      Server.bell.ring(party.code),
      Server.bell.drive_on(party.code),
    ]

    for call in attempts {
      expect stranger.send(call) fails e and e.kind is :not_found
      expect anonymous().send(call) fails e and e.kind is :signed_out
    }

    // The test above knows a leak by a name, and this reply is only a number.
    expect stranger.send(Server.bell.seconds_left(party.code)) fails e and e.kind is :not_found
  })
}

// The proofs say nothing of a call that panics, which could strand a bus for good.
test "no generated request panics or gets a 500" (seed: request_search.Seed) with scenarios {
  set_time_limit(5m)
  request_search.run(play, seed, set_up_users, requests: 300)
}

// This is called for each of two users, on one server.
fn set_up_users(name: Str) -> Customer {
  party = Party([name, "{name}-bo", "{name}-cy"])
  party.client("{name}-cy").send(Server.boarding.get_off(party.code))
  _ = party.client("{name}-cy").send(Server.boarding.board(party.code))
  party.host().send(Server.chat.say(party.code, "Hello from {name}"))

  // One more ride is over, and another is under way, for the calls that need those. Both set-ups
  // have to send the same requests, so the deal is fixed.
  play_with_a_straggler(party.on_another_bus())
  moving = party.on_another_bus()
  _ = moving.depart_with(smuggler: "{name}-cy")
  moving.take_turn(name)
  moving.ring_bell(name)

  signed_out = joined("old-{name}")
  expect signed_out.post("/_calls/sign_out", "").status() == 204
  Customer { people: party.clients, refused: [(signed_out, "/_calls/account/my_name")] }
}

fn play_with_a_straggler(party: Party) {
  party.allow_last_whiff()
  _ = party.depart_with(smuggler: party.names[2])
  party.pass_stops(4)
  party.tell(party.names[0], 1)
  for name in party.names[..2] { party.vote(name, seat("2B")) }
  party.leave_stragglers(party.names[0])
  _ = party.host().send(Server.boarding.ride_again(party.code))
}
