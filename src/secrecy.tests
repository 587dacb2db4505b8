// Each of these plays a scene twice, changing only a secret, and fails if any route then sends an
// outsider anything different. Unlike the proofs, they find each export by themselves, and compare
// the bytes that are sent.
import server/scenarios { TestClient, anonymous }
import server/two_worlds
import ../share/bus { seat }
import ./main { play }
import ./party { Party, ed_and_bo, five_aboard, play_scripted_stop }

with scenarios

// Driving on is left to the next test, since here the next stop's readings are meant to differ.
test "nobody else can tell which way the smuggler has slid the fruit, or whether they chose" {
  set_time_limit(5m)
  is_left_to_roll = each(false, true)
  two_worlds.run(
    play,
    worlds => {
      finished = finished_ride(Party(["Ann", "Bo", "Cy"]))
      party = finished.on_another_bus()
      party.depart()
      name = party.smuggler()
      (smuggler, own_seat) = (party.client(name), party.view(name).me.seat)
      innocents = party.innocents().map(it => party.client(it))
      ways = party.trail()[0].neighbors()
      other_way = if is_left_to_roll { none } else { some(ways[1]) }
      _ = worlds.secretly_either(
        owner: smuggler,
        outsiders: with_strangers(innocents),
        () => smuggler.post_call(Server.turns.take_turn(party.code, 0, 2, own_seat, ways[0])),
        () => smuggler.post_call(Server.turns.take_turn(party.code, 0, 2, own_seat, other_way)),
      )

      party.take_turn(party.innocents()[0])
      party.ring_bell(party.innocents()[0])
      for it in innocents { _ = it.send(Server.boarding.ride_again(finished.code)) }
    },
    except: ["POST /_calls/bell/drive_on"],
  )
}

// Cy or Di has the fruit, at the back of the bus. Ann and Bo are too far away to smell it, even if
// it rolls, so nothing that they're sent may differ before the search.
test "nobody else can tell who the smuggler is" {
  set_time_limit(5m)
  stops_passed = each(0, 3)
  two_worlds.run(play, worlds => {
    finished = finished_ride(Party(["Ann", "Bo", "Cy", "Di"]))
    party = finished.on_another_bus()
    (ann, bo) = (party.client("Ann"), party.client("Bo"))
    for (name, label) in [("Bo", "1B"), ("Cy", "5C"), ("Di", "5D")] {
      party.assign_seat(name, label)
    }

    party.allow_last_whiff()
    _ = worlds.secretly_either(
      owner: party.client("Cy"),
      outsiders: with_strangers([ann, bo]),
      () => party.depart_with(smuggler: "Cy"),
      () => party.depart_with(smuggler: "Di"),
    )

    for stop in 0..stops_passed {
      for name in party.names { play_at_the_back(party, name, stop) }
    }

    // Each of these seats is beside the fruit in just one of the worlds.
    for label in ["5C", "5D"] {
      probe = Server.turns.take_turn(party.code, stops_passed, 0, seat("1B"), seat(label))
      expect bo.post_call(probe).status() == 403
    }

    // The bus goes on without Bo and Di, and so without the smuggler in just one of the worlds.
    for name in ["Cy", "Ann"] { play_at_the_back(party, name, stops_passed) }
    party.leave_stragglers("Ann")

    // The scene ends halfway through the second stop or the vote, with the bell counting down.
    for name in ["Cy", "Ann"] {
      party.client(name).send(Server.chat.say(party.code, "It isn't me."))
      if stops_passed == 0 {
        play_at_the_back(party, name, 1)
      } else {
        party.tell(name, 1)
        party.vote(name, seat("5D"), suspect: "Di")
      }
    }

    party.ring_bell("Cy")
    for it in [ann, bo] { _ = it.send(Server.boarding.ride_again(finished.code)) }
  })
}

// In one world Bo is the accomplice, and Ed names 4C and then 3A. In the other it's Di, and he
// names another cover and then none. Everyone's public play is the same, and the scene ends
// mid-vote.
test "the innocents can't tell who the accomplice is, or anything about a cover" {
  set_time_limit(5m)
  two_worlds.run(play, worlds => {
    party = five_aboard()
    finished = finished_ride(party.on_another_bus())
    (ann, cy) = (party.client("Ann"), party.client("Cy"))
    _ = worlds.secretly_either(
      owner: party.client("Ed"),
      outsiders: with_strangers([ann, cy]),
      () => party.depart_with(smuggler: "Ed", fruit: "3C", accomplice: "Bo"),
      () => party.depart_with(smuggler: "Ed", fruit: "3C", accomplice: "Di"),
    )

    for client in [ann, cy] {
      probe = Server.turns.take_turn(party.code, 0, 0, seat("1A"), none, seat("4C"))
      expect client.post_call(probe).status() == 403
    }

    is_bo = party.view("Bo").secrets.plot is not none
    covers = if is_bo {
      [some("4C"), none, none, some("3A")]
    } else {
      [none, some("1A"), none, none]
    }

    for cover in covers { play_scripted_stop(party, cover) }
    for name in ["Bo", "Cy"] { party.tell(name, 0) }
    for name in ["Bo", "Di", "Cy"] { party.vote(name, seat("3A"), suspect: "Ed") }
    party.ring_bell("Cy")
    for it in [ann, cy] { _ = it.send(Server.boarding.ride_again(finished.code)) }
  })
}

// Bo smells 1 at stop 2 either way, and Ed's cover for stop 3 isn't his to see yet.
test "the accomplice can't tell where the fruit has slid, or the next stop's cover" {
  set_time_limit(5m)
  two_worlds.run(play, worlds => {
    party = ed_and_bo()
    (finished, bo) = (finished_ride(party.on_another_bus()), party.client("Bo"))
    (ed, own_seat) = (party.client("Ed"), seat("3B"))
    _ = worlds.secretly_either(
      owner: ed,
      outsiders: with_strangers([bo]),
      () => ed.post_call(
        Server.turns.take_turn(party.code, 0, 2, own_seat, seat("2C"), seat("4C"))
      ),
      () => ed.post_call(
        Server.turns.take_turn(party.code, 0, 2, own_seat, seat("3B"), seat("4C"))
      ),
    )

    for name in party.names[..4] { party.take_turn(name) }
    next_cover = if party.trail()[1] == seat("2C") { some(seat("5A")) } else { none }
    ed.send(Server.turns.take_turn(party.code, 1, 2, own_seat, seat("2B"), next_cover))
    _ = bo.send(Server.boarding.ride_again(finished.code))
  })
}

// This gives the standings something to count, and everyone a rematch to ask for. It also shows
// two_worlds a last whiff and a drive-on that were accepted, which it can't make up.
fn finished_ride(party: Party) -> Party {
  party.allow_last_whiff()
  party.depart()
  party.pass_stops(4)
  for name in party.names { party.tell(name, 0) }
  for name in party.names[..2] { party.vote(name, party.trail()[4]) }
  party.leave_stragglers(party.names[1], after: 5m)
  party
}

// The innocents also wait on a stranger's bus, where they can try the calls that are for boarding.
fn with_strangers(innocents: [TestClient]) -> List<TestClient> {
  other = Party(["Mal"])
  for innocent in innocents {
    innocent.send(Server.boarding.get_off(innocent.send(Server.boarding.board(other.code))))
    _ = innocent.send(Server.boarding.board(other.code))
  }

  innocents + [other.host(), anonymous()]
}

// They stay put. Cy's fruit starts under 5C and Di's under 5D, and each slides it between the two.
fn play_at_the_back(party: Party, name: Str, stop: Stop) {
  to_and_fro = if name == "Cy" { ["5D", "5C"] } else { ["5C", "5D"] }
  party.take_turn(name, announced: 1, slide_to: to_and_fro[stop % 2])
}
