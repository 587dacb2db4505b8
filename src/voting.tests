import tasks
import server/scenarios
import ../share/bus { seat }
import ../share/passenger { Vote }
import ./main { play }
import ./party { Party, is_about_a_third, joined, on_the_road }
import ./ride { sample_ride }
import ./turns

test "the passengers win if most of them pick the fruit's last seat" with scenarios {
  play(() => {
    party = on_the_road()
    party.pass_stops(4)
    (smuggler, innocents, trail) = (party.smuggler(), party.innocents(), party.trail())
    for name in innocents { party.vote(name, trail[4]) }
    expect party.view(innocents[0]).secrets.durian is none
    expect party.view(innocents[0]).is_win is none

    party.vote(smuggler, trail[3])
    for name in party.names {
      seen = party.view(name)
      expect seen.stage == :over(trail[4]) and seen.secrets.durian?.trail == trail
      expect seen.is_win == (name != smuggler)
    }
  })
}

test "the smuggler wins if everyone at once picks where the fruit was before its last slide"
    with scenarios {
  play(() => {
    party = on_the_road()
    party.pass_stops(4)
    (smuggler, bare) = (party.smuggler(), party.trail()[3])
    replies =
      tasks.map_index(3, i => party.clients[i].post_call(Server.turns.vote(party.code, bare, none)))
    expect replies.all(it => it.status() == 200)
    for name in party.names { expect party.view(name).is_win == (name == smuggler) }
  })
}

test "a vote is refused if it's early, repeated, late, a stranger's or has a bad suspect"
    with scenarios {
  play(() => {
    (party, choice) = (on_the_road(), seat("2B"))
    party.pass_stops(3)
    expect party.vote("Ann", choice) fails e and e.message == "The vote isn't open."

    party.pass_stops(1)
    expect joined("Mal").send(Server.turns.vote(party.code, choice, none)) fails e
      and e.kind is :not_found
    for suspect_id in [party.id("Ann"), "nobody"] {
      expect party.host().send(Server.turns.vote(party.code, choice, suspect_id)) fails e
        and e.message == "Your suspect has to be someone else on this bus."
    }

    party.vote("Ann", choice, suspect: "Bo")
    expect party.vote("Ann", choice) fails e and e.message == "You've already voted."
    for name in ["Bo", "Cy"] { party.vote(name, choice) }
    expect party.vote("Ann", choice) fails e and e.message == "The vote isn't open."
  })
}

test "a tie may go to any of the tied seats, and to no other" {
  searched = List.filled_by(100, _ => {
    var ride = sample_ride(:voting)
    for i, label in ["1A", "3C", "5D"] {
      ride.passengers[i].vote = Vote { seat: seat(label), suspect_id: none }
    }

    ride.drive_on_if_ready()
    if ride.stage is :over(chosen) { chosen.label() } else { "none" }
  })

  expect Set.of(searched) == Set.of<Text>(["1A", "3C", "5D"])
}

// Ann has the fruit, and slides it to and fro, so that it ends under her seat, 3C.
fn take_fruit_to_3c(party: Party) {
  party.assign_seat("Ann", "3C")
  _ = party.depart_with(smuggler: "Ann")
  for label in ["3B", "3C", "3B", "3C"] {
    for name in party.names { party.take_turn(name, slide_to: label) }
  }
}

test "each of three tied seats is searched as often, though one has the fruit" with scenarios {
  set_time_limit(5m)
  play(() => {
    is_ended_by_bell = each(false, true)
    friends = Party(if is_ended_by_bell { ["Ann", "Bo", "Cy", "Di"] } else { ["Ann", "Bo", "Cy"] })
    tied = ["1A", "3C", "5D"].map(it => seat(it))
    endings = List.filled_by(180, _ => {
      scenarios.wait(2m)  // An account can only try 60 codes an hour.
      party = friends.on_another_bus()
      take_fruit_to_3c(party)
      for place, choice in tied { party.vote(party.names[place], choice) }
      if is_ended_by_bell { party.leave_stragglers("Ann") }

      party.view("Bo").stage
    })

    for choice in tied {
      expect is_about_a_third(endings.count(it => it == :over(choice)))
    }
  })
}
