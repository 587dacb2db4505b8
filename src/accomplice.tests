import test_tabs { css }
import server/scenarios
import ../share/bus { seat }
import ./boarding
import ./main { play }
import ./page { logbook_column }
import ./party { Party, ed_and_bo, play_scripted_stop }
import ./standings

with scenarios

const too_few = "An accomplice needs at least 5 passengers."

test "only the host switches the accomplice on, it needs five aboard, and a rematch keeps it"
    with test_tabs {
  play(() => {
    party = Party(["Ann", "Bo"])
    party.add_regulars(2)
    expect party.client("Bo").send(Server.boarding.set_accomplice(party.code, true)) fails e
      and e.kind is :forbidden

    (ann, bo) = (party.open("Ann"), party.open("Bo"))
    expect bo.is_disabled("An accomplice") and not ann.is_checked("An accomplice")
    ann.click("An accomplice")
    ann.click("Start the ride")
    expect ann.is_visible(too_few) and party.view("Bo").stage == :boarding

    ann.click("Add a regular")
    ann.click("Start the ride")
    expect party.host().send(Server.boarding.set_accomplice(party.code, false)) fails e
      and e.message == "The bus has already left."

    party.pass_stops(4)
    for name in party.names { party.vote(name, seat("2B")) }
    scenarios.wait(2s)
    bo.click("Ride again")
    expect bo.is_checked("An accomplice") and not bo.is_checked("One last whiff")
  })
}

test "a bus of under five can leave once the accomplice is switched off again" {
  play(() => {
    party = Party(["Ann"])
    party.allow_accomplice()
    for _ in 0..3 {
      expect party.depart() fails e and e.message == too_few
      party.add_regulars(1)
    }

    party.host().send(Server.boarding.set_accomplice(party.code, false))
    party.depart()
  })
}

test "each of five is the accomplice about a fifth of the time, and never while smuggling" {
  set_time_limit(5m)
  play(() => {
    friends = Party(["Ann", "Bo"])
    places = List.filled_by(180, _ => {
      scenarios.wait(2m)  // An account can only try 60 codes an hour.
      party = friends.on_another_bus()
      party.add_regulars(3)
      party.allow_accomplice()
      party.depart()
      party.pass_stops(4)
      for name in party.names { party.vote(name, seat("2B")) }
      seen = party.view("Ann")
      durian = seen.secrets.durian else never
      expect durian.accomplice_id != durian.smuggler_id
      seen.passengers.find_where(it => it.id == durian.accomplice_id) else never
    })

    // A fair lot falls outside these bounds less than once in 100,000 tries.
    for place in 0..5 { expect 13 <= places.count(it => it == place) <= 62 }
  })
}

// ## One ride, with both house rules on

test "the two are shown each other, and the accomplice isn't shown the fruit" with test_tabs {
  play(() => {
    party = ed_and_bo()
    (ann, bo, ed) = (party.peek("Ann"), party.peek("Bo"), party.peek("Ed"))
    expect bo.has_text(css(".role"), "You're the accomplice. Ed is the smuggler.")
    expect bo.texts(css(".whiff .smell")) == ["2"] and bo.count(css(".fruit, .slide")) == 0
    expect ed.has_text(css(".role"), "Bo is your accomplice.")
    expect ann.has_text(css(".role"), "You're an innocent passenger.")
    expect party.view("Bo").secrets.durian is none and party.view("Ann").secrets.plot is none

    bo.click("Hide")
    expect not bo.screen().lower_ascii().contains("accomplice")
  })
}

test "the accomplice wins with the smuggler, and gains neither a getaway nor a naming"
    with test_tabs {
  play(() => {
    party = ed_and_bo()
    for _ in 0..4 { play_scripted_stop(party) }
    for (name, choice, suspect) in [("Ann", "3C", "Ed"), ("Bo", "3A", "Ed"), ("Cy", "3C", "Bo")] {
      party.vote(name, seat(choice), suspect: suspect)
    }

    party.vote("Ed", seat("3A"))
    is_found = each(true, false)
    party.vote("Di", seat(if is_found { "3C" } else { "3A" }))
    expect party.names.map(it => party.view(it).is_win == is_found)
      == [true, false, true, true, false]

    cy = party.open("Cy")
    expect cy.has_text(css(".verdict"), "Bo was the accomplice. They had no cover.")
    expect cy.is_visible("Ann knew it all along.")
    expect logbook_column(cy, 1).map(it => it.contains("Accomplice"))
      == party.names.map(it => it == "Bo")

    rows = party.host().send(Server.standings.among_friends())
    expect rows.map(it => "{it.name} {it.wins} {it.getaways} {it.unmaskings}")
      == if is_found {
        ["Ann 1 0 1", "Bo 0 0 0", "Cy 1 0 0", "Di 1 0 0", "Ed 0 0 0"]
      } else {
        ["Ann 0 0 1", "Bo 1 0 0", "Cy 0 0 0", "Di 0 0 0", "Ed 1 1 0"]
      }
  })
}
