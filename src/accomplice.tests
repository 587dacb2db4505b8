import test_tabs
import server/scenarios
import ../share/bus { seat }
import ./boarding
import ./main { play }
import ./party { Party }

with scenarios

const too_few = "An accomplice needs at least 5 passengers."

test "only the host switches the accomplice on, it needs five aboard, and a rematch keeps it"
    with test_tabs {
  play(() => {
    party = Party(["Ann", "Bo"])
    party.add_regulars(2)
    expect party.client("Bo").send(Server.boarding.set_accomplice(party.code, true)) fails e
      and e.kind is :forbidden

    (ann, bo) = (party.open("Ann"), party.open("Bo"))
    expect bo.is_disabled("An accomplice") and not ann.is_checked("An accomplice")
    ann.click("An accomplice")
    ann.click("Start the ride")
    expect ann.is_visible(too_few) and party.view("Bo").stage == :boarding

    ann.click("Add a regular")
    ann.click("Start the ride")
    expect party.host().send(Server.boarding.set_accomplice(party.code, false)) fails e
      and e.message == "The bus has already left."

    party.pass_stops(4)
    for name in party.names { party.vote(name, seat("2B")) }
    scenarios.wait(2s)
    bo.click("Ride again")
    expect bo.is_checked("An accomplice") and not bo.is_checked("One last whiff")
  })
}

test "a bus of under five can leave once the accomplice is switched off again" {
  play(() => {
    party = Party(["Ann"])
    party.allow_accomplice()
    for _ in 0..3 {
      expect party.depart() fails e and e.message == too_few
      party.add_regulars(1)
    }

    party.host().send(Server.boarding.set_accomplice(party.code, false))
    party.depart()
  })
}
