import calls { ExportCall }
import tasks
import test_tabs { css }
import server/scenarios { TestClient, becomes_true }
import ../share/bus { seat }
import ./boarding
import ./main { play }
import ./party { Party, joined, on_the_road }

with scenarios

test "friends who all ask for a rematch at once end up on one bus, and a stranger doesn't" {
  play(() => {
    party = on_the_road()
    again = Server.boarding.ride_again(party.code)
    expect party.host().send(again) fails e and e.message == "This ride isn't over yet."

    party.play_out(is_found: true)
    codes = tasks.map_index(3, i => party.clients[i].send(again))
    expect Set.of(codes).size == 1 and codes[0] != party.code
    expect joined("Mal").send(again) fails e and e.kind is :not_found
    expect Party { ..party, code: codes[0] }.seating().size == 3
  })
}

test "a rematch keeps the regulars and the house rule, and is offered to the others"
    with test_tabs {
  play(() => {
    party = Party(["Ann", "Bo"])
    party.add_regulars(1)
    party.allow_last_whiff()
    party.depart()
    party.pass_stops(4)
    for name in party.names { party.vote(name, seat("1A")) }

    // One that's been canceled doesn't stand in the way of another.
    party.host()
      .send(Server.boarding.cancel(party.host().send(Server.boarding.ride_again(party.code))))

    (ann, bo) = (party.open("Ann"), party.open("Bo"))
    bo.click("Ride again")
    expect bo.is_checked("One last whiff") and bo.is_visible("Take Auntie Mei off the bus")
    scenarios.wait(2s)
    ann.click("Join the next ride")
    expect ann.address() == bo.address() and ann.is_visible("3 of 10")
  })
}

test "someone who has used up their tries at a code can still join the rematch" with test_tabs {
  play(() => {
    party = on_the_road()
    party.play_out(is_found: true)
    ann = party.open("Ann")
    ann.click("Ride again")
    code = ann.texts(css(".ride-code"))[0]

    // Boarding the first ride was one of Bo's 60 tries.
    for guess in 0..59 {
      expect party.client("Bo").send(Server.boarding.board("{guess}")) fails e
        and e.message == "No bus has that code."
    }

    bo = party.client("Bo").open_tab("/")
    bo.type("Ride code", code)
    bo.click("Board")
    expect bo.is_visible("You've tried too many codes. Try again in an hour.")

    bo.visit("/rides/{party.code}")
    bo.click("Join the next ride")
    expect bo.address() == "/rides/{code}"
    expect Party { ..party, code }.seating() == ["Ann 1A", "Bo 5D"]
  })
}

test "once a rematch has left without someone, they can host one of their own" with test_tabs {
  play(() => {
    party = on_the_road()
    party.play_out(is_found: true)
    again = Server.boarding.ride_again(party.code)
    rematch = Party { ..party, code: party.host().send(again) }
    expect party.client("Bo").send(again) == rematch.code
    cy = party.open("Cy")
    expect cy.is_visible("Join the next ride")

    rematch.add_regulars(1)
    rematch.depart()
    expect becomes_true(2s, () => not cy.is_visible("Join the next ride"))
    cy.click("Ride again")
    third = Party { ..party, code: cy.texts(css(".ride-code"))[0] }.view("Cy")
    expect third.code != party.code and third.code != rematch.code and third.is_host
    expect third.passengers.map(it => "{it.name} {it.seat.label()}") == ["Cy 1A"]
  })
}

// Opens a ride whose code is BBBBBB.
fn open_with_first_code(client: TestClient, call: ExportCall<Text>) -> Text {
  for _ in 0..6 { Random.below.answer_next(0) }
  client.send(call)
}

test "a stranger's ride that gets a canceled rematch's code isn't offered as the rematch" {
  play(() => {
    (party, stranger) = (on_the_road(), joined("Mal"))
    party.play_out(is_found: true)
    again = Server.boarding.ride_again(party.code)
    code = open_with_first_code(party.host(), again)
    party.host().send(Server.boarding.cancel(code))
    expect open_with_first_code(stranger, Server.boarding.host()) == code

    expect not party.view("Bo").has_open_rematch
    expect party.client("Bo").send(again) != code
  })
}
