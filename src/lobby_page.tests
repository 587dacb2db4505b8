import test_tabs { css }
import server/scenarios { becomes_true }
import ./main { play }
import ./page { seat_button }
import ./party { Party }

with scenarios, test_tabs

test "the host seats a friend on the diagram, and the friend sees it" {
  play(() => {
    party = Party(["Ann", "Bo"])
    (ann, bo) = (party.open("Ann"), party.open("Bo"))
    ann.click("5D, Bo")
    expect ann.is_visible("Now pick a seat for Bo.")
    ann.click(seat_button("2C"))
    expect becomes_true(2s, () => bo.name_of(seat_button("2C")) == "2C, Bo")
    expect bo.texts(css(".list small")) == ["Seat 1A", "Seat 2C"]
    expect bo.attribute(css(".rider.me"), "style") == "left: 65%; top: 30%;"
    expect bo.is_disabled("1A, Ann") and not bo.is_visible("Cancel ride")
  })
}

test "one friend gets off, one is taken off, and the host cancels on the last" {
  play(() => {
    party = Party(["Ann", "Bo", "Cy", "Di"])
    (ann, bo, di) = (party.open("Ann"), party.open("Bo"), party.open("Di"))
    ann.click("Take Cy off the bus")
    bo.click("Get off")
    expect bo.address() == "/"
    scenarios.wait(2s)
    expect ann.is_visible("2 of 10")

    ann.click("Cancel ride")
    ann.click("Yes, cancel it")
    expect ann.address() == "/"
    expect becomes_true(5s, () => di.has_text(css("body"), "It may have been canceled"))
  })
}

test "each house rule has its own switch, which the others see and can't use" {
  play(() => {
    party = Party(["Ann", "Bo"])
    (ann, bo) = (party.open("Ann"), party.open("Bo"))
    expect bo.texts(css(".controls label > :not(input)")) == [
      "House rule: one last whiff",
      "Everyone sniffs once more before the vote, and may tell the others.",
      "House rule: an accomplice",
      "The smuggler gets a secret partner, on a bus of 5 or more. Try both rules together.",
    ]

    // The host's switch doesn't wait for the server.
    (chosen, other) = each(("One last whiff", "An accomplice"), ("An accomplice", "One last whiff"))
    ann.set_network(:offline)
    ann.click(chosen)
    expect ann.is_checked(chosen) and not ann.is_checked(other) and not bo.is_checked(chosen)
    ann.set_network(:ok)
    expect becomes_true(10s, () => bo.is_checked(chosen))
    expect bo.is_disabled(chosen) and not bo.is_checked(other)
  })
}
