import test_tabs { css }
import server/scenarios { becomes_true }
import ../share/bus { seat }
import ./main { play }
import ./page { is_drawn_on, logbook_column, seat_button }
import ./party { Party, after_stops, on_the_road, smell_between }

with scenarios, test_tabs

test "a vote on the diagram catches the smuggler, and everyone is shown the fruit's trail" {
  play(() => {
    party = on_the_road()
    party.pass_stops(4)
    [first, second] = party.innocents() else never
    (smuggler, trail) = (party.smuggler(), party.trail())
    (fruit, bare) = (trail[4].label(), trail[3].label())
    party.vote(smuggler, trail[3], suspect: first)
    party.vote(first, trail[4], suspect: second)

    (tab, smugglers_tab) = (party.open(second), party.open(smuggler))
    expect tab.is_disabled("Cast my vote") and not tab.is_visible(css(".fruit"))
    tab.click(seat_button(fruit))
    tab.type("Suspect", smuggler)
    tab.click("Cast my vote")
    expect tab.texts(css(".verdict p, .verdict h2")) == [
      "You win!",
      "{smuggler} is caught!",
      "The conductor searched {fruit}, and there was the durian.",
      "{second} knew it all along.",
    ]
    expect tab.name_of(seat_button(fruit)).ends_with("2 votes, searched, the durian")
    expect tab.name_of(seat_button(bare)).ends_with("1 vote")
    expect tab.texts(css(".tally")).sorted() == ["1", "2"]
    expect tab.texts(css(".searched > :first-child")) == [fruit]
    expect becomes_true(2s, () => smugglers_tab.is_visible("You lose"))

    for stop in 0..4 {
      tab.click(css("[role=tab]", text: "Stop {stop + 1}"))
      expect tab.name_of(seat_button(trail[stop].label())).ends_with("the durian")
      expect is_drawn_on(tab, css(".fruit"), trail[stop].label())
    }
  })
}

test "a bare seat lets the smuggler get away" {
  play(() => {
    party = on_the_road()
    party.pass_stops(4)
    (smuggler, trail) = (party.smuggler(), party.trail())
    for name in party.names { party.vote(name, trail[3]) }
    expect party.open(smuggler).texts(css(".verdict p, .verdict h2")) == [
      "You win!",
      "{smuggler} got away with it!",
      "The conductor searched {trail[3].label()}, but the durian was under {trail[4].label()}.",
      "Nobody named the smuggler.",
    ]
  })
}

test "a tie is explained" {
  play(() => {
    party = on_the_road()
    party.pass_stops(4)
    for name in party.names { party.vote(name, party.view(name).me.seat) }
    expect party.open("Ann").has_text(css(".verdict"), "The vote was tied, so lots were drawn.")
  })
}

test "there's a reading at the vote only if the host has chosen the house rule" {
  play(() => {
    (party, is_on) = (Party(["Ann", "Bo", "Cy"]), each(false, true))
    if is_on { party.open("Ann").click("One last whiff") }
    party.depart()
    party.pass_stops(3)
    expect party.view("Bo").secrets.readings.size == 4
    party.take_turn("Bo", move_to: "2B")
    for name in ["Ann", "Cy"] { party.take_turn(name) }

    reading = smell_between("2B", party.trail()[4].label())
    shown = party.peek("Bo").texts(css(".whiff .smell"))
    expect if is_on { shown == ["{reading}"] } else { shown.is_empty() }
    expect party.open("Bo").is_visible("Tell my last whiff") == is_on
  })
}

test "a last whiff is shown to the others at once, and marked after the search if it was false" {
  play(() => {
    party = after_stops(4)
    (ann, bo, cy) = (party.open("Ann"), party.open("Bo"), party.open("Cy"))
    (anns, bos) = (party.view("Ann").secrets.readings[4], party.view("Bo").secrets.readings[4])
    lie = (anns + 1) % 5
    expect ann.is_disabled("Tell my last whiff")
    ann.click("Announce {lie}")
    ann.click("Tell my last whiff")
    expect not ann.is_visible("Tell my last whiff") and ann.is_visible("Cast my vote")
    expect becomes_true(2s, () => logbook_column(bo, 6) == ["{lie} 1A", "–", "–"])
    expect bo.is_visible("1A, Ann says {lie}") and bo.texts(css(".speech")) == ["{lie}"]

    party.tell("Bo", bos)
    party.vote("Cy", seat("2B"))
    expect becomes_true(2s, () => not cy.is_visible("Tell my last whiff"))
    for name in ["Ann", "Bo"] { party.vote(name, seat("2B")) }
    scenarios.wait(2s)
    expect logbook_column(cy, 6) == ["{lie} 1A really {anns}", "{bos} 5D", "–"]
    expect logbook_column(cy, 7) == ["2B", "2B", "2B"]
  })
}
