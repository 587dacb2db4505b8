import test_tabs { css }
import server/scenarios { becomes_true }
import ../share/bus { Reading, seat }
import ./chat
import ./main { play }
import ./page { is_drawn_on, seat_button }
import ./party { Party, on_the_road, smell_between }

with scenarios, test_tabs

test "the host can start once there are three passengers, and everyone's screen follows" {
  play(() => {
    expect Party(["Di", "Ed"]).open("Di").is_disabled("Start the ride")

    party = Party(["Ann", "Bo", "Cy"])
    bo = party.open("Bo")
    party.open("Ann").click("Start the ride")
    expect becomes_true(2s, () => bo.is_visible("Stop 1 of 4"))
  })
}

test "each ticket has its owner's role and true reading, and only one diagram has the fruit" {
  play(() => {
    party = on_the_road()
    party.pass_stops(1)
    (smuggler, fruit) = (party.smuggler(), party.trail()[1].label())
    for (name, own_seat) in [("Ann", "1A"), ("Bo", "5D"), ("Cy", "1D")] {
      (tab, reading) = (party.peek(name), smell_between(own_seat, fruit))
      distance = [
        "4 or more steps from",
        "3 steps from",
        "2 steps from",
        "1 step from",
        "right under",
      ]
      expect tab.texts(css(".whiff .smell")) == ["{reading}"]
      expect tab.has_text(css(".whiff"), "{distance[reading]} {own_seat}.")
      first_reading = smell_between(own_seat, party.trail()[0].label())
      expect tab.texts(css(".earlier > span")) == ["{first_reading} {own_seat}"]
      expect tab.has_text(css(".role"), "It's under {fruit}.") == (name == smuggler)
      expect tab.name_of(seat_button(fruit)).contains("the durian") == (name == smuggler)
      expect tab.is_visible(css(".fruit")) == (name == smuggler)
    }
  })
}

test "a ticket starts face down, and hiding it takes the fruit off the diagram" {
  play(() => {
    party = on_the_road()
    (tab, secret_parts) = (party.open(party.smuggler()), css(".fruit, .whiff, .role"))
    expect tab.count(secret_parts) == 0
    tab.click("Take a peek")
    expect tab.count(secret_parts) == 3
    tab.click("Hide")
    expect tab.count(secret_parts) == 0
  })
}

// Ann, in 2B, has the fruit under her seat, and is the last to play at the first stop.
fn with_ann_to_smuggle() -> Party {
  party = Party(["Ann", "Bo", "Cy"])
  party.assign_seat("Ann", "2B")
  _ = party.depart_with(smuggler: "Ann")
  for name in ["Bo", "Cy"] { party.take_turn(name) }
  party
}

const chosen = css(".controls [aria-pressed=true]")

test "hiding the ticket keeps the turn's choices, with the slide out of sight, until the turn is taken" {
  play(() => {
    party = with_ann_to_smuggle()
    tab = party.peek("Ann")
    tab.click("Announce 3")
    tab.type("Next seat", "4A")
    tab.click("Slide to 2C")
    tab.click("Hide")
    expect tab.count(css(".fruit, .slide")) == 0
    expect tab.texts(chosen) == ["3"] and tab.value("Next seat") == "4A"
    expect not tab.has_text(css(".controls"), "2C") and tab.name_of(seat_button("2C")) == "2C"

    tab.click("Take a peek")
    expect tab.texts(chosen) == ["3", "→ 2C"] and tab.value("Next seat") == "4A"
    tab.click("Take my turn")
    me = party.view("Ann").me
    expect me.turns[0].announced == 3 and me.seat == seat("4A") and party.trail()[1] == seat("2C")
    expect tab.is_visible("Stop 2 of 4") and tab.count(chosen) == 0 and tab.value("Next seat") == ""
  })
}

// What may happen on the smuggler's screen while they think.
type Event = announce(Reading) | slide(is_left: Bool) | move | hide | read_rules | message | bell
type Events = List<Event> where it.size <= 8

test "whatever happens during a turn, its choices stay" (events: Events) {
  set_time_limit(2m)
  play(() => {
    party = with_ann_to_smuggle()
    (tab, bo) = (party.peek("Ann"), party.client("Bo"))
    var reading = List<Text>(), slide = List<Text>(), next_seat = ""
    for event in events {
      match event {
        :announce(number) => {
          tab.click("Announce {number}")
          reading = ["{number}"]
        }
        :slide(is_left) => {
          tab.click(if is_left { "Slide to 2A" } else { "Slide to 2C" })
          slide = [if is_left { "← 2A" } else { "→ 2C" }]
        }
        :move => {
          tab.type("Next seat", "4A")
          next_seat = "4A"
        }
        :hide => for label in ["Hide", "Take a peek"] { tab.click(label) }
        :read_rules => for label in ["How to play", "Got it"] { tab.click(label) }
        :message => bo.send(Server.chat.say(party.code, "Well?"))
        :bell => party.ring_bell("Bo")
      }

      scenarios.wait(2s)
      expect tab.texts(chosen) == reading + slide and tab.value("Next seat") == next_seat
    }
  })
}

test "hidden choices are dropped if the bus goes on without their owner" {
  play(() => {
    party = with_ann_to_smuggle()
    tab = party.peek("Ann")
    for target in ["Announce 3", seat_button("4A"), "Slide to 2C", "Hide"] { tab.click(target) }
    party.leave_stragglers("Bo")
    expect becomes_true(2s, () => tab.is_visible("Stop 2 of 4"))
    tab.click("Take a peek")
    expect tab.count(chosen) == 0 and tab.value("Next seat") == ""
  })
}

test "the diagram shows announcements and moves, at this stop and at earlier ones" {
  play(() => {
    party = on_the_road()
    party.take_turn("Ann", announced: 3, move_to: "2B")
    party.take_turn("Bo", announced: 1)
    party.take_turn("Cy", announced: 0)
    party.take_turn("Ann", announced: 4)

    (cy, anns_rider) = (party.open("Cy"), css(".rider", showing: "Ann"))
    expect cy.texts(css(".route-sign [aria-current]")) == ["Temple Street"]
    expect cy.is_visible("2B, Ann says 4") and cy.is_visible("5D, Bo")
    expect cy.texts(css(".speech")) == ["4"]
    expect is_drawn_on(cy, anns_rider, "2B")

    cy.click(css("[role=tab]", text: "Stop 1"))
    expect cy.is_visible("1A, Ann says 3") and cy.is_visible("2B, Ann is moving here")
    expect cy.texts(css(".speech")) == ["3", "1", "0"]
    expect is_drawn_on(cy, anns_rider, "1A")
    expect party.peek("Ann").has_text(css(".earlier"), "1A")
  })
}

test "a passenger lies and changes seats, even though the reply is lost" {
  play(() => {
    party = on_the_road()
    name = party.innocents()[0]
    tab = party.peek(name)
    expect tab.is_disabled("Take my turn") and tab.is_disabled(seat_button("1A"))
    expect not tab.is_visible(css(".slide"))

    lie = (party.view(name).secrets.readings[0] + 2) % 5
    tab.click("Announce {lie}")
    tab.click(seat_button("3C"))
    expect tab.value("Next seat") == "3C"
    tab.set_network(:lost_reply(1))
    tab.click("Take my turn")
    scenarios.wait(10s)

    me = party.view(name).me
    expect me.turns.size == 1 and me.turns[0].announced == lie and me.seat.label() == "3C"
    expect tab.is_visible("Waiting for {party.names.filter(it => it != name).join(", ")}")
  })
}

test "the smuggler has to pick a slide, and the next stop starts with a fresh form" {
  play(() => {
    party = on_the_road()
    for name in party.innocents() { party.take_turn(name) }
    (tab, ways) = (party.peek(party.smuggler()), party.trail()[0].neighbors())
    tab.click("Announce 0")
    tab.type("Next seat", "3B")
    expect tab.is_disabled("Take my turn") and tab.count(css(".slide")) == ways.size
    from = party.trail()[0]
    for way in ways {
      arrow = [["", "↑", ""], ["←", "", "→"], ["", "↓", ""]][way.row - from.row + 1][way.column
        - from.column
        + 1]
      expect tab.texts(css(".slide")).has("{arrow} {way.label()}")
    }

    expect not tab.is_visible("Cover") and not tab.is_visible(css(".cover"))
    tab.click("Slide to {ways[1].label()}")
    tab.click("Take my turn")

    expect tab.is_visible("Stop 2 of 4") and tab.has_text(css(".role"), "under {ways[1].label()}")
    expect tab.is_disabled("Take my turn") and tab.value("Next seat") == ""
    expect tab.has_text(css(".whiff"), "3B.")

    party.take_turn(party.smuggler())
    next = party.trail()[2].label()
    expect becomes_true(2s, () => tab.has_text(css(".role"), "It will slide to {next}"))
  })
}

test "someone whose seat is taken while they think is told so, and picks again" {
  play(() => {
    party = on_the_road()
    [slow, quick] = party.innocents() else never
    tab = party.peek(slow)
    tab.click("Announce 1")
    tab.click(seat_button("3C"))
    party.take_turn(quick, move_to: "3C")
    scenarios.wait(2s)
    tab.click("Take my turn")
    expect tab.is_visible("{quick} has taken 3C. Pick another seat, or stay put.")
    tab.click(seat_button("4C"))
    tab.click("Take my turn")
    expect party.view(slow).me.seat.label() == "4C"
  })
}
