import test_tabs { css }
import server/scenarios { becomes_true }
import ../share/bus { seat }
import ./main { play }
import ./page { is_hidden }
import ./party { Party, cy_smuggles, ed_and_bo, play_scripted_stop, play_scripted_turn }
import ./phone { Phone }

with scenarios, test_tabs

const shortcut = css(".to-turn")

test "one button leads every role to their turn, hidden or face up, and goes once it's taken" {
  set_time_limit(2m)
  play(() => {
    party = ed_and_bo()
    spot = Phone(party, "Cy").tab.bounding_box(shortcut)
    for name in ["Ann", "Bo", "Ed"] {
      phone = Phone(party, name)
      expect phone.has_in_sight("Go to your turn") and phone.tab.bounding_box(shortcut) == spot

      for is_peeking in [false, true] {
        if is_peeking { phone.tab.click("Take a peek") }
        expect not phone.has_in_sight("Announce 0") and phone.tab.bounding_box(shortcut) == spot
        phone.tab.click("Go to your turn")
        expect becomes_true(2s, () => not phone.tab.is_visible(shortcut))
        expect phone.has_in_sight("Announce 0") and phone.has_in_sight("Take my turn")
        expect phone.tab.is_visible(css(".role")) == is_peeking

        phone.tab.scroll_by(css("#turn"), 0.0, -2000.0)
        expect becomes_true(2s, () => phone.has_in_sight(shortcut))
      }

      play_scripted_turn(party, name)
      expect becomes_true(2s, () => not phone.tab.is_visible(shortcut))
    }
  })
}

test "someone on a phone is led to the form, and plays there without a peek" {
  play(() => {
    party = cy_smuggles()
    phone = Phone(party, "Bo")
    phone.tab.click("Go to your turn")
    expect becomes_true(2s, () => not phone.tab.is_visible(shortcut))
    expect phone.has_in_sight("Announce 0")
      and phone.has_in_sight("Take my turn")
      and is_hidden(phone.tab)

    phone.tab.scroll_by(css("#turn"), 0.0, -2000.0)
    expect becomes_true(2s, () => phone.has_in_sight(shortcut))
    for target in ["Go to your turn", "Announce 0", "Take my turn"] { phone.tab.click(target) }
    phone.tab.scroll_by(css(".logbook"), 0.0, -2000.0)
    scenarios.wait(2s)
    expect phone.tab.is_visible("Waiting for Ann, Cy")
      and not phone.tab.is_visible(shortcut)
      and is_hidden(phone.tab)
  })
}

test "at the vote it leads to the form, and stays until the vote is cast, clear of the bell" {
  play(() => {
    party = ed_and_bo()
    for _ in 0..4 { play_scripted_stop(party) }
    phone = Phone(party, "Bo")
    party.vote("Ann", seat("3C"))
    party.ring_bell("Ann")
    scenarios.wait(2s)
    expect phone.has_in_sight("Go to your vote")
    expect not phone.tab.bounding_box(css(".toast")).overlaps(phone.tab.bounding_box(shortcut))

    phone.tab.click(shortcut)
    expect becomes_true(2s, () => not phone.tab.is_visible(shortcut))
    expect phone.has_in_sight("Cast my vote") and phone.has_in_sight("Tell my last whiff")
    party.tell("Bo", 0)
    phone.tab.scroll_by(css("#turn"), 0.0, -2000.0)
    expect becomes_true(2s, () => phone.has_in_sight(shortcut))
    party.vote("Bo", seat("3A"))
    expect becomes_true(2s, () => not phone.tab.is_visible(shortcut))
  })
}

test "a wide screen that shows the form has no such button" {
  play(() => {
    party = ed_and_bo()
    tab = if each(false, true) { party.peek("Ann") } else { party.open("Ann") }
    (width, height) = (1280, 800)
    tab.resize(width, height)
    expect becomes_true(2s, () => not tab.is_visible(shortcut))
    reading = tab.bounding_box("Announce 0")
    expect reading.y >= 0.0 and reading.y + reading.height <= F64(height)
  })
}

test "the logbook fits across a phone, with the Depot's column, long names and both badges" {
  play(() => {
    party = Party(["Wilhelmina Marie"])
    party.add_regulars(9)
    party.allow_last_whiff()
    party.allow_accomplice()
    party.depart()
    party.pass_stops(4)
    party.vote(party.names[0], seat("3C"))
    tab = Phone(party, party.names[0]).tab
    (card, table) = (tab.bounding_box(css(".logbook h2")), tab.bounding_box(css(".logbook table")))
    expect table.x + table.width <= card.x + card.width + 0.5
  })
}

test "a last whiff on the bus doesn't hide the votes for its seat" {
  play(() => {
    party = ed_and_bo()
    for _ in 0..4 { play_scripted_stop(party) }
    party.tell("Cy", 2)
    party.vote("Ann", seat("1C"))
    tab = Phone(party, "Di").tab
    expect not tab.bounding_box(css(".speech")).overlaps(tab.bounding_box(css(".tally")))
  })
}
