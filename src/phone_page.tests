import test_tabs { BrowserTab, css }
import server/scenarios { becomes_true }
import ../share/bus { seat }
import ./main { play }
import ./page { is_hidden }
import ./party { Party, cy_smuggles, ed_and_bo, play_scripted_stop, play_scripted_turn }

with scenarios, test_tabs

const shortcut = css(".to-turn")

fn on_a_phone(party: Party, name: Str) -> BrowserTab {
  tab = party.open(name)
  tab.resize(390, 800)
  scenarios.wait(1s)
  tab
}

fn is_on_screen(tab: BrowserTab, target: Str) -> Bool {
  if not tab.is_visible(target) { return false }
  box = tab.bounding_box(target)
  box.y >= 0.0 and box.y + box.height <= 800.0
}

test "one button leads every role to their turn, hidden or face up, and goes once it's taken" {
  set_time_limit(2m)
  play(() => {
    party = ed_and_bo()
    spot = on_a_phone(party, "Cy").bounding_box(shortcut)
    for name in ["Ann", "Bo", "Ed"] {
      tab = on_a_phone(party, name)
      expect is_on_screen(tab, "Go to your turn") and tab.bounding_box(shortcut) == spot

      for is_peeking in [false, true] {
        if is_peeking { tab.click("Take a peek") }
        expect not is_on_screen(tab, "Announce 0") and tab.bounding_box(shortcut) == spot
        tab.click("Go to your turn")
        expect becomes_true(2s, () => not tab.is_visible(shortcut))
        expect is_on_screen(tab, "Announce 0") and is_on_screen(tab, "Take my turn")
        expect tab.is_visible(css(".role")) == is_peeking

        tab.scroll_by(css("#turn"), 0.0, -2000.0)
        expect becomes_true(2s, () => is_on_screen(tab, shortcut))
      }

      play_scripted_turn(party, name)
      expect becomes_true(2s, () => not tab.is_visible(shortcut))
    }
  })
}

test "someone on a phone is led to the form, and plays there without a peek" {
  play(() => {
    party = cy_smuggles()
    tab = on_a_phone(party, "Bo")
    tab.click("Go to your turn")
    expect becomes_true(2s, () => not tab.is_visible(shortcut))
    expect is_on_screen(tab, "Announce 0") and is_on_screen(tab, "Take my turn") and is_hidden(tab)

    tab.scroll_by(css("#turn"), 0.0, -2000.0)
    expect becomes_true(2s, () => is_on_screen(tab, shortcut))
    for target in ["Go to your turn", "Announce 0", "Take my turn"] { tab.click(target) }
    tab.scroll_by(css(".logbook"), 0.0, -2000.0)
    scenarios.wait(2s)
    expect tab.is_visible("Waiting for Ann, Cy") and not tab.is_visible(shortcut) and is_hidden(tab)
  })
}

test "at the vote it leads to the form, and stays until the vote is cast, clear of the bell" {
  play(() => {
    party = ed_and_bo()
    for _ in 0..4 { play_scripted_stop(party) }
    tab = on_a_phone(party, "Bo")
    party.vote("Ann", seat("3C"))
    party.ring_bell("Ann")
    scenarios.wait(2s)
    expect is_on_screen(tab, "Go to your vote")
    expect not tab.bounding_box(css(".toast")).overlaps(tab.bounding_box(shortcut))

    tab.click(shortcut)
    expect becomes_true(2s, () => not tab.is_visible(shortcut))
    expect is_on_screen(tab, "Cast my vote") and is_on_screen(tab, "Tell my last whiff")
    party.tell("Bo", 0)
    tab.scroll_by(css("#turn"), 0.0, -2000.0)
    expect becomes_true(2s, () => is_on_screen(tab, shortcut))
    party.vote("Bo", seat("3A"))
    expect becomes_true(2s, () => not tab.is_visible(shortcut))
  })
}

test "a wide screen that shows the form has no such button" {
  play(() => {
    party = ed_and_bo()
    tab = if each(false, true) { party.peek("Ann") } else { party.open("Ann") }
    expect becomes_true(2s, () => is_on_screen(tab, "Announce 0") and not tab.is_visible(shortcut))
  })
}

test "the logbook fits across a phone, with the Depot's column, long names and both badges" {
  play(() => {
    party = Party(["Wilhelmina Marie"])
    party.add_regulars(9)
    party.allow_last_whiff()
    party.allow_accomplice()
    party.depart()
    party.pass_stops(4)
    party.vote(party.names[0], seat("3C"))
    tab = on_a_phone(party, party.names[0])
    (card, table) = (tab.bounding_box(css(".logbook h2")), tab.bounding_box(css(".logbook table")))
    expect table.x + table.width <= card.x + card.width + 0.5
  })
}

test "a last whiff on the bus doesn't hide the votes for its seat" {
  play(() => {
    party = ed_and_bo()
    for _ in 0..4 { play_scripted_stop(party) }
    party.tell("Cy", 2)
    party.vote("Ann", seat("1C"))
    tab = on_a_phone(party, "Di")
    expect not tab.bounding_box(css(".speech")).overlaps(tab.bounding_box(css(".tally")))
  })
}
