// Taking a turn with the ticket hidden.
import test_tabs { BrowserTab, css }
import server/scenarios { becomes_true }
import ../share/bus { seat }
import ./bell
import ./logbook_page { logbook_column }
import ./main { play }
import ./party { Party, seat_button }

with scenarios, test_tabs

// Ann is in 1A, Bo in 5D and Cy in 1D. Cy has the fruit, which is under 1C.
pub fn cy_smuggles() -> Party {
  party = Party(["Ann", "Bo", "Cy"])
  Random.below.answer_next(2)
  Random.below.answer_next(0)
  party.depart()
  expect party.smuggler() == "Cy" and party.trail() == [seat("1C")]
  party
}

pub fn is_hidden(tab: BrowserTab) -> Bool {
  tab.is_visible("Take a peek") and tab.count(css(".role, .whiff, .fruit, .slide, .notebook")) == 0
}

// Returns what's pressed in the form, and then the seat that's picked, or "" for staying put.
fn choices(tab: BrowserTab) -> List<Text> {
  tab.texts(css(".controls [aria-pressed=true]")) + [tab.value("Next seat")]
}

test "someone who never peeks announces a reading and stays put, and the search shows the lie" {
  play(() => {
    party = cy_smuggles()
    (ann, bo) = (party.open("Ann"), party.open("Bo"))
    expect ann.texts(css(".reading")) == ["0", "1", "2", "3", "4"]
    expect choices(ann) == [""] and ann.is_disabled("Take my turn")
    ann.click("Announce 3")
    ann.click("Take my turn")
    expect becomes_true(2s, () => bo.is_visible("1A, Ann says 3"))
    expect logbook_column(bo, 2) == ["3 1A", "…", "…"] and party.seating()[0] == "Ann 1A"
    expect not ann.is_visible("Take my turn") and is_hidden(ann)

    for name in ["Bo", "Cy"] { party.take_turn(name) }
    party.pass_stops(3)
    for name in party.names { party.vote(name, seat("3C")) }
    expect becomes_true(2s, () => logbook_column(bo, 2)[0] == "3 1A really 2")
  })
}

test "the reading and the seat are kept as the ticket is turned either way, until the next stop" {
  play(() => {
    party = cy_smuggles()
    ann = party.peek("Ann")
    ann.click("Announce 2")
    ann.type("Next seat", "2A")
    ann.click("Hide")
    expect choices(ann) == ["2", "2A"]
    for label in ["Announce 1", "Take a peek"] { ann.click(label) }
    expect choices(ann) == ["1", "2A"]
    for label in ["Hide", "Take my turn"] { ann.click(label) }

    for name in ["Bo", "Cy"] { party.take_turn(name) }
    expect becomes_true(2s, () => ann.is_visible("Stop 2 of 4"))
    expect logbook_column(ann, 2)[0] == "1 1A" and ann.is_visible("2A, Ann") and is_hidden(ann)
    expect choices(ann) == [""] and ann.texts(css("#turn option"))[0] == "Stay in 2A"
  })
}

test "a refusal keeps the choices, and leaves the ticket hidden, even for the smuggler" {
  play(() => {
    (party, name) = (cy_smuggles(), each("Ann", "Cy"))
    tab = party.open(name)
    for target in ["Announce 2", seat_button("2A")] { tab.click(target) }
    party.take_turn("Bo", move_to: "2A")
    scenarios.wait(2s)
    tab.click("Take my turn")
    expect tab.is_visible("Bo has taken 2A. Pick another seat, or stay put.")
    expect choices(tab) == ["2", "2A"] and is_hidden(tab) and party.trail().size == 1

    for target in [seat_button("2B"), "Take my turn"] { tab.click(target) }
    me = party.view(name).me
    expect me.turns.map(it => it.announced) == [2] and me.seat == seat("2B") and is_hidden(tab)
  })
}

test "a reload clears the choices, and a face-down turn still answers the bell" {
  play(() => {
    party = cy_smuggles()
    for name in ["Bo", "Cy"] { party.take_turn(name) }
    party.client("Bo").send(Server.bell.ring(party.code))
    ann = party.open("Ann")
    ann.click("Announce 4")
    ann.type("Next seat", "2A")
    scenarios.wait(each(2s, 50s))
    ann.reload()
    expect choices(ann) == [""] and ann.is_disabled("Take my turn")

    for label in ["Announce 0", "Take my turn"] { ann.click(label) }
    expect ann.is_visible("Stop 2 of 4") and logbook_column(ann, 2)[0] == "0 1A" and is_hidden(ann)
  })
}
