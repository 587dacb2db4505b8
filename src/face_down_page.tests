// Taking a turn with the ticket hidden.
import test_tabs { BrowserTab, css }
import server/scenarios { becomes_true }
import ../share/bus { Reading, seat }
import ./main { play }
import ./page { is_hidden, logbook_column, seat_button }
import ./party { Party, cy_smuggles, ed_and_bo, five_aboard, smell_between }

with scenarios, test_tabs

// Returns what's pressed in the form, and then the seat that's picked, or "" for staying put.
fn choices(tab: BrowserTab) -> List<Text> {
  tab.texts(css(".controls [aria-pressed=true]")) + [tab.value("Next seat")]
}

test "someone who never peeks announces a reading and stays put, and the search shows the lie" {
  play(() => {
    party = cy_smuggles()
    (ann, bo) = (party.open("Ann"), party.open("Bo"))
    expect ann.texts(css(".reading")) == ["0", "1", "2", "3", "4"]
    expect choices(ann) == [""] and ann.is_disabled("Take my turn")
    ann.click("Announce 3")
    ann.click("Take my turn")
    expect becomes_true(2s, () => bo.is_visible("1A, Ann says 3"))
    expect logbook_column(bo, 2) == ["3 1A", "…", "…"] and party.seating()[0] == "Ann 1A"
    expect not ann.is_visible("Take my turn") and is_hidden(ann)

    for name in ["Bo", "Cy"] { party.take_turn(name) }
    party.pass_stops(3)
    for name in party.names { party.vote(name, seat("3C")) }
    expect becomes_true(2s, () => logbook_column(bo, 2)[0] == "3 1A really 2")
  })
}

test "the reading and the seat are kept as the ticket is turned either way, until the next stop" {
  play(() => {
    party = cy_smuggles()
    ann = party.peek("Ann")
    ann.click("Announce 2")
    ann.type("Next seat", "2A")
    ann.click("Hide")
    expect choices(ann) == ["2", "2A"]
    for label in ["Announce 1", "Take a peek"] { ann.click(label) }
    expect choices(ann) == ["1", "2A"]
    for label in ["Hide", "Take my turn"] { ann.click(label) }

    for name in ["Bo", "Cy"] { party.take_turn(name) }
    expect becomes_true(2s, () => ann.is_visible("Stop 2 of 4"))
    expect logbook_column(ann, 2)[0] == "1 1A" and ann.is_visible("2A, Ann") and is_hidden(ann)
    expect choices(ann) == [""] and ann.texts(css("#turn option"))[0] == "Stay in 2A"
  })
}

test "a refusal keeps the choices, and leaves the ticket hidden, even for the smuggler" {
  play(() => {
    (party, name) = (cy_smuggles(), each("Ann", "Cy"))
    tab = party.open(name)
    for target in ["Announce 2", seat_button("2A")] { tab.click(target) }
    party.take_turn("Bo", move_to: "2A")
    scenarios.wait(2s)
    tab.click("Take my turn")
    expect tab.is_visible("Bo has taken 2A. Pick another seat, or stay put.")
    expect choices(tab) == ["2", "2A"] and is_hidden(tab) and party.trail().size == 1

    for target in [seat_button("2B"), "Take my turn"] { tab.click(target) }
    me = party.view(name).me
    expect me.turns.map(it => it.announced) == [2] and me.seat == seat("2B") and is_hidden(tab)
  })
}

test "a reload clears the choices, and a face-down turn still answers the bell" {
  play(() => {
    party = cy_smuggles()
    for name in ["Bo", "Cy"] { party.take_turn(name) }
    party.ring_bell("Bo")
    ann = party.open("Ann")
    ann.click("Announce 4")
    ann.type("Next seat", "2A")
    scenarios.wait(each(2s, 50s))
    ann.reload()
    expect choices(ann) == [""] and ann.is_disabled("Take my turn")

    for label in ["Announce 0", "Take my turn"] { ann.click(label) }
    expect ann.is_visible("Stop 2 of 4") and logbook_column(ann, 2)[0] == "0 1A" and is_hidden(ann)
  })
}

// ## The smuggler

test "a smuggler who never peeks plays every stop, and can then see where the fruit has rolled" {
  play(() => {
    party = cy_smuggles()
    cy = party.open("Cy")
    for stop in 0..4 {
      for name in ["Ann", "Bo"] { party.take_turn(name) }
      for label in ["Announce {stop + 1}", "Take my turn"] { cy.click(label) }
      expect is_hidden(cy)
    }

    trail = party.trail().map(it => it.label())
    expect cy.is_visible("Time to vote") and trail.size == 5
    for stop in 0..4 {
      expect logbook_column(cy, stop + 2)[2] == "{stop + 1} 1D"
      expect smell_between(trail[stop], trail[stop + 1]) == 3
    }

    cy.click("Take a peek")
    expect cy.has_text(css(".role"), "It's under {trail[4]}.")
  })
}

// What a neighbor can see at each step of a face-down turn, including a refusal.
fn watch_turn(party: Party, tab: BrowserTab) -> List<Text> {
  var seen = List<Text>()
  steps = ["Announce 1", seat_button("1A"), "Take my turn", seat_button("1B"), "Take my turn"]
  for i, target in steps {
    if i == 2 { party.take_turn("Ann", move_to: "1A") }
    scenarios.wait(2s)
    seen.push("{tab.is_disabled("Take my turn")} {tab.bounding_box(css("#turn")).height}")
    tab.click(target)
    seen.append(tab.texts(css("main")))
  }

  expect party.view("Ed").me.seat == seat("1B")
  seen
}

test "a neighbor sees the same turn whether Ed is innocent, the accomplice or the smuggler" {
  set_time_limit(2m)
  play(() => {
    friends = five_aboard()
    roles = [("Cy", "Bo"), ("Cy", "Ed"), ("Ed", "Bo"), ("Ed", "Bo")]
    var watched = List<List<Text>>()
    for i, (smuggler, accomplice) in roles {
      party = friends.on_another_bus()
      for it in friends.view("Ann").passengers { party.assign_seat(it.name, it.seat.label()) }
      party.allow_accomplice()
      _ = party.depart_with(smuggler: smuggler, accomplice: accomplice)
      tab = party.peek("Ed")
      if i == 3 {
        tab.click("Slide to 2B")
        tab.type("Cover", "4C")
      }

      tab.click("Hide")
      watched.push(watch_turn(party, tab))
      tab.close()
    }

    for seen in watched { expect seen == watched[0] }
  })
}

test "a slide and a cover that were chosen face up count in a turn that's taken face down" {
  play(() => {
    party = ed_and_bo()
    (ed, has_slide) = (party.peek("Ed"), each(true, false))
    if has_slide { ed.click("Slide to 3D") }
    ed.type("Cover", "4C")
    Random.below.answer_next(0)  // A lot would take the fruit to 2C.
    for label in ["Hide", "Announce 0", "Take my turn", "Take a peek"] { ed.click(label) }
    expect ed.has_text(css(".role"), "It will slide to {if has_slide { "3D" } else { "2C" }}")
    expect ed.has_text(css(".cover"), "You've named 4C for stop 2.")
  })
}

type Step = announce(Reading) | move(is_forward: Bool) | slide | turn_over
type Steps = List<Step> where it.size <= 6

test "the smuggler's turn counts as chosen, however the ticket was turned" (steps: Steps) {
  set_time_limit(2m)
  play(() => {
    party = ed_and_bo()
    ed = party.open("Ed")
    ed.click("Announce 4")
    var is_face_up = false, reading = 4, next_seat = "3B", has_slide = false
    for step in steps {
      match step {
        :announce(number) => {
          ed.click("Announce {number}")
          reading = number
        }
        :move(is_forward) => {
          next_seat = if is_forward { "1A" } else { "5D" }
          ed.type("Next seat", next_seat)
        }
        :slide => if is_face_up {
          ed.click("Slide to 3D")
          has_slide = true
        }
        :turn_over => {
          ed.click(if is_face_up { "Hide" } else { "Take a peek" })
          is_face_up = not is_face_up
        }
      }
    }

    // Only the face-up form waits for a slide.
    must_hide = is_face_up and not has_slide
    expect ed.is_disabled("Take my turn") == must_hide
    if must_hide { ed.click("Hide") }
    ed.click("Take my turn")

    (me, trail) = (party.view("Ed").me, party.trail().map(it => it.label()))
    expect me.turns.map(it => it.announced) == [reading] and me.seat.label() == next_seat
    expect trail.size == 2 and smell_between("3C", trail[1]) == 3
    if has_slide { expect trail[1] == "3D" }
  })
}
