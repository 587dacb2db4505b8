import test_tabs { BrowserTab, css }
import server/scenarios { becomes_true, kill, start }
import ../share/bus { seat }
import ./main { play }
import ./page { logbook_column, marked_seats }
import ./party { ed_and_bo, play_scripted_stop, play_scripted_turn }

with scenarios, test_tabs

// The true reading on their ticket, and then what the cover would smell like.
fn smells(tab: BrowserTab) -> List<Text> { tab.texts(css(".whiff .smell, .cover .smell")) }

test "the smuggler names a cover, which a hidden ticket keeps, and both see at the next stop" {
  play(() => {
    party = ed_and_bo()
    (ann, bo, ed) = (party.peek("Ann"), party.peek("Bo"), party.peek("Ed"))
    expect not ann.is_visible("Cover") and not bo.is_visible("Cover")
    ed.click("Announce 0")
    ed.click("Slide to 2C")
    ed.type("Cover", "4C")
    ed.click("Hide")
    expect not ed.screen().lower_ascii().contains("cover")

    ed.click("Take a peek")
    expect ed.value("Cover") == "4C"
    ed.click("Take my turn")
    scenarios.wait(2s)
    expect ed.has_text(css(".cover"), "You've named 4C for stop 2.")
    expect bo.texts(css(".cover")) == ["There's no cover at stop 1."]

    for name in party.names[..4] { play_scripted_turn(party, name) }
    scenarios.wait(2s)
    for tab in [bo, ed] { expect tab.has_text(css(".cover"), "The cover is 4C.") }
    expect smells(bo) == ["1", "3"] and smells(ed) == ["2", "2"] and ed.value("Cover") == ""
    expect not ann.screen().lower_ascii().contains("cover")

    // With their tickets hidden, all three screens have the same words below the top bar, apart
    // from the seat that each can stay in.
    for tab in [ann, bo, ed] { tab.click("Hide") }
    for (tab, own_seat) in [(bo, "4D"), (ed, "3B")] {
      expect tab.texts(css("main"))
        == ann.texts(css("main")).map(it => it.replace("Stay in 2A", "Stay in {own_seat}"))
    }
  })
}

test "a cover's smell is from the seat that its reader is in, even once they've chosen another" {
  play(() => {
    party = ed_and_bo()
    play_scripted_stop(party, cover: "4C")
    party.take_turn("Bo", move_to: "1A")
    expect party.peek("Bo").texts(css(".cover"))
      == ["The cover is 4C. If the fruit were there, you'd smell 3 from 4D."]
  })
}

test "the accomplice lies about the Depot, and the search shows it, with every cover" {
  play(() => {
    party = ed_and_bo()
    play_scripted_stop(party, cover: "4C")
    for _ in 0..2 { play_scripted_stop(party) }
    play_scripted_stop(party, cover: "3A")
    (ann, bo) = (party.peek("Ann"), party.peek("Bo"))
    expect smells(bo) == ["2", "0"] and bo.has_text(css(".cover"), "The cover is 3A.")

    ann.click("Believe Cy")
    expect marked_seats(ann) == ["3C", "4B"]
    party.tell("Cy", 2)
    expect becomes_true(2s, () => marked_seats(ann) == ["3C"])

    party.tell("Bo", 0)
    for (name, choice) in [("Ann", "3C"), ("Bo", "3A"), ("Cy", "3C"), ("Ed", "3A")] {
      party.vote(name, seat(choice))
    }

    if each(false, true) {
      kill()
      start([])
    }

    party.vote("Di", seat("3C"))
    expect party.names.map(it => party.view(it).is_win == true) == [true, false, true, true, false]
    di = party.open("Di")
    expect di.texts(css(".verdict p, .verdict h2")) == [
      "You win!",
      "Ed is caught!",
      "The conductor searched 3C, and there was the durian.",
      "Bo was the accomplice. Their cover was 4C at stop 2, then 3A at the Depot.",
      "Nobody innocent named the smuggler.",
    ]
    expect logbook_column(di, 6) == ["–", "0 4D really 2", "2 1C", "–", "–"]
  })
}

test "the accomplice is shown each of four covers in turn, and the search lists them all" {
  play(() => {
    party = ed_and_bo()
    bo = party.peek("Bo")
    legs = [("4C", "3", "1"), ("2D", "2", "0"), ("4D", "4", "1"), ("3C", "2", "2")]
    for (cover, would_smell, really_smells) in legs {
      play_scripted_stop(party, cover: cover)
      scenarios.wait(2s)
      expect bo.texts(css(".cover"))
        == ["The cover is {cover}. If the fruit were there, you'd smell {would_smell} from 4D."]
      expect smells(bo) == [really_smells, would_smell]
    }

    for name in party.names { party.vote(name, seat("3C")) }
    ann = party.open("Ann")
    expect ann.is_visible("Ed is caught!")
    expect ann.is_visible(
      "Bo was the accomplice. Their cover was 4C at stop 2, then 2D at stop 3, then 4D at stop 4, then 3C at the Depot."
    )
  })
}
