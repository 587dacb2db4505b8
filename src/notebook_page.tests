import test_tabs { BrowserTab, css }
import server/scenarios
import ../share/bus { all_seats }
import ./main { play }
import ./page { marked_seats }
import ./party { Party, ed_and_bo, on_the_road, play_scripted_stop, smell_between }

with scenarios, test_tabs

test "the marked seats follow your own nose and whoever you believe, and show up a lie" {
  play(() => {
    party = on_the_road()
    fruit = party.trail()[0].label()
    (anns, bos) = (smell_between("1A", fruit), smell_between("5D", fruit))
    party.take_turn("Ann", announced: (anns + 1) % 5)
    party.take_turn("Bo", announced: bos)

    ann = party.open("Ann")
    expect marked_seats(ann).is_empty()
    ann.click("Take a peek")
    by_nose = all_seats.map(it => it.label()).filter(it => smell_between("1A", it) == anns)
    expect marked_seats(ann) == by_nose
    expect ann.has_text(css(".notebook"), "{by_nose.size} marked seat")
    ann.click("Believe Bo")
    expect marked_seats(ann) == by_nose.filter(it => smell_between("5D", it) == bos)

    // One slide can't change a reading by two.
    party.take_turn("Cy")
    party.take_turn("Bo", announced: if bos < 2 { bos + 2 } else { bos - 2 })
    scenarios.wait(2s)
    expect ann.is_visible("No seat fits. Someone you believe is lying!")
    ann.click("Believe Bo")
    expect marked_seats(ann).has(party.trail()[1].label())
  })
}

test "each seat that fits has a mark, even if it's taken, until the ticket is hidden" {
  play(() => {
    party = Party(["Ann", "Bo", "Cy"])
    _ = party.depart_with(smuggler: "Cy")
    ann = party.peek("Ann")
    expect party.seating() == ["Ann 1A", "Bo 5D", "Cy 1D"]
    expect marked_seats(ann) == ["1D", "2C", "3B", "4A"]
    expect ann.count(css(".mark")) == 4
    expect ann.is_visible("4 marked seats fit your nose and those you believe.")

    party.take_turn("Cy", announced: 4)
    scenarios.wait(2s)
    ann.click("Believe Cy")
    expect marked_seats(ann) == ["1D"]
    expect ann.is_visible("1 marked seat fits your nose and those you believe.")

    ann.click("Hide")
    expect ann.count(css(".mark")) == 0
  })
}

test "looking back at an earlier stop marks the seats that fitted there" {
  play(() => {
    party = ed_and_bo()
    for _ in 0..2 { play_scripted_stop(party) }
    ann = party.peek("Ann")
    expect ann.is_visible("Stop 3 of 4") and marked_seats(ann) == ["1A", "2B", "3A"]

    ann.click(css("[role=tab]", text: "Stop 2"))
    expect marked_seats(ann) == ["1B", "2C", "3B", "4A"]
    ann.click(css("[role=tab]", text: "Stop 1"))
    expect marked_seats(ann) == ["1C", "2D", "3C", "4B", "5A"]
    expect ann.is_visible("5 marked seats fit your nose and those you believe.")
  })
}
