import test_tabs { BrowserTab, css }
import server/scenarios
import ../share/bus { seat }
import ./main { play }
import ./page { logbook_column }
import ./party { on_the_road, smell_between }

with scenarios, test_tabs

test "the logbook has each announcement with the seat that it was made from" {
  play(() => {
    party = on_the_road()
    party.take_turn("Ann", announced: 3, move_to: "2B")
    party.take_turn("Bo", announced: 4)
    party.take_turn("Cy", announced: 4)
    party.take_turn("Ann", announced: 1)

    // At least one of them has lied, but not even the smuggler's logbook says so yet.
    tab = party.peek(party.smuggler())
    expect logbook_column(tab, 1) == ["Ann", "Bo", "Cy"]
    expect logbook_column(tab, 2) == ["3 1A", "4 5D", "4 1D"]
    expect logbook_column(tab, 3) == ["1 2B", "…", "…"]
  })
}

test "after the search it marks the smuggler and just the lies, and has the votes" {
  play(() => {
    party = on_the_road()
    for stop in 0..4 {
      truth = smell_between("1A", party.trail()[stop].label())
      party.take_turn("Ann", announced: if stop == 2 { (truth + 1) % 5 } else { truth })
      for name in ["Bo", "Cy"] {
        party.take_turn(name, party.view(name).secrets.readings[stop])
      }
    }

    party.vote("Ann", seat("2B"), suspect: "Cy")
    for name in ["Bo", "Cy"] { party.vote(name, seat("4D")) }

    (tab, smelled) = (party.open("Bo"), smell_between("1A", party.trail()[2].label()))
    expect logbook_column(tab, 4)[0] == "{(smelled + 1) % 5} 1A really {smelled}"
    expect tab.count(css(".note.danger")) == 1
    expect logbook_column(tab, 6) == ["2B blames Cy", "4D", "4D"]
    expect logbook_column(tab, 1).map(it => it.contains("Smuggler"))
      == party.names.map(it => it == party.smuggler())
  })
}

test "a vote that was lost to the bell isn't shown as still to come" {
  play(() => {
    party = on_the_road()
    party.pass_stops(4)
    party.vote("Ann", seat("2B"))
    party.leave_stragglers("Ann", after: 5m)
    expect logbook_column(party.open("Bo"), 6) == ["2B", "no vote", "no vote"]
  })
}

test "all along the route, the logbook waits for just those whom the bus is waiting for" {
  play(() => {
    party = on_the_road()
    tab = party.open("Ann")
    for leg in 0..5 {
      if leg < 4 { party.take_turn("Ann") } else { party.vote("Ann", seat("2B")) }
      party.ring_bell("Ann")
      scenarios.wait(if leg < 4 { 45s } else { 5m })
      expect gaps_by_row(tab) == [0, 1, 1]
      party.drive_on("Ann")
      scenarios.wait(2s)
      expect gaps_by_row(tab) == List.filled(3, if leg < 4 { 1 } else { 0 })
    }
  })
}

fn gaps_by_row(tab: BrowserTab) -> List<Int> {
  [1, 2, 3].map(
    row => tab.texts(css(".logbook tbody tr:nth-child({row}) > *")).count(it => it == "…")
  )
}
