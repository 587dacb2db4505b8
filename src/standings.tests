import test_tabs { css }
import server/scenarios
import ../share/bus { seat }
import ./boarding
import ./main { play }
import ./party { Party, on_the_road }
import ./phone { Phone }

with scenarios, test_tabs

fn next_ride(party: Party) -> Party {
  scenarios.wait(1m)
  codes = party.clients.map(it => it.send(Server.boarding.ride_again(party.code)))
  rematch = Party { ..party, code: codes[0] }
  rematch.depart()
  rematch
}

test "the first screen counts a catch and a getaway, but not a ride that's under way" {
  play(() => {
    caught = on_the_road()
    caught.pass_stops(4)
    [sleuth, bystander] = caught.innocents() else never
    (culprit, fruit) = (caught.smuggler(), caught.trail()[4])
    for (name, suspect) in [(sleuth, culprit), (bystander, sleuth), (culprit, sleuth)] {
      caught.vote(name, fruit, suspect: suspect)
    }

    escaped = next_ride(caught)
    escaped.play_out(is_found: false)
    next_ride(escaped).pass_stops(1)

    ann = caught.host().open_tab("/")
    rows = ann.texts(css(".standings tbody tr > *")).chunks(5).map(it => it.join(" "))
    expected = caught.names.map(name => {
      getaways = if name == escaped.smuggler() { 1 } else { 0 }
      wins = getaways + if name == culprit { 0 } else { 1 }
      "{name} 2 {wins} {getaways} {if name == sleuth { 1 } else { 0 }}"
    })

    expect rows.sorted() == expected
    wins_shown = ann.texts(css(".standings tbody tr > :nth-child(3)"))
    expect wins_shown == wins_shown.sorted().reversed()
    expect ann.texts(css(".list .badge")) == [
      "Your turn",
      if escaped.smuggler() == "Ann" { "Won" } else { "Lost" },
      if culprit == "Ann" { "Lost" } else { "Won" },
    ]
    expect not Phone(caught, "Ann", address: "/").tab.overflows_horizontally(css(".standings"))
    expect Party(["Mal"]).host().send(Server.standings.among_friends()).is_empty()
  })
}

test "a ride leaves the list and the standings once there are 50 newer ones, and can still be opened" {
  play(() => {
    party = Party(["Di"])
    party.add_regulars(2)
    party.depart()
    party.pass_stops(4)
    party.vote("Di", seat("2B"))
    for _ in 0..49 {
      scenarios.wait(1m)
      _ = party.on_another_bus()
    }

    (di, finished) = (party.host().open_tab("/"), css(".list a[href='/rides/{party.code}']"))
    expect di.count(css(".list > li")) == 50 and di.count(finished) == 1
    expect di.texts(css(".standings tbody tr > *"))[..2] == ["Di", "1"]

    _ = party.on_another_bus()
    di.reload()
    expect di.count(css(".list > li")) == 50 and di.count(finished) == 0
    expect di.is_visible("Finish a ride to see how you and your friends compare.")
    di.visit("/rides/{party.code}")
    expect di.is_visible("End of the line") and di.is_visible(css(".verdict"))
  })
}
