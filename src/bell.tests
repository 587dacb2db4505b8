import tasks
import test_tabs { css }
import server/scenarios { kill, start, wait }
import ../share/bus { seat, steps }
import ./main { play }
import ./page { logbook_column }
import ./party { Party, on_the_road }

with scenarios

test "nobody is left behind before a bell has given them their time" {
  play(() => {
    party = on_the_road()
    expect party.ring_bell("Ann") fails e and e.message == "The bus is waiting for you too."

    party.take_turn("Ann")
    wait(1h)
    expect party.drive_on("Ann") fails e and e.message == "Ring the bell first, to warn the others."
    party.ring_bell("Ann")
    wait(44s)
    expect party.drive_on("Ann") fails e and e.message == "The others still have time."

    // Neither a second ring nor a restart moves the deadline.
    party.ring_bell("Ann")
    kill()
    start([])
    wait(1s)
    expect party.drive_on("Bo") fails e and e.message == "The bus is waiting for you too."
    party.drive_on("Ann")

    party.take_turn("Ann")
    expect party.drive_on("Ann") fails e and e.message.starts_with("Ring the bell first")
  })
}

// Ann, Bo, Cy and Di are at the vote, and these of them have voted.
fn four_at_the_vote(voters: [Str]) -> Party {
  party = Party(["Ann", "Bo", "Cy", "Di"])
  party.depart()
  party.pass_stops(4)
  for name in voters { party.vote(name, seat("2B")) }
  party
}

test "if only half have voted, the bell gives five minutes, whatever happens next" with test_tabs {
  play(() => {
    party = four_at_the_vote(["Ann", "Bo"])
    party.ring_bell("Ann")
    wait(10s)
    party.vote("Cy", seat("2B"))
    party.ring_bell("Cy")
    wait(35s)
    expect party.drive_on("Ann") fails e and e.message == "The others still have time."

    kill()
    start([])
    wait(254s)
    expect party.drive_on("Ann") fails e and e.message == "The others still have time."
    wait(1s)
    party.drive_on("Ann")
    expect logbook_column(party.open("Bo"), 6) == ["2B", "2B", "2B", "no vote"]
  })
}

test "if more than half have voted, the bell gives 45 seconds" {
  play(() => {
    party = four_at_the_vote(["Ann", "Bo", "Cy"])
    party.ring_bell("Ann")
    wait(44s)
    expect party.drive_on("Ann") fails e and e.message == "The others still have time."
    wait(1s)
    party.drive_on("Ann")
    expect party.view("Di").stage == :over(seat("2B"))
  })
}

test "the regulars' votes don't shorten the bell, and the last vote doesn't wait for it" {
  play(() => {
    party = Party(["Ann", "Bo"])
    party.add_regulars(3)
    (ann, seconds_left) = (party.host(), Server.bell.seconds_left(party.code))
    party.depart()
    party.pass_stops(1)
    party.take_turn("Ann")
    party.ring_bell("Ann")
    expect ann.send(seconds_left) == 45

    party.take_turn("Bo")
    party.pass_stops(2)
    party.vote("Ann", seat("2B"))
    expect party.view("Ann").passengers.count(it => it.vote is not none) == 4
    party.ring_bell("Ann")
    expect ann.send(seconds_left) == 300
    wait(1m)
    party.vote("Bo", seat("2B"))
    expect party.view("Ann").stage is :over(_)
  })
}

test "a ride can be finished without its smuggler, and the fruit still slides at each stop" {
  play(() => {
    party = on_the_road()
    present = party.innocents()
    for leg in 0..5 {
      for name in present {
        if leg < 4 { party.take_turn(name) } else { party.vote(name, seat("2B")) }
      }

      party.leave_stragglers(present[0])
    }

    trail = party.trail()
    expect party.view("Ann").stage == :over(seat("2B")) and trail.size == 5
    for stop in 0..4 { expect steps(trail[stop], trail[stop + 1]) == 1 }
    expect party.ring_bell(present[0]) fails e and e.message == "The bus isn't waiting for anyone."
  })
}

test "if two people drive on just as the last one plays, the bus goes one stop" {
  play(() => {
    simulate(only: [], () => {
      party = on_the_road()
      for name in ["Ann", "Bo"] { party.take_turn(name) }
      party.ring_bell("Ann")
      wait(45s)
      racing = [
        Server.bell.drive_on(party.code),
        Server.bell.drive_on(party.code),
        party.turn("Cy"),
      ]
      replies = tasks.map_index(3, i => party.clients[i].post_call(racing[i]))
      expect replies.count(it => it.status() == 200) == 1
      expect party.view("Ann").stage == :at_stop(1) and party.trail().size == 2
    })
  })
}

test "everyone sees the bell count down, and a missed turn is logged as silent" with test_tabs {
  play(() => {
    party = on_the_road()
    for name in ["Bo", "Cy"] { party.take_turn(name, announced: 2) }
    (ann, bo) = (party.open("Ann"), party.open("Bo"))
    expect not ann.is_visible("Ring the bell")
    bo.click("Ring the bell")
    expect bo.is_visible("Ding! The bus can leave in 45 seconds.")
    wait(40s)
    expect ann.is_visible(css("[role=timer]")) and not bo.is_visible("Go on without them")
    wait(10s)
    expect ann.is_visible("Hurry! The others can now go on without you.")
    bo.click("Go on without them")
    expect bo.is_visible("Stop 2 of 4") and not bo.is_visible(css(".bell"))
    expect logbook_column(bo, 2) == ["silent", "2 5D", "2 1D"]
  })
}

test "a long bell counts down in minutes and seconds" with test_tabs {
  play(() => {
    party = four_at_the_vote(["Ann"])
    ann = party.open("Ann")
    ann.click("Ring the bell")
    expect ann.is_visible("Ding! The bus can leave in 5 minutes 0 seconds.")
    wait(45s)
    ann.reload()
    expect ann.is_visible("Ding! The bus can leave in 4 minutes 15 seconds.")
    wait(250s)
    expect not ann.has_text(css("[role=timer]"), "minute")
    expect not ann.is_visible("Go on without them")
    wait(10s)
    ann.click("Go on without them")
    expect party.view("Ann").stage == :over(seat("2B"))
  })
}
