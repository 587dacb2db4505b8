import tasks
import server/scenarios
import ../share/bus { seat }
import ./bell
import ./main { play }
import ./party { Party, after_stops, on_the_road, smell_between }
import ./turns

with scenarios

fn told(party: Party) -> List<Int> {
  party.view("Bo").passengers.map(it => it.last_whiff.map(reading => Int(reading)) else -1)
}

test "anyone may tell any reading, and everyone sees it, even if they all tell at once" {
  play(() => {
    party = after_stops(4, ["Ann", "Bo", "Cy", "Di", "Ed"])
    tellings = List.filled_by(5, reading => Server.turns.tell_last_whiff(party.code, reading))
    replies = tasks.map_index(5, i => party.clients[i].post_call(tellings[i]))
    expect replies.all(it => it.status() == 200)
    expect told(party) == [0, 1, 2, 3, 4] and party.view("Ann").stage == :voting
  })
}

test "a last whiff is refused if it's early, repeated, too strong or after the teller's vote" {
  play(() => {
    party = after_stops(3)
    expect party.tell("Cy", 2) fails e and e.message == "The vote isn't open."

    party.pass_stops(1)
    party.tell("Cy", 2)
    expect party.tell("Cy", each(2, 3)) fails e
      and e.message == "You've already told your last whiff."

    body = "\{\"code\":\"{party.code}\",\"announced\":5}"
    expect party.host().post("/_calls/turns/tell_last_whiff", body).contains("from 0 to 4")
    party.vote("Bo", seat("2B"))
    expect party.tell("Bo", 2) fails e and e.message == "You've already voted."
    expect told(party) == [-1, -1, 2]
  })
}

test "nobody can tell a last whiff without the house rule" {
  play(() => {
    party = on_the_road()
    party.pass_stops(4)
    expect party.tell("Ann", 2) fails e and e.message == "This ride has no last whiff."
  })
}

test "a last whiff counts for nothing with the bell, and the search doesn't wait for one" {
  play(() => {
    party = after_stops(4)
    for name in ["Bo", "Cy"] { party.tell(name, 2) }
    expect party.ring_bell("Cy") fails e and e.message == "The bus is waiting for you too."

    party.vote("Ann", seat("2B"))
    party.ring_bell("Ann")
    expect party.host().send(Server.bell.seconds_left(party.code)) == 300
    for name in ["Bo", "Cy"] { party.vote(name, seat("2B")) }
    expect party.view("Ann").stage == :over(seat("2B")) and told(party) == [-1, 2, 2]
  })
}

test "an innocent regular has told the truth when the vote opens, even if the bell opens it" {
  play(() => {
    party = Party(["Ann", "Bo"])
    party.add_regulars(1)
    party.allow_last_whiff()
    _ = party.depart_with(smuggler: "Ann")
    party.pass_stops(3)
    party.take_turn("Bo")
    expect told(party) == [-1, -1, -1]
    if each(false, true) { party.take_turn("Ann") } else { party.leave_stragglers("Bo") }

    regular = party.view("Bo").passengers[2]
    party.tell("Ann", 4)
    expect told(party) == [4, -1, smell_between(regular.seat.label(), party.trail()[4].label())]
    expect regular.vote is none
  })
}
