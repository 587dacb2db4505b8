import server/scenarios
import ../share/bus { seat }
import ./main { play }
import ./party { Party, ed_and_bo, play_scripted_stop, play_scripted_turn }
import ./turns

with scenarios

// The cover that the two are sent, which has to be the same for both, and is never sent to Ann.
fn cover_now(party: Party) -> Text {
  plot = party.view("Bo").secrets.plot else panic("Bo is the accomplice")
  expect party.view("Ed").secrets.plot == plot and party.view("Ann").secrets.plot is none
  plot.cover?.label() else "none"
}

test "a cover is shown once the bus gets there, and only while it's there" {
  play(() => {
    party = ed_and_bo()
    play_scripted_turn(party, "Ed", cover: "4C")
    expect cover_now(party) == "none"
    for name in party.names[..4] { play_scripted_turn(party, name) }
    expect cover_now(party) == "4C"

    for _ in 0..2 {
      play_scripted_stop(party)
      expect cover_now(party) == "none"
    }

    play_scripted_stop(party, cover: "3A")
    expect cover_now(party) == "3A" and party.view("Bo").secrets.readings == [2, 1, 0, 1, 2]
  })
}

test "there's no cover after a turn that the smuggler missed, but others' silence doesn't lose one" {
  play(() => {
    party = ed_and_bo()
    play_scripted_stop(party, cover: "4C")
    name = each("Ann", "Ed")
    play_scripted_turn(party, name, cover: "2B")
    party.leave_stragglers(name)
    expect cover_now(party) == if name == "Ed" { "2B" } else { "none" }
  })
}

test "a cover counts even if the fruit is left to roll" {
  play(() => {
    party = ed_and_bo()
    party.client("Ed").send(Server.turns.take_turn(party.code, 0, 0, seat("3B"), none, seat("4C")))
    for name in party.names[..4] { play_scripted_turn(party, name) }
    expect cover_now(party) == "4C" and party.trail().size == 2
  })
}

test "nobody but the smuggler may slide or name a cover, and they can still play after trying" {
  play(() => {
    (party, name) = (ed_and_bo(), each("Ann", "Bo"))
    (client, own_seat) = (party.client(name), party.view(name).me.seat)
    for cover in [none, some(seat("4C"))] {
      turn = Server.turns.take_turn(party.code, 0, 0, own_seat, seat("2C"), cover)
      expect client.send(turn) fails e and e.message == "Only the smuggler can slide the durian."
    }

    expect client.send(Server.turns.take_turn(party.code, 0, 0, own_seat, none, seat("4C"))) fails e
      and e.message == "Only the smuggler can name a cover."

    play_scripted_stop(party)
    expect party.view(name).stage == :at_stop(1) and cover_now(party) == "none"
  })
}

test "with no accomplice, even the smuggler can't name a cover" {
  play(() => {
    party = Party(["Ann", "Bo", "Cy"])
    party.allow_last_whiff()
    _ = party.depart_with(smuggler: "Ann")
    slide = each(some("1B"), none).map(label => seat(label))
    turn = Server.turns.take_turn(party.code, 0, 0, seat("1A"), slide, seat("4C"))
    expect party.host().send(turn) fails e
      and e.message == "There's no cover without an accomplice."
    expect party.trail().size == 1
  })
}
