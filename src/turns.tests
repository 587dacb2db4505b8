import tasks
import server/scenarios { kill, start }
import ../share/bus { all_seats, seat, steps }
import ./main { play }
import ./party { Party, joined, on_the_road, smell_between }

with scenarios

test "each reading comes from where you and the fruit are at that stop, whatever was announced" {
  play(() => {
    party = on_the_road()
    anns_seats = ["1A", "2B", "4C", "3A", "5A"]
    for stop in 0..4 {
      party.take_turn("Ann", announced: 4, move_to: anns_seats[stop + 1])
      party.take_turn("Bo")
      expect party.view("Ann").stage == :at_stop(stop)
      expect party.view("Ann").secrets.readings.size == stop + 1
      party.take_turn("Cy")
    }

    trail = party.trail().map(it => it.label())
    expect party.view("Ann").stage == :voting and trail.size == 5
    for stop, reading in party.view("Ann").secrets.readings {
      expect reading == smell_between(anns_seats[stop], trail[stop])
    }

    anns_turns = party.view("Bo").passengers[0].turns
    expect anns_turns.map(it => it.seat.label()) == ["1A", "2B", "4C", "3A"]
    expect anns_turns.all(it => it.announced == 4)
  })
}

test "nobody's reading changes when the smuggler takes their turn" {
  play(() => {
    party = on_the_road()
    before = party.names.map(name => party.view(name).secrets.readings)
    party.take_turn(party.smuggler(), move_to: "3B")
    expect party.names.map(name => party.view(name).secrets.readings) == before
  })
}

test "the smuggler can only slide the fruit one seat, and nobody else can" {
  play(() => {
    party = on_the_road()
    (smuggler, innocent) = (party.client(party.smuggler()), party.client(party.innocents()[0]))
    fruit = party.trail()[0]
    for target in all_seats {
      turn = Server.turns.take_turn(party.code, 0, 0, seat("3B"), target)
      expect innocent.send(turn) fails e and e.message == "Only the smuggler can slide the durian."
      if steps(fruit, target) != 1 {
        expect smuggler.send(turn) fails e and e.message.contains("exactly one seat")
      }
    }

    expect party.view("Ann").passengers.all(it => it.turns.is_empty())
  })
}

test "if the smuggler's turn has no slide, the fruit rolls one seat, once, wherever they play" {
  play(() => {
    party = Party(["Ann", "Bo", "Cy"])
    _ = party.depart_with(smuggler: "Ann")
    for stop, next_seat in ["2B", "4C", "3A", "5A"] {
      order = if stop % 2 == 0 { ["Ann", "Bo", "Cy"] } else { ["Cy", "Bo", "Ann"] }
      turn = Server.turns.take_turn(party.code, stop, stop + 1, seat(next_seat), none)
      for name in order {
        if name == "Ann" { party.host().send(turn) } else { party.take_turn(name) }
      }

      expect party.host().send(turn) fails e and e.message == "The bus isn't at that stop now."
      trail = party.trail().map(it => it.label())
      expect trail.size == stop + 2 and smell_between(trail[stop], trail[stop + 1]) == 3
    }

    ann = party.view("Bo").passengers[0]
    expect ann.turns.map(it => "{it.announced else -1} {it.seat.label()}")
      == ["1 1A", "2 2B", "3 4C", "4 3A"]
  })
}

test "a turn is refused if it's early, repeated, late or a stranger's" {
  play(() => {
    party = Party(["Ann", "Bo", "Cy"])
    early = Server.turns.take_turn(party.code, 0, 0, seat("1A"), none)
    expect party.host().send(early) fails e and e.message == "The bus isn't at that stop now."

    party.depart()
    turn = party.turn("Ann")
    expect joined("Mal").send(turn) fails e and e.kind is :not_found
    party.host().send(turn)
    expect party.host().send(turn) fails e and e.message.contains("already had your turn")
    for name in ["Bo", "Cy"] { party.take_turn(name) }
    expect party.host().send(turn) fails e and e.message == "The bus isn't at that stop now."
  })
}

test "a reading or a seat that doesn't exist is refused" {
  play(() => {
    party = on_the_road()
    for (announced, row) in [(5, 0), (-1, 0), (0, 5)] {
      body = "\{\"code\":\"{party.code}\",\"stop\":0,\"announced\":{announced},\"seat\":\{\"row\":{row},\"column\":0}}"
      reason = if row == 0 { "A reading is from 0 to 4." } else { "There's no such seat." }
      expect party.host().post("/_calls/turns/take_turn", body).contains(reason)
    }
  })
}

test "of three people who go for one seat at once, one gets it, and the others keep their turns" {
  play(() => {
    party = on_the_road()
    moves = party.names.map(name => party.turn(name, move_to: "3B"))
    replies = tasks.map_index(3, i => party.clients[i].post_call(moves[i]))
    expect replies.count(it => it.contains("has taken 3B")) == 2
    expect party.view("Ann").passengers.sum(it => it.turns.size) == 1
  })
}

test "a seat that someone is leaving isn't free until the next stop" {
  play(() => {
    party = on_the_road()
    party.take_turn("Ann", move_to: "3B")
    expect party.take_turn("Bo", move_to: "1A") fails e
      and e.message.starts_with("Ann has taken 1A")
    for name in ["Bo", "Cy"] { party.take_turn(name) }
    party.take_turn("Bo", move_to: "1A")
    expect party.seating() == ["Ann 3B", "Bo 1A", "Cy 1D"]
  })
}

test "the smuggler's turn counts once, even if it's sent again after the server is killed" {
  play(() => {
    party = on_the_road()
    name = party.smuggler()
    same_call = party.client(name).with_header("idempotency-key", "k1")
    with_no_slide = Server.turns.take_turn(party.code, 0, 0, seat("3B"), none)
    turn = if each(false, true) { with_no_slide } else { party.turn(name) }
    same_call.send(turn)
    before = party.view(name)
    kill()
    start([])
    same_call.send(turn)
    expect party.view(name) == before and party.trail().size == 2
  })
}
