import server/scenarios
import ../share/bus { seat, steps }
import ./boarding
import ./main { play }
import ./party { Party, is_about_a_third, joined }
import ./ride { sample_ride }

test "anyone may be dealt the durian, and it starts within their reach" {
  ride = sample_ride(:at_stop(0))
  deals = List.filled_by(400, _ => Durian.deal(ride))
  starts = Set.of(deals.map(it => "{it.smuggler_id} {it.trail[0].label()}"))
  expect starts == Set.of<Text>([
    "ann 1A", "ann 1B", "ann 2A",
    "bo 3B", "bo 2B", "bo 4B", "bo 3A", "bo 3C",
    "cy 5D", "cy 4D", "cy 5C",
  ])
}

fn rolls_from(label: Str) -> Set<Text> {
  Set.of(List.filled_by(200, _ => {
    var durian = Durian { smuggler_id: "bo", trail: [seat(label)] }
    durian.take_turn("bo")
    durian.seat().label()
  }))
}

test "with no slide chosen, the fruit may roll to any seat beside it, and no other" {
  expect rolls_from("1A") == Set.of<Text>(["1B", "2A"])
  expect rolls_from("5C") == Set.of<Text>(["4C", "5B", "5D"])
  expect rolls_from("3B") == Set.of<Text>(["2B", "3A", "3C", "4B"])
}

test "a person and two regulars are each the smuggler as often" with scenarios {
  set_time_limit(5m)
  play(() => {
    ann = Party(["Ann"])
    smugglers = List.filled_by(180, _ => {
      party = ann.on_another_bus()
      party.add_regulars(2)
      party.depart()
      party.pass_stops(4)
      party.vote("Ann", seat("2B"))
      seen = party.view("Ann")
      seen.passengers.first_where(it => it.id == seen.secrets.durian?.smuggler_id)?.name
    })

    for name in ["Ann", "Auntie Mei", "Uncle Raj"] {
      expect is_about_a_third(smugglers.count(it => it == name))
    }
  })
}

test "everyone smells the fruit, but only the smuggler is shown it" {
  (ride, durian) = (sample_ride(:at_stop(0)), Durian { smuggler_id: "bo", trail: [seat("2B")] })
  expect ride.passengers.map(it => durian.shown_to(it, ride))
    == [Secrets { readings: [2] }, Secrets { readings: [3], durian }, Secrets { readings: [0] }]
}

test "a bus needs three people to leave, and leaves once, with one smuggler" with scenarios {
  play(() => {
    pair = Party(["Di", "Ed"])
    expect pair.depart() fails e and e.message == "The bus needs at least 3 passengers."

    party = Party(["Ann", "Bo", "Cy"])
    party.depart()
    expect party.names.count(name => party.view(name).secrets.durian is not none) == 1
    expect party.depart() fails e and e.message == "The bus has already left."
  })
}

test "once the bus has left, nobody gets on or off, and the host can't move anyone" with scenarios {
  play(() => {
    party = Party(["Ann", "Bo", "Cy"])
    party.depart()
    (code, bo) = (party.code, party.id("Bo"))
    replies = [
      joined("Di").post_call(Server.boarding.board(code)),
      party.client("Bo").post_call(Server.boarding.get_off(code)),
      party.host().post_call(Server.boarding.take_off(code, bo)),
      party.host().post_call(Server.boarding.assign_seat(code, bo, seat("3C"))),
      party.host().post_call(Server.boarding.add_regular(code)),
      party.host().post_call(Server.boarding.set_last_whiff(code, true)),
      party.host().post_call(Server.boarding.cancel(code)),
    ]

    expect replies.all(it => it.contains("The bus has already left."))

    // The link still brings a passenger back to their own ride.
    expect party.client("Bo").send(Server.boarding.board(code)) == code
  })
}
