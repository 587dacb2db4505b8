import tasks
import server/scenarios { anonymous }
import ../share/bus { seat }
import ./main { play }
import ./party { Party, joined }
import ./rides

with scenarios

test "each ride has its own code, and a visitor can't host one" {
  play(() => {
    ann = joined("Ann")
    (first, second) = (ann.send(Server.boarding.host()), ann.send(Server.boarding.host()))
    expect first.size == 6 and first != second
    expect anonymous().send(Server.boarding.host()) fails e and e.kind is :signed_out
  })
}

test "a friend boards once by the code, however they type it" {
  play(() => {
    (party, bo) = (Party(["Ann"]), joined("Bo"))
    expect bo.send(Server.boarding.board("NOSUCH")) fails e and e.message == "No bus has that code."
    expect bo.send(Server.boarding.board(" {party.code.lower_ascii()} ")) == party.code
    expect bo.send(Server.boarding.board(party.code)) == party.code
    expect party.seating() == ["Ann 1A", "Bo 5D"]
  })
}

test "the host moves someone to an empty seat, or swaps two people" {
  play(() => {
    party = Party(["Ann", "Bo"])
    party.host().send(Server.boarding.assign_seat(party.code, party.id("Bo"), seat("3C")))
    expect party.seating() == ["Ann 1A", "Bo 3C"]
    party.host().send(Server.boarding.assign_seat(party.code, party.id("Ann"), seat("3C")))
    expect party.seating() == ["Ann 3C", "Bo 1A"]
  })
}

test "a passenger can't do the host's job, and a stranger can't find the bus" {
  play(() => {
    (party, stranger) = (Party(["Ann", "Bo", "Cy"]), joined("Mal"))
    (code, cy) = (party.code, party.id("Cy"))
    host_calls = [
      Server.boarding.assign_seat(code, cy, seat("2B")),
      Server.boarding.take_off(code, cy),
      Server.boarding.add_regular(code),
      Server.boarding.set_last_whiff(code, true),
      Server.boarding.cancel(code),
      Server.boarding.depart(code),
    ]

    for call in host_calls {
      expect party.client("Bo").send(call) fails e and e.message == "Only the host can do that."
      expect stranger.send(call) fails e and e.kind is :not_found
    }

    expect stranger.send(Server.rides.show(code)) fails e and e.kind is :not_found
    expect stranger.send(Server.rides.mine()).is_empty()
  })
}

test "someone who gets off or is taken off no longer sees the bus" {
  play(() => {
    party = Party(["Ann", "Bo", "Cy"])
    (code, cy) = (party.code, party.id("Cy"))
    party.client("Bo").send(Server.boarding.get_off(code))
    party.host().send(Server.boarding.take_off(code, cy))
    expect party.seating() == ["Ann 1A"]
    expect party.view(each("Bo", "Cy")) fails e and e.kind is :not_found
    expect party.host().send(Server.boarding.assign_seat(code, cy, seat("2B"))) fails e
      and e.message == "They've got off the bus."
    expect party.host().send(Server.boarding.get_off(code)) fails e
      and e.message.starts_with("The host can't get off")
  })
}

test "someone who is taken off can board again with the code, as the newest passenger" {
  play(() => {
    party = Party(["Ann", "Bo", "Cy"])
    (code, bo) = (party.code, party.id("Bo"))
    party.host().send(Server.boarding.assign_seat(code, bo, seat("2B")))
    party.host().send(Server.boarding.take_off(code, bo))
    expect party.client("Bo").send(Server.boarding.board(code)) == code
    expect party.seating() == ["Ann 1A", "Cy 1D", "Bo 5B"]
  })
}

test "of three people who race for the last place, one gets it" {
  play(() => {
    party = Party(["Ann", "Bo", "Cy", "Di", "Ed", "Flo", "Gus", "Hal", "Ivy"])
    late = ["Jo", "Kit", "Lu"].map(name => joined(name))
    replies = tasks.map_index(3, i => late[i].post_call(Server.boarding.board(party.code)))
    expect replies.count(it => it.status() == 200) == 1
    expect replies.count(it => it.contains("That bus is full.")) == 2
    expect Set.of(party.view("Ann").passengers.map(it => it.seat)).size == 10
  })
}

test "someone's rides are listed newest first, without those that were canceled" {
  play(() => {
    ann = joined("Ann")
    codes = List.filled_by(4, _ => {
      scenarios.wait(1m)
      ann.send(Server.boarding.host())
    })

    ann.send(Server.boarding.cancel(codes[1]))
    expect ann.send(Server.rides.mine()).map(it => it.code) == [codes[3], codes[2], codes[0]]
  })
}

test "someone who has tried 60 codes in an hour can't try another, even a right one" {
  play(() => {
    (party, stranger, friend) = (Party(["Ann"]), joined("Mal"), joined("Bo"))
    for guess in 0..60 {
      expect stranger.send(Server.boarding.board("{guess}")) fails e
        and e.message == "No bus has that code."
    }

    for code in ["NOSUCH", party.code] {
      expect stranger.send(Server.boarding.board(code)) fails e
        and e.message.starts_with("You've tried too many codes.")
    }

    boarding_call = Server.boarding.board(party.code)
    expect friend.send(boarding_call) == party.code
    scenarios.wait(65m)
    expect stranger.send(boarding_call) == party.code
  })
}
