import test_tabs { css }
import server/scenarios
import ../share/bus { all_seats, seat }
import ./boarding
import ./durian { Durian }
import ./main { play }
import ./party { Party, smell_between }
import ./ride { sample_ride }

// Bo has taken the fruit along 1A, 2A, 2B, 1B and 1C. Bo always said 0, and Cy really smelled 0.
fn at_the_vote() -> (Ride, Durian) {
  var ride = sample_ride(:voting)
  for edit passenger in ride.passengers { passenger.vote = none }
  (ride, Durian { smuggler_id: "bo", trail: ["1A", "2A", "2B", "1B", "1C"].map(it => seat(it)) })
}

// Returns every vote that the passenger in this place might cast.
fn votes_of(place: Size, ride: Ride, durian: Durian) -> List<Vote> {
  me = ride.passengers[place]
  role: Role = if me.id == "bo" { :smuggler } else { :innocent(durian.shown_to(me, ride).readings) }
  List.filled_by(60, _ => choose_vote(me, role, ride))
}

fn labels(votes: [Vote]) -> List<Text> {
  all_seats.filter(it => votes.any(vote => vote.seat == it)).map(it => it.label())
}

test "an innocent regular blames the liar, and follows a vote only if it could be right" {
  (start, durian) = at_the_vote()
  expect votes_of(0, start, durian).all(it => it.suspect_id == "bo")
  expect labels(votes_of(0, start, durian)) == ["1A", "1C", "2B", "3A"]

  var ride = copy start
  ride.passengers[1].vote = Vote { seat: seat("5A"), suspect_id: none }
  ride.passengers[2].vote = Vote { seat: seat("2B"), suspect_id: none }
  expect labels(votes_of(0, ride, durian)) == ["2B"]
}

test "a smuggling regular blames someone else, and follows a vote only if it fits their story" {
  // Bo's story now has the fruit under 3B and back twice, and so ends under 3B or two steps from
  // it.
  (start, durian) = at_the_vote()
  var ride = copy start
  for stop, reading in [4, 3, 4, 3] { ride.passengers[1].turns[stop].announced = reading }
  ride.passengers[0].vote = Vote { seat: seat("1A"), suspect_id: none }
  votes = votes_of(1, ride, durian)
  expect labels(votes) == ["1B", "2A", "2C", "3B", "3D", "4A", "4C", "5B"]
  expect Set.of(votes.filter_map(it => it.suspect_id)) == Set.of<Text>(["ann", "cy"])

  ride.passengers[2].vote = Vote { seat: seat("2C"), suspect_id: none }
  expect labels(votes_of(1, ride, durian)) == ["2C"]
}

test "an innocent regular tells the truth, and the smuggler's story may start anywhere" {
  ann = sample_ride(:at_stop(0)).passengers[0]
  expect choose_reading(ann, :innocent([2, 3]), 0) == 2
  openings = List.filled_by(200, _ => Int(choose_reading(ann, :smuggler, 0)))
  expect Set.of(openings) == Set.of([0, 1, 2, 3, 4])
}

test "one person plays a whole ride with regulars, on a small bus or a full one" with scenarios {
  play(() => {
    party = Party(["Ann"])
    for _ in 0..each(2, 3, 4, 9) { party.host().send(Server.boarding.add_regular(party.code)) }
    party.depart()
    party.pass_stops(4)
    expect party.view("Ann").passengers.all(it => it.turns.size == 4 and it.vote is none)
    party.vote("Ann", seat("3B"))
    expect party.view("Ann").stage is :over(_) and party.view("Ann").secrets.durian?.trail.size == 5
  })
}

test "innocent regulars announce what they smelled at each stop, wherever they've moved"
    with scenarios {
  play(() => {
    party = Party(["Ann"])
    for _ in 0..9 { party.host().send(Server.boarding.add_regular(party.code)) }
    _ = party.depart_with_smuggler("Ann")
    party.pass_stops(4)
    trail = party.trail()
    for regular in party.view("Ann").passengers[1..] {
      smelled = List.filled_by(
        4,
        stop => smell_between(regular.turns[stop].seat.label(), trail[stop].label()),
      )
      expect regular.turns.filter_map(it => it.announced.map(reading => Int(reading))) == smelled
    }
  })
}

test "the host fills the bus with regulars, and takes one off again" with scenarios, test_tabs {
  play(() => {
    party = Party(["Ann"])
    adding = Server.boarding.add_regular(party.code)
    for _ in 0..8 { party.host().send(adding) }
    ann = party.open("Ann")
    ann.click("Add a regular")
    expect ann.is_visible("10 of 10") and ann.is_disabled("Add a regular")
    expect party.host().send(adding) fails e and e.message == "That bus is full."
    ann.click("Take Uncle Raj off the bus")
    expect ann.count(css(".rider")) == 9
  })
}
