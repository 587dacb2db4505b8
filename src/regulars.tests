import test_tabs { css }
import server/scenarios
import ../share/bus { all_seats, seat }
import ../share/passenger { Turn }
import ./durian { Durian }
import ./main { play }
import ./page { logbook_column }
import ./party { Party, ed_and_bo, five_aboard, play_scripted_stop, smell_between }
import ./ride { sample_ride }

// Bo has taken the fruit along 1A, 2A, 2B, 1B and 1C. Bo always said 0, and Cy really smelled 0.
fn at_the_vote() -> (Ride, Durian) {
  var ride = sample_ride(:voting)
  for edit passenger in ride.passengers { passenger.vote = none }
  (ride, Durian { smuggler_id: "bo", trail: ["1A", "2A", "2B", "1B", "1C"].map(it => seat(it)) })
}

// Returns every vote that the passenger in this place might cast.
fn votes_of(place: Size, ride: Ride, durian: Durian) -> List<Vote> {
  me = ride.passengers[place]
  role: Role = if me.id == "bo" {
    :smuggler(none)
  } else {
    :innocent(durian.shown_to(me, ride).readings)
  }

  List.filled_by(60, _ => choose_vote(me, role, ride))
}

fn labels(votes: [Vote]) -> List<Text> {
  all_seats.filter(it => votes.any(vote => vote.seat == it)).map(it => it.label())
}

test "an innocent regular blames the liar, and follows a vote only if it could be right" {
  (start, durian) = at_the_vote()
  expect votes_of(0, start, durian).all(it => it.suspect_id == "bo")
  expect labels(votes_of(0, start, durian)) == ["1A", "1C", "2B", "3A"]

  var ride = copy start
  ride.passengers[1].vote = Vote { seat: seat("5A"), suspect_id: none }
  ride.passengers[2].vote = Vote { seat: seat("2B"), suspect_id: none }
  expect labels(votes_of(0, ride, durian)) == ["2B"]
}

test "a smuggling regular blames someone else, and follows a vote only if it fits their story" {
  // Bo's story now has the fruit under 3B and back twice, and so ends under 3B or two steps from
  // it.
  (start, durian) = at_the_vote()
  var ride = copy start
  for stop, reading in [4, 3, 4, 3] { ride.passengers[1].turns[stop].announced = reading }
  ride.passengers[0].vote = Vote { seat: seat("1A"), suspect_id: none }
  votes = votes_of(1, ride, durian)
  expect labels(votes) == ["1B", "2A", "2C", "3B", "3D", "4A", "4C", "5B"]
  expect Set.of(votes.filter_map(it => it.suspect_id)) == Set.of<Text>(["ann", "cy"])

  ride.passengers[2].vote = Vote { seat: seat("2C"), suspect_id: none }
  expect labels(votes_of(1, ride, durian)) == ["2C"]
}

// The fruit has gone 3C, 2C, 2B, 3B and 3C. Bo and Ed have both told of one that went 5A, 5B, 5A,
// 4A and 5A, and the others have told the truth.
fn with_two_liars() -> (Ride, Durian) {
  (trail, story) = (["3C", "2C", "2B", "3B", "3C"], ["5A", "5B", "5A", "4A", "5A"])
  passengers = [("ann", "2A"), ("bo", "4D"), ("cy", "1C"), ("di", "5B"), ("ed", "3B")].map(
    ((id, label)) => {
      told = (if id == "bo" or id == "ed" { story } else { trail }).map(
        it => Reading(smell_between(label, it))
      )
      turns = told[..4].map(it => Turn { seat: seat(label), announced: it })
      Passenger { id, name: id, seat: seat(label), turns, last_whiff: told[4] }
    }
  )

  ride = Ride { ..sample_ride(:voting), has_last_whiff: true, has_accomplice: true, passengers }
  (ride, Durian { smuggler_id: "ed", trail: trail.map(it => seat(it)), accomplice_id: "bo" })
}

test "an innocent regular allows for two liars, but only if there's an accomplice" {
  (ride, durian) = with_two_liars()
  votes = votes_of(0, ride, durian)
  expect labels(votes) == ["3C"]
  expect Set.of(votes.filter_map(it => it.suspect_id)) == Set.of<Text>(["bo", "ed"])
  guesses = votes_of(0, Ride { ..ride, has_accomplice: false }, durian)
  expect Set.of(guesses.map(it => Text(it.suspect_id else "")))
    == Set.of<Text>(["bo", "cy", "di", "ed"])
}

// Four regulars join them. Each person stays put and announces 0 and then 4, which no fruit could
// explain, and then Ann votes.
fn lie_until_the_vote(party: Party) {
  party.add_regulars(4)
  party.depart()
  for reading in [0, 4, 0, 0] {
    for name in party.names { party.take_turn(name, announced: reading) }
  }

  party.vote("Ann", seat("3C"))
}

test "when too many have lied, the logbook still shows each regular blaming someone else"
    with scenarios, test_tabs {
  play(() => {
    has_accomplice = each(false, true)
    party = if has_accomplice { Party(["Ann", "Bo", "Cy"]) } else { Party(["Ann", "Bo"]) }
    if has_accomplice { party.allow_accomplice() }
    lie_until_the_vote(party)
    bo = party.open("Bo")
    (riders, votes) = (logbook_column(bo, 1), logbook_column(bo, 6))
    expect riders.size == party.names.size + 4
    for row in party.names.size..riders.size {
      expect riders.any(it => it != riders[row] and votes[row].ends_with(" blames {it}"))
    }
  })
}

// Where the fruit could end up if these readings were true, worked out without the app's code.
fn ends_that_fit(turns: [Turn]) -> List<Text> {
  every_label = all_seats.map(it => it.label())
  var ends = copy every_label
  for turn in turns {
    fitting = ends.filter(it => turn.announced == Reading(smell_between(turn.seat.label(), it)))
    ends = every_label.filter(next => fitting.any(it => smell_between(it, next) == 3))
  }

  ends
}

test "an innocent regular then votes by their nose, and names each of the other five about as often"
    with scenarios {
  set_time_limit(5m)
  play(() => {
    friends = Party(["Ann", "Bo"])
    var blamed = List<Int>()
    while blamed.size < 300 {
      scenarios.wait(2m)  // An account can only try 60 codes an hour.
      party = friends.on_another_bus()
      lie_until_the_vote(party)
      party.vote("Bo", seat("3C"))
      seen = party.view("Ann")
      for me in seen.passengers[2..].filter(it => it.id != seen.secrets.durian?.smuggler_id) {
        vote = me.vote else never
        expect ends_that_fit(me.turns).has(vote.seat.label()) and vote.suspect_id is not none
        others = seen.passengers.filter(it => it.id != me.id)
        blamed.push(others.find_where(it => it.id == vote.suspect_id) else never)
      }
    }

    // A fair lot falls outside these bounds less than once in 100,000 tries.
    for place in 0..5 { expect 29 <= blamed[..300].count(it => it == place) <= 95 }
  })
}

test "an accomplice regular names any innocent, and with no cover votes for any seat, popular or not" {
  var ride = with_two_liars().0
  ride.passengers[0].vote = Vote { seat: seat("3C"), suspect_id: none }
  cover = each(none, some(seat("3A")))
  role = Role.accomplice([2, 1, 0, 1, 2], Plot { smuggler_id: "ed", accomplice_id: "bo", cover })
  votes = List.filled_by(400, _ => choose_vote(ride.passengers[1], role, ride))
  expect if cover is none { labels(votes).size == 20 } else { labels(votes) == ["3A"] }
  expect Set.of(votes.map(it => Text(it.suspect_id else ""))) == Set.of<Text>(["ann", "cy", "di"])
}

test "an accomplice regular announces each cover's smell, or else the truth" with scenarios {
  play(() => {
    // Of her three free neighbors and her own seat, a lot of 3 keeps her in 4D.
    party = five_aboard(replaced: "Bo")
    _ = party.depart_with(smuggler: "Ed", fruit: "3C", accomplice: "Auntie Mei", then: [3])
    for stop, cover in [some("4C"), none, none, some("3A")] {
      if stop < 3 { Random.below.answer_next(3) }
      play_scripted_stop(party, cover)
    }

    mei = party.view("Ann").passengers[4]
    expect mei.turns.map(it => it.announced else never) == [2, 3, 0, 1] and mei.last_whiff == 0
    party.vote("Ann", seat("3C"))
    vote = party.view("Ann").passengers[4].vote else never
    expect vote.seat == seat("3A")
      and ["Ann", "Cy", "Di"].any(it => party.id(it) == vote.suspect_id)
  })
}

test "a smuggling regular shows the accomplice a cover at each leg, and keeps to it"
    with scenarios {
  play(() => {
    party = ed_and_bo(replaced: "Ed")
    var covers = List<Seat>()
    for leg in 1..=4 {
      play_scripted_stop(party)
      seen = party.view("Bo")
      (cover, mei) = (seen.secrets.plot?.cover else panic("she names one"), seen.passengers[4])
      expect mei.announced_at(leg)
        == Reading(smell_between(mei.seat_at(leg).label(), cover.label()))
      if covers.last() is some(last) { expect last.neighbors().has(cover) }
      covers.push(cover)
    }

    party.vote("Ann", seat("3C"))
    expect party.view("Bo").passengers[4].vote?.seat == covers[3]
  })
}

test "an innocent regular tells the truth, and the smuggler's story may start anywhere" {
  ann = sample_ride(:at_stop(0)).passengers[0]
  expect choose_reading(ann, :innocent([2, 3]), 0) == 2
  openings = List.filled_by(200, _ => Int(choose_reading(ann, :smuggler(none), 0)))
  expect Set.of(openings) == Set.of([0, 1, 2, 3, 4])
}

test "one person plays a whole ride with regulars, on a small bus or a full one" with scenarios {
  play(() => {
    party = Party(["Ann"])
    party.add_regulars(each(2, 3, 4, 9))
    party.depart()
    party.pass_stops(4)
    expect party.view("Ann").passengers.all(it => it.turns.size == 4 and it.vote is none)
    party.vote("Ann", seat("3B"))
    expect party.view("Ann").stage is :over(_) and party.view("Ann").secrets.durian?.trail.size == 5
  })
}

test "innocent regulars announce what they smelled at each stop, wherever they've moved"
    with scenarios {
  play(() => {
    party = Party(["Ann"])
    party.add_regulars(9)
    _ = party.depart_with(smuggler: "Ann")
    party.pass_stops(4)
    trail = party.trail()
    for regular in party.view("Ann").passengers[1..] {
      smelled = List.filled_by(
        4,
        stop => smell_between(regular.turns[stop].seat.label(), trail[stop].label()),
      )
      expect regular.turns.filter_map(it => it.announced.map(reading => Int(reading))) == smelled
    }
  })
}

test "the host fills the bus with regulars, and takes one off again" with scenarios, test_tabs {
  play(() => {
    party = Party(["Ann"])
    party.add_regulars(8)
    ann = party.open("Ann")
    ann.click("Add a regular")
    expect ann.is_visible("10 of 10") and ann.is_disabled("Add a regular")
    expect party.add_regulars(1) fails e and e.message == "That bus is full."
    ann.click("Take Uncle Raj off the bus")
    expect ann.count(css(".rider")) == 9
  })
}
