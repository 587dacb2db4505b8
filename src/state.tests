// These tests break each rule in `State.rules` on purpose. The mutations never do, so nothing else
// would notice if a rule were weakened or removed.
import ../share/bus { all_seats, seat }
import ../share/passenger { Passenger, Turn, Vote }
import ../share/route { Stage }
import ./durian { Cover }
import ./ride { sample_ride }

pub fn empty_state() -> State { State {} }

// Returns the name of the rule that `user_id` would break by this edit, or "" if there's none. The
// edit is made at the epoch. Once the ride has left, Bo has the durian, starting under 2B.
fn broken_from(start: Ride, user_id: Str, make_edit: fn(edit State)) -> Text {
  var before = State {}
  for name in ["Ann", "Bo", "Cy", "Di"] { before.names.put(name.lower_ascii(), Text(name)) }
  before.rides.put("BUS", start)
  if start.stage != :boarding {
    put_durian(edit before, "bo", ["2B", "2C", "2B", "2C", "2B"][..start.stage.leg() + 1])
  }

  broken_in(before, user_id, make_edit)
}

fn broken_in(before: State, user_id: Str, make_edit: fn(edit State)) -> Text {
  var after = copy before, tx = saved_state.fake_tx(user_id, Moment.epoch())
  make_edit(edit after)
  saved_state.run_rules(before, after, edit tx)
  tx.broken_rule.map(rule => "{rule.text()}") else ""
}

fn broken_on(start: Ride, user_id: Str, make_edit: fn(edit Ride)) -> Text {
  broken_from(start, user_id, db => edit_ride(edit db, make_edit))
}

// These two start from the sample ride.
fn broken_by(user_id: Str, stage: Stage, make_edit: fn(edit State)) -> Text {
  broken_from(sample_ride(stage), user_id, make_edit)
}

fn broken_on_ride(user_id: Str, stage: Stage, make_edit: fn(edit Ride)) -> Text {
  broken_on(sample_ride(stage), user_id, make_edit)
}

// Ann starts the sample ride, and makes this edit in the same change.
fn broken_on_leaving(make_edit: fn(edit Ride)) -> Text {
  broken_by("ann", :boarding, db => {
    put_durian(edit db, "bo", ["2B"])
    edit_ride(edit db, ride => { ride.stage = :at_stop(0) })
    edit_ride(edit db, make_edit)
  })
}

fn edit_ride(edit db: State, make_edit: fn(edit Ride)) {
  _ = db.rides.update("BUS", ride => make_edit(edit ride))
}

fn just_opened() -> Ride {
  var ride = sample_ride(:boarding)
  ride.passengers.truncate(1)
  ride
}

fn with_cy_as_regular(stage: Stage) -> Ride {
  var ride = sample_ride(stage)
  ride.passengers[2].is_regular = true
  ride
}

fn put_durian(edit db: State, smuggler_id: Str, trail: [Str]) {
  db.durians.put("BUS", Private("BUS", Durian { smuggler_id, trail: trail.map(it => seat(it)) }))
}

test "nobody can set someone else's name" {
  expect broken_by("ed", :boarding, db => db.names.put("ed", "Ed")) == ""
  expect broken_by("bo", :boarding, db => db.names.put("ann", "Anna")).contains("else's name")
}

test "nobody can put words in someone else's mouth" {
  message = Message { author_id: "ann", text: "It was me." }
  expect broken_by("ann", :boarding, db => db.messages.put(("BUS", 1), message)) == ""
  expect broken_by("bo", :boarding, db => db.messages.put(("BUS", 1), message)).contains("mouth")
}

test "a name never changes" {
  expect broken_by("ann", :boarding, db => db.names.put("ann", "Bo")).contains("never changes")
  expect broken_by("ann", :boarding, db => db.names.remove("ann")).contains("never changes")
}

test "a message stays until 200 more have come, or its ride is canceled" {
  (rule, said) = ("a message stays", Message { author_id: "ann", text: "It's Bo." })
  reply = Message { author_id: "bo", text: "It's Cy." }
  var before = State {}
  before.rides.put("BUS", sample_ride(:boarding))
  before.messages.put(("BUS", 1), said)

  expect broken_in(before, "bo", db => db.messages.put(("BUS", 1), reply)).contains(rule)
  expect broken_in(before, "ann", db => db.messages.put(("BUS", 1), Message {
    ..said,
    text: "Hi.",
  })).contains(rule)

  expect broken_in(before, "ann", db => {
    db.rides.remove("BUS")
    db.messages.remove(("BUS", 1))
  }) == ""

  number = each(200, 201)
  broken = broken_in(before, "bo", db => {
    db.messages.put(("BUS", number), reply)
    db.messages.remove(("BUS", 1))
  })

  expect if number == 201 { broken == "" } else { broken.contains(rule) }
}

test "a ride's host is whoever opened it" {
  rule = "whoever opened"
  (user_id, stage) = (each("ann", "bo"), each(Stage.boarding, Stage.at_stop(0)))
  expect broken_on_ride(user_id, stage, ride => { ride.host_id = "bo" }).contains(rule)
  expect broken_on_ride("ann", :boarding, ride => ride.passengers.retain(it => it.id != "ann"))
    .contains(rule)

  expect broken_by("ann", stage, db => db.rides.put("NEW", just_opened())) == ""
  expect broken_by("bo", stage, db => db.rides.put("NEW", sample_ride(:boarding))).contains(rule)
}

test "the host sets the house rules, before leaving" {
  (user_id, stage) = (each("ann", "bo"), each(Stage.boarding, Stage.at_stop(0), Stage.voting))
  (was_on, is_whiff) = (each(false, true), each(false, true))
  start = Ride { ..sample_ride(stage), has_last_whiff: was_on, has_accomplice: was_on }
  broken = broken_on(start, user_id, ride => {
    if is_whiff { ride.has_last_whiff = not was_on } else { ride.has_accomplice = not was_on }
  })

  is_allowed = user_id == "ann" and stage == :boarding
  expect if is_allowed { broken == "" } else { broken.contains("house rule") }
}

test "no two people have the same seat" {
  expect broken_on_ride("ann", :boarding, ride => { ride.passengers[2].seat = seat("1B") }) == ""
  expect broken_on_ride("ann", :boarding, ride => { ride.passengers[2].seat = seat("1A") })
    .contains("same seat")
}

test "only the host arranges, starts or cancels a ride" {
  rule = "only the host"
  expect broken_on_ride("cy", :boarding, ride => ride.passengers.truncate(2)) == ""
  expect broken_on_ride("bo", :boarding, ride => ride.passengers.truncate(2)).contains(rule)
  expect broken_on_ride("bo", :boarding, ride => { ride.passengers[2].seat = seat("1B") })
    .contains(rule)
  expect broken_on_ride("bo", :boarding, ride => { ride.passengers[1].seat = seat("1B") })
    .contains(rule)
  expect broken_on_ride("bo", :boarding, ride => { ride.stage = :at_stop(0) }).contains(rule)
  expect broken_by("bo", :boarding, db => db.rides.remove("BUS")).contains(rule)
}

test "nobody gets on or off once the bus has left" {
  rule = "on or off"
  expect broken_on_ride("cy", :at_stop(0), ride => ride.passengers.truncate(2)).contains(rule)
  expect broken_on_ride("ann", :at_stop(0), ride => { ride.passengers[2].id = "di" }).contains(rule)
  expect broken_by("ann", :at_stop(0), db => db.rides.remove("BUS")).contains(rule)
}

test "the smuggler is on the bus, and never changes" {
  expect broken_by("ann", :boarding, db => put_durian(edit db, "di", ["2B"])).contains("smuggler")
  expect broken_by("bo", :at_stop(0), db => put_durian(edit db, "cy", ["2B"])).contains("smuggler")
}

test "nobody plays twice, plays for someone else or takes a turn back" {
  (rule, turn) = ("plays twice", Turn { seat: seat("1A"), announced: 2 })
  expect broken_on_ride("ann", :at_stop(0), ride => ride.passengers[0].turns.push(turn)) == ""
  expect broken_on_ride("bo", :at_stop(0), ride => ride.passengers[0].turns.push(turn))
    .contains(rule)
  expect broken_on_ride("ann", :at_stop(0), ride => ride.passengers[0].turns.extend([turn, turn]))
    .contains(rule)
  expect broken_on_ride("ann", :at_stop(1), ride => { ride.passengers[0].turns[0] = turn })
    .contains(rule)
  expect broken_on_ride("ann", :at_stop(1), ride => { ride.passengers[0].seat = seat("1B") })
    .contains(rule)
}

test "a turn records the seat that it was taken in" {
  (recorded, moved_to) = (each("1A", "4B"), each("1A", "4B"))
  broken = broken_on_ride("ann", :at_stop(each(0, 3)), ride => {
    ride.passengers[0].turns.push(Turn { seat: seat(recorded), announced: 2 })
    ride.passengers[0].seat = seat(moved_to)
  })

  expect if recorded == "1A" { broken == "" } else { broken.contains("records the seat") }
}

test "the vote comes after everyone's turn at four stops" {
  expect broken_on_ride("ann", :at_stop(0), ride => { ride.stage = :at_stop(1) })
    .contains("four stops")
  expect broken_on_ride("ann", :at_stop(each(2, 3)), ride => { ride.stage = :voting })
    .contains("four stops")
}

test "the fruit slides one seat at a time" {
  rule = "one seat at a time"
  expect broken_by("bo", :at_stop(0), db => put_durian(edit db, "bo", [
    "2B", each("2B", "3C", "2D"),
  ])).contains(rule)
  expect broken_by("bo", :at_stop(0), db => put_durian(edit db, "bo", ["2C"])).contains(rule)
}

test "a regular's first slide is one seat, though it's saved with the deal" {
  label = each("2C", "2B", "5A")
  broken = broken_from(with_cy_as_regular(:boarding), "ann", db => {
    put_durian(edit db, "cy", ["2B", label])
    edit_ride(edit db, ride => {
      ride.stage = :at_stop(0)
      ride.passengers[2].turns.push(Turn { seat: seat("5D"), announced: 0 })
    })
  })

  expect if label == "2C" { broken == "" } else { broken.contains("one seat at a time") }
}

test "nobody votes early, late or for someone else" {
  vote = Vote { seat: seat("1A"), suspect_id: none }
  expect broken_on_ride("ann", :voting, ride => { ride.passengers[0].vote = vote }) == ""
  expect broken_on_ride("bo", :voting, ride => { ride.passengers[0].vote = vote })
    .contains("someone else")
  stage = each(Stage.at_stop(3), Stage.over(seat("1A")))
  expect broken_on_ride("ann", stage, ride => { ride.passengers[0].vote = vote })
    .contains("plays twice")
}

test "a last whiff is told once, before its owner votes" {
  (rule, start) = ("a last whiff", Ride { ..sample_ride(:voting), has_last_whiff: true })
  expect broken_on(start, "ann", ride => { ride.passengers[0].last_whiff = 2 }) == ""
  expect broken_on(start, "bo", ride => { ride.passengers[0].last_whiff = 2 }).contains(rule)
  expect broken_on(start, "bo", ride => { ride.passengers[1].last_whiff = 2 }).contains(rule)
  expect broken_on_ride("ann", :voting, ride => { ride.passengers[0].last_whiff = 2 })
    .contains(rule)

  var told = copy start
  told.passengers[0].last_whiff = 2
  expect broken_on(told, "ann", ride => { ride.passengers[0].last_whiff = 3 }).contains(rule)
  expect broken_on(told, "ann", ride => { ride.passengers[0].last_whiff = none }).contains(rule)
}

test "nobody, even a regular, tells a last whiff before the vote or after the search" {
  stage = each(Stage.at_stop(3), Stage.over(seat("1A")))
  (start, place) = (Ride { ..with_cy_as_regular(stage), has_last_whiff: true }, each(0, 2))
  expect broken_on(start, "ann", ride => { ride.passengers[place].last_whiff = 2 })
    .contains("a last whiff")
}

test "one seat is searched, and none has more votes" {
  (label, is_allowed) = each(("2B", true), ("1A", false), ("5A", false))
  broken = broken_on_ride("ann", :voting, ride => {
    ride.passengers[0].vote = Vote { seat: seat("1A"), suspect_id: none }
    ride.stage = :over(seat(label))
  })

  expect if is_allowed { broken == "" } else { broken.contains("none has more votes") }
}

test "without a bell, nobody is marked as silent or loses their vote" {
  silence = Turn { seat: seat("1A"), announced: none }
  expect broken_on_ride("bo", :at_stop(0), ride => ride.passengers[0].turns.push(silence))
    .contains("someone else")
  expect broken_on_ride("bo", :voting, ride => { ride.stage = :over(seat("2B")) })
    .contains("everyone's turn")
}

test "the fruit slides once for each of the smuggler's turns" {
  (rule, turn) = ("once for each", Turn { seat: seat("3B"), announced: 0 })
  expect broken_by("bo", :at_stop(0), db => put_durian(edit db, "bo", ["2B", "2C"])).contains(rule)
  expect broken_on_ride("bo", :at_stop(0), ride => ride.passengers[1].turns.push(turn))
    .contains(rule)

  expect broken_by("bo", :at_stop(0), db => {
    put_durian(edit db, "bo", ["2B", "2C"])
    edit_ride(edit db, ride => ride.passengers[1].turns.push(turn))
  }) == ""
}

test "the fruit isn't dealt before the bus leaves, or slid after the last stop" {
  (rule, trail) = ("once for each", ["2B", "2C", "2B", "2C", "2B", "2C"])
  expect broken_by("ann", :boarding, db => put_durian(edit db, "bo", ["2B"])).contains(rule)
  stage = each(Stage.voting, Stage.over(seat("2B")))
  expect broken_by("bo", stage, db => put_durian(edit db, "bo", trail)).contains(rule)
}

test "nobody has two places on a bus, and so two turns at a stop" {
  twin = Passenger { ..sample_ride(:boarding).passengers[0], seat: seat("1D") }
  expect broken_on_ride("ann", :boarding, ride => ride.passengers.push(twin))
    .contains("once for each")
}

test "a ride that's out of step isn't played on" {
  var start = sample_ride(:at_stop(1))
  start.passengers[2].turns.clear()
  turn = Turn { seat: seat("1A"), announced: 0 }
  expect broken_on(start, "ann", ride => ride.passengers[0].turns.push(turn))
    .contains("out of step")
}

test "nobody becomes someone else during a ride" {
  (rule, turn) = ("becomes someone else", Turn { seat: seat("1A"), announced: 2 })
  (name, is_regular) = each(("Ann", true), ("Bo", false))
  expect broken_on_ride("ann", :at_stop(0), ride => {
    ride.passengers[0] = Passenger { ..ride.passengers[0], name, is_regular, turns: [turn] }
  }).contains(rule)

  expect broken_on_leaving(ride => { ride.passengers[2].is_regular = true }).contains(rule)

  start = with_cy_as_regular(:at_stop(0))
  expect broken_on(start, "ann", ride => { ride.passengers[2].is_regular = false }).contains(rule)
}

test "a regular has one turn at each stop, from their own seat, and can't take it back" {
  (start, turn) = (with_cy_as_regular(:at_stop(1)), Turn { seat: seat("5D"), announced: 2 })
  expect broken_on(start, "ann", ride => ride.passengers[2].turns.push(turn)) == ""
  expect broken_on(start, "ann", ride => ride.passengers[2].turns.extend([turn, turn]))
    .contains("plays twice")
  expect broken_on(start, "ann", ride => {
    ride.passengers[2].turns = List.filled(each(0..3), turn)
  }).contains("takes a turn back")

  misplaced = Turn { ..turn, seat: seat("4B") }
  expect broken_on(start, "ann", ride => ride.passengers[2].turns.push(misplaced))
    .contains("records the seat")
}

test "a regular can't vote early or late, or change their vote" {
  start = with_cy_as_regular(each(Stage.at_stop(3), Stage.voting, Stage.over(seat("1A"))))
  vote = Vote { seat: seat("1A"), suspect_id: none }
  expect broken_on(start, "ann", ride => { ride.passengers[2].vote = vote }).contains("plays twice")
}

test "a regular's vote names another passenger, unless an older release saved it" {
  start = with_cy_as_regular(:voting)
  anns = Vote { seat: seat("1A"), suspect_id: none }
  expect broken_on(start, "ann", ride => { ride.passengers[0].vote = anns }) == ""

  var undecided = copy start
  undecided.passengers[2].vote = none
  suspect_id: Text? = each(some("bo"), some("cy"), some("di"), none)
  broken =
    broken_on(undecided, "ann", ride => { ride.passengers[2].vote = Vote { ..anns, suspect_id } })

  expect if suspect_id == "bo" { broken == "" } else { broken.contains("names another") }
}

test "the host can't drop someone, or play for them, as the bus leaves" {
  turn = Turn { seat: seat("5D"), announced: 2 }
  expect broken_on_leaving(_ => {}) == ""
  expect broken_on_leaving(ride => ride.passengers.truncate(2)).contains("on or off")
  expect broken_on_leaving(ride => ride.passengers[2].turns.push(turn)).contains("plays for")
}

// Only Cy has had their turn at the first stop, and the bell's deadline is this far away.
fn after_cys_turn(time_left: Duration? = none) -> Ride {
  var ride = sample_ride(:at_stop(0))
  ride.passengers[2].turns.push(Turn { seat: seat("5D"), announced: 0 })
  ride.deadline = time_left.map(it => Moment.epoch() + it)
  ride
}

test "a bell at a stop gives 45 seconds, and can't be cut short or put off" {
  (rule, time) = ("fair warning", each(-1s, 0s, 44_999ms, 45s, 5m, 1h))
  broken = broken_on(after_cys_turn(), "cy", ride => { ride.deadline = Moment.epoch() + time })
  expect if time == 45s { broken == "" } else { broken.contains(rule) }

  rung = after_cys_turn(time_left: 10s)
  expect broken_on(rung, "cy", ride => { ride.deadline = Moment.epoch() + time }).contains(rule)
  expect broken_on(rung, "ann", ride => { ride.deadline = none }).contains(rule)
}

test "a bell at the vote gives five minutes, unless more than half of the people have voted" {
  // Bo and Cy have voted, and Ann hasn't.
  var start = sample_ride(:voting)
  (is_regular, has_voted, fair_time) =
    each((false, true, 45s), (false, false, 5m), (true, true, 5m), (true, false, 5m))
  start.passengers[2].is_regular = is_regular
  if not has_voted { start.passengers[2].vote = none }

  time = each(44_999ms, 45s, 299_999ms, 5m, 1h)
  broken = broken_on(start, "bo", ride => { ride.deadline = Moment.epoch() + time })
  expect if time == fair_time { broken == "" } else { broken.contains("fair warning") }

  // A vote that comes after the first ring doesn't let anyone bring the deadline forward.
  rung = Ride { ..start, deadline: Moment.epoch() + 290s }
  expect broken_on(rung, "bo", ride => { ride.deadline = Moment.epoch() + time })
    .contains("fair warning")
}

test "only someone who has played can ring the bell" {
  (rule, deadline) = ("someone who has played", Moment.epoch() + 45s)
  stage = each(Stage.boarding, Stage.at_stop(1), Stage.voting, Stage.over(seat("1A")))
  expect broken_on_ride("ann", stage, ride => { ride.deadline = deadline }).contains(rule)
  expect broken_on_leaving(ride => { ride.deadline = deadline }).contains(rule)
  expect broken_by("ann", stage, db => db.rides.put("NEW", Ride { ..just_opened(), deadline }))
    .contains(rule)
  expect broken_on_ride("bo", :voting, ride => { ride.deadline = deadline }) == ""
}

test "someone can be marked silent or lose their vote at the deadline, and not just before" {
  time_left = each(1ms, 0s)
  start = after_cys_turn(time_left)
  (silence, lie) =
    (Turn { seat: seat("1A"), announced: none }, Turn { seat: seat("1A"), announced: 4 })
  silenced = broken_on(start, "cy", ride => ride.passengers[0].turns.push(silence))
  expect if time_left == 0s { silenced == "" } else { silenced.contains("someone else") }
  expect broken_on(start, "cy", ride => ride.passengers[0].turns.push(lie)).contains("someone else")

  voting = Ride { ..sample_ride(:voting), deadline: start.deadline }
  searched = broken_on(voting, "cy", ride => {
    ride.stage = :over(seat("2B"))
    ride.deadline = none
  })

  expect if time_left == 0s { searched == "" } else { searched.contains("everyone's turn") }
}

test "a deadline isn't carried over to the next stop" {
  is_cleared = each(true, false)
  broken = broken_from(after_cys_turn(time_left: 0s), "cy", db => {
    put_durian(edit db, "bo", ["2B", "2C"])
    edit_ride(edit db, ride => {
      for edit it in ride.passengers[..2] { it.turns.push(Turn { seat: it.seat, announced: none }) }
      ride.stage = :at_stop(1)
      if is_cleared { ride.deadline = none }
    })
  })

  expect if is_cleared { broken == "" } else { broken.contains("fair warning") }
}

test "someone boards only by their own choice, under their own name" {
  (rule, di) = ("as themselves", Passenger { id: "di", name: "Di", seat: seat("1D") })
  expect broken_on_ride("di", :boarding, ride => ride.passengers.push(di)) == ""
  expect broken_on_ride("di", :boarding, ride => ride.passengers.push(Passenger {
    ..di,
    name: "Bo",
  })).contains(rule)

  dragged_on = Passenger { ..di, is_regular: each(false, true) }
  expect broken_on_ride("ann", :boarding, ride => ride.passengers.push(dragged_on)).contains(rule)

  regular = Passenger { ..di, id: "regular:Di", is_regular: true }
  expect broken_on_ride("ann", :boarding, ride => ride.passengers.push(regular)) == ""
  expect broken_on_ride("bo", :boarding, ride => ride.passengers.push(regular))
    .contains("only the host")
}

test "before the bus leaves, the host can't play for someone or make them a regular" {
  bo = sample_ride(:boarding).passengers[1]
  changed = each(
    Passenger { ..bo, is_regular: true },
    Passenger { ..bo, turns: [Turn { seat: bo.seat, announced: 4 }] },
    Passenger { ..bo, vote: Vote { seat: bo.seat, suspect_id: none } },
    Passenger { ..bo, last_whiff: 2 },
  )
  expect broken_on_ride("ann", :boarding, ride => { ride.passengers[1] = changed })
    .contains("nothing played")
}

test "a ride can't be opened part of the way along" {
  opened = Ride { ..just_opened(), stage: each(Stage.at_stop(0), Stage.over(seat("1A"))) }
  expect broken_by("ann", :boarding, db => db.rides.put("NEW", opened)).contains("nothing played")
}

test "a bus carries 3 to 10 passengers" {
  (rule, count) = ("3 to 10", each(10, 11))
  broken = broken_on(just_opened(), "ann", ride => {
    for i in 1..count {
      ride.passengers.push(Passenger {
        id: "regular:{i}",
        name: "{i}",
        is_regular: true,
        seat: all_seats[i],
      })
    }
  })

  expect if count == 10 { broken == "" } else { broken.contains(rule) }

  var pair = sample_ride(:boarding)
  pair.passengers.truncate(2)
  expect broken_on(pair, "ann", ride => { ride.stage = :at_stop(0) }).contains(rule)
}

// The sample ride with the house rule on, and regulars in the second row to make up this count.
fn ride_with_accomplice(stage: Stage, count: Int = 5) -> Ride {
  var ride = Ride { ..sample_ride(stage), has_accomplice: true }
  for i in 3..count {
    ride.passengers.push(Passenger {
      ..ride.passengers[0],
      id: "regular:{i}",
      is_regular: true,
      seat: all_seats[i + 1],
    })
  }

  ride
}

test "an accomplice needs five passengers" {
  count = each(3, 4, 5)
  broken =
    broken_on(ride_with_accomplice(:boarding, count), "ann", ride => { ride.stage = :at_stop(0) })

  expect broken.contains("needs five") == (count < 5)
}

fn edit_durian(edit db: State, make_edit: fn(edit Durian)) {
  var durian = db.uncover_durian("BUS") else never
  make_edit(edit durian)
  db.hide_durian("BUS", durian)
}

test "an accomplice is dealt by the house rule, for good" {
  (rule, has_accomplice) = ("dealt by the house rule", each(false, true))
  accomplice_id: Text? = each(none, some("bo"), some("cy"), some("di"))
  broken = broken_from(Ride { ..ride_with_accomplice(:boarding), has_accomplice }, "ann", db => {
    db.add_durian("BUS", Durian { smuggler_id: "bo", trail: [seat("2B")], accomplice_id })
    edit_ride(edit db, ride => { ride.stage = :at_stop(0) })
  })

  is_allowed = if has_accomplice { accomplice_id == "cy" } else { accomplice_id is none }
  expect if is_allowed { broken == "" } else { broken.contains(rule) }

  var before = State {}
  before.rides.put("BUS", ride_with_accomplice(:at_stop(0)))
  before.add_durian("BUS", Durian { smuggler_id: "bo", trail: [seat("2B")], accomplice_id: "ann" })
  expect broken_in(before, "bo", db => edit_durian(edit db, it => {
    it.accomplice_id = accomplice_id
  })).contains(rule)
}

// Bo's turn at the second stop, which `user_id` saves with these covers. Bo named 4C for this stop,
// if he has an accomplice, and the bell's time is up.
fn broken_by_covers(user_id: Str, covers: [(Int, Str)], accomplice_id: Text? = "cy") -> Text {
  var before = State {}
  before.rides.put("BUS", Ride { ..ride_with_accomplice(:at_stop(1)), deadline: Moment.epoch() })
  before.add_durian("BUS", Durian {
    smuggler_id: "bo",
    trail: [seat("2B"), seat("2C")],
    accomplice_id,
    covers: if accomplice_id is none { [] } else { [Cover { leg: 1, seat: seat("4C") }] },
  })

  broken_in(before, user_id, db => {
    edit_ride(edit db, ride => ride.passengers[1].turns.push(Turn {
      seat: seat("3B"),
      announced: none,
    }))

    edit_durian(edit db, durian => {
      durian.trail.push(seat("2B"))
      durian.covers = covers.map(((leg, label)) => Cover { leg, seat: seat(label) })
    })
  })
}

test "a cover comes with the smuggler's slide, for good" {
  rule = "a cover comes"
  expect broken_by_covers(each("bo", "cy"), [(1, "4C")]) == ""
  expect broken_by_covers("bo", [(1, "4C"), (2, "5A")]) == ""
  expect broken_by_covers(each("ann", "cy"), [(1, "4C"), (2, "5A")]).contains(rule)
  expect broken_by_covers("bo", [(2, "5A")], accomplice_id: none).contains(rule)
  expect broken_by_covers("bo", [(1, "4C"), (each(0, 1, 3), "5A")]).contains(rule)
  expect broken_by_covers("bo", [(1, "5A")]).contains(rule)
  expect broken_by_covers("bo", []).contains(rule)
}

test "a stranger can't change a ride or its chat" {
  (start, turn) = (with_cy_as_regular(:at_stop(0)), Turn { seat: seat("5D"), announced: 2 })
  expect broken_on(start, "di", ride => ride.passengers[2].turns.push(turn)).contains("stranger")

  message = Message { author_id: "di", text: "It's Bo." }
  expect broken_from(start, "di", db => db.messages.put(("BUS", 1), message)).contains("stranger")
}

test "nobody hosts more than a day's rides, or puts one down to another day" {
  // Ann has already opened one today.
  (count, age, is_allowed) = each((199, 0s, true), (200, 0s, false), (1, 24h, false))
  broken = broken_by("ann", :boarding, db => {
    for i in 0..count {
      db.rides.put("{i}", Ride { ..just_opened(), opened_at: Moment.epoch() - age })
    }
  })

  expect if is_allowed { broken == "" } else { broken.contains("a day's rides") }
}

test "nobody sends more than a day's messages, or puts one down to another day" {
  (count, age, is_allowed) = each((1_000, 0s, true), (1_001, 0s, false), (1, 24h, false))
  message = Message { author_id: "ann", text: "Phew.", sent_at: Moment.epoch() - age }
  broken = broken_by("ann", :boarding, db => {
    for i in 0..count { db.messages.put(("BUS", i), message) }
  })

  expect if is_allowed { broken == "" } else { broken.contains("a day's messages") }
}

// The edit is made at the epoch.
fn count_of(count: Int, age: Duration = 0s) -> ChangeCount {
  ChangeCount { day: time.date(Moment.epoch() - age), count }
}

test "nobody saves more than a day's changes, which are counted from midnight" {
  (count, age, is_allowed) = each((4_999, 0s, true), (5_000, 0s, false), (5_000, 1s, true))
  var before = State {}
  before.change_counts.put("ann", count_of(count, age))
  broken = broken_in(before, "ann", _ => {})
  expect if is_allowed { broken == "" } else { broken.contains("try again later") }
  expect broken_in(before, "bo", _ => {}) == ""
}

test "nobody clears their own count of changes, or adds to another's" {
  var before = State {}
  before.change_counts.put("ann", count_of(7))
  expect broken_in(before, "ann", db => db.change_counts.remove("ann")).contains("counts once")
  expect broken_in(before, "bo", db => db.change_counts.put("ann", count_of(8)))
    .contains("counts once")
}
