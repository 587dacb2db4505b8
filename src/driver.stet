// What the app does for the regulars, and for players who aren't there. These functions can look at
// the durian, so they save the ride themselves, and return nothing.
import ../share/passenger { Passenger }
import ../share/route { Stop, stop_count }
import ./durian { Durian }
import ./regulars { Role }
import ./ride { Ride }
import ./ride_rules
import ./state { State }

// Call this whenever the bus may have come to a new stop, or to the Depot.
pub fn arrive(edit db: State, code: Str, take ride: Ride) {
  claim succeeds
  claim identical(db.names, old db.names), identical(db.messages, old db.messages)
  claim db.rides.differs_only_at(old db.rides, code)
  claim db.rides.row(code) is some(saved) and only_regulars_played(old ride, saved)
  claim (old db).uncover_durian(code) is some(was)
    and db.uncover_durian(code) is some(now)
    and db.rides.row(code) is some(saved)
    and only_regular_covered(was, now, saved.passengers)

  var durian = db.uncover_durian(code) else panic("a bus that has left has a durian")
  catch_up(edit ride, edit durian)
  db.hide_durian(code, durian)
  db.rides.put(code, ride)
}

fn catch_up(edit ride: Ride, edit durian: Durian) {
  // A refusal here would go to a person, and could show which of the regulars has the fruit.
  claim succeeds
  claim if can_catch_up(old ride, old durian) { ride_rules.is_in_step(ride, durian) }
  claim if ride_rules.has_a_seat_each(old ride) { ride_rules.has_a_seat_each(ride) }
  claim ride_rules.slides_one_seat(old durian, durian)
  claim only_regulars_played(old ride, ride)
  claim only_regular_covered(old durian, durian, old ride.passengers)

  // If the smuggler missed their turn, the fruit rolls by itself. Were it to stay put, the next
  // readings would show that a silent passenger has it.
  if durian.trail.size <= ride.stage.leg() { durian.roll() }

  if ride.stage is :at_stop(stop) { play_regulars(edit ride, edit durian, stop) }
  if ride.stage == :voting and ride.has_last_whiff { tell_last_whiffs(edit ride, durian) }
}

spec fn only_regulars_played(before: Ride, after: Ride) -> Bool {
  after == Ride { ..before, passengers: after.passengers }
    and after.passengers.size == before.passengers.size
    and every i, was in before.passengers {
      now = after.passengers[i]
      identical(now, was)
        or (was.is_regular and after.stage is :at_stop(stop) and has_played_at(stop, was, now))
        or (was.is_regular
          and after.stage == :voting
          and after.has_last_whiff
          and has_told(was, now))
    }
}

// The roles stay as they were, and any new cover is a smuggling regular's, for their own slide.
spec fn only_regular_covered(was: Durian, now: Durian, passengers: [Passenger]) -> Bool {
  size = was.covers.size
  now.smuggler_id == was.smuggler_id
    and now.accomplice_id == was.accomplice_id
    and now.covers.size >= size
    and (every i in 0..size { now.covers[i] == was.covers[i] })
    and (every i in size..now.covers.size { was.trail.size <= now.covers[i].leg < now.trail.size })
    and (now.covers.size == size
      or (was.accomplice_id is not none
        and passengers.any(it => it.id == was.smuggler_id and it.is_regular)))
}

// The two are in step, or would be but that the bus has gone on without the smuggler.
pub spec fn can_catch_up(ride: Ride, durian: Durian?) -> Bool {
  fruit = durian else return false
  ride_rules.is_in_step(ride, fruit)
    or (ride_rules.has_each_once(ride.passengers)
      and ride.passengers.all(it => it.turns.size == ride.stage.leg())
      and ride.carries(fruit.smuggler_id)
      and fruit.trail.size == ride.stage.leg())
}

fn play_regulars(edit ride: Ride, edit durian: Durian, stop: Stop) {
  proved require ride.stage == :at_stop(stop)
  claim before regulars.choose_reading(me, role, _) {
    (role is :smuggler(_)) == (me.id == old durian.smuggler_id)
  }

  claim before regulars.choose_cover(me, role, _) {
    (role is :smuggler(_)) == (me.id == old durian.smuggler_id)
  }

  on_arrival = copy ride.passengers
  for place, regular in on_arrival {
    invariant ride.passengers.size == on_arrival.size
    invariant every i, was in on_arrival {
      now = ride.passengers[i]
      identical(now, was) or (i < place and was.is_regular and has_played_at(stop, was, now))
    }

    invariant ride_rules.slides_one_seat(old durian, durian)
    invariant only_regular_covered(old durian, durian, on_arrival)
    invariant if ride_rules.has_each_once(on_arrival) {
      every i, was in on_arrival {
        slide_count = durian.trail.size - old durian.trail.size
        was.id != durian.smuggler_id
          or ride.passengers[i].turns.size == was.turns.size + slide_count
      }
    }

    if not regular.is_regular or regular.turns.size != stop { continue }
    role = role_of(regular, ride, durian)
    announced = regulars.choose_reading(regular, role, stop)
    ride.take_turn(place, stop, announced, regulars.choose_seat(regular, ride, stop))

    // A regular chooses no slide, so if they have the fruit, it rolls.
    durian.take_turn(regular.id, cover: regulars.choose_cover(ride.passengers[place], role, stop))
  }
}

fn role_of(regular: Passenger, ride: Ride, durian: Durian) -> Role {
  claim (result is :smuggler(_)) == (regular.id == durian.smuggler_id)

  if regular.id == durian.smuggler_id { return :smuggler(durian.plot_at(ride.stage.leg())) }
  secrets = durian.shown_to(regular, ride)
  plot = secrets.plot else return :innocent(secrets.readings)
  :accomplice(secrets.readings, plot)
}

spec fn has_played_at(stop: Stop, was: Passenger, now: Passenger) -> Bool {
  was.turns.size == stop
    and now.turns.size == stop + 1
    and now.turns[..stop] == was.turns
    and now.turns[stop].seat == was.seat
    and Passenger { ..now, seat: was.seat, turns: was.turns } == was
}

fn tell_last_whiffs(edit ride: Ride, durian: Durian) {
  proved require ride.stage == :voting and ride.has_last_whiff
  claim before regulars.choose_reading(me, role, _) {
    (role is :smuggler(_)) == (me.id == durian.smuggler_id)
  }

  on_arrival = copy ride.passengers
  for place, regular in on_arrival {
    invariant ride.passengers.size == on_arrival.size
    invariant every i, was in on_arrival {
      now = ride.passengers[i]
      identical(now, was) or (i < place and was.is_regular and has_told(was, now))
    }

    if not regular.is_regular or not regular.may_tell() { continue }
    role = role_of(regular, ride, durian)
    ride.tell_last_whiff(place, regulars.choose_reading(regular, role, stop_count))
  }
}

spec fn has_told(was: Passenger, now: Passenger) -> Bool {
  was.vote is none and Passenger { ..now, last_whiff: none } == was
}

// Call this after a person's vote. The regulars wait for the first of those, so that people lead.
pub fn count_votes(edit db: State, code: Str, take ride: Ride) {
  proved require ride.stage == :voting
  claim succeeds
  claim before regulars.choose_vote(me, role, _) {
    (role is :smuggler(_)) == (me.id == (old db).uncover_durian(code)?.smuggler_id)
  }

  durian = db.uncover_durian(code) else panic("a bus that has left has a durian")
  before_votes = copy ride.passengers
  for place, regular in before_votes {
    invariant ride.passengers.size == before_votes.size
    invariant every i, was in before_votes {
      now = ride.passengers[i]
      if i < place and was.is_regular and was.vote is none {
        now.vote is not none and Passenger { ..now, vote: none } == was
      } else {
        identical(now, was)
      }
    }

    if not regular.is_regular or not regular.is_awaited(ride.stage) { continue }
    ride.cast_vote(place, regulars.choose_vote(regular, role_of(regular, ride, durian), ride))
  }

  ride.drive_on_if_ready()
  db.rides.put(code, ride)
}
