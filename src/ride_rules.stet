// What `State.rules` asks of each change to a ride or its durian. These don't call the code that
// makes the changes, so that a mistake there isn't repeated here.
import ../share/bus { all_seats, steps }
import ../share/passenger { Passenger }
import ../share/route { Stage }
import ./durian { Durian }
import ./ride { Ride }

pub fn is_aboard(ride: Ride?, id: Str) -> Bool {
  ride is some(bus) and bus.passengers.any(it => it.id == id)
}

// ## Boarding

// The host is on the bus from the start, and stays on it.
pub fn keeps_one_host(was: Ride?, now: Ride, user_id: Str) -> Bool {
  earlier = was else return now.host_id == user_id and is_aboard(now, user_id)
  now.host_id == earlier.host_id
    and (is_aboard(now, now.host_id) or not is_aboard(was, now.host_id))
}

pub fn leaves_house_rules_to_host(was: Ride, now: Ride, user_id: Str) -> Bool {
  (now.has_last_whiff == was.has_last_whiff and now.has_accomplice == was.has_accomplice)
    or (was.host_id == user_id and now.stage == :boarding)
}

pub fn has_a_seat_each(ride: Ride) -> Bool {
  every i in 0..ride.passengers.size {
    every j in 0..i { ride.passengers[i].seat != ride.passengers[j].seat }
  }
}

// Until the bus leaves, someone who isn't its host can only get on or off it themselves.
pub fn leaves_seating_to_host(was: Ride, now: Ride?, user_id: Str) -> Bool {
  if was.stage != :boarding or was.host_id == user_id { return true }
  ride = now else return false
  ride.stage == :boarding
    and was.passengers.all(it => it.id == user_id or ride.passengers.has(it))
    and ride.passengers.all(
      it => was.passengers.has(it) or (it.id == user_id and not is_aboard(was, user_id))
    )
}

// A ride begins by boarding. Until it leaves, all that can change about a passenger is their seat.
pub fn boards_afresh(was: Ride?, now: Ride, user_id: Str, user_name: Str) -> Bool {
  if now.stage != :boarding { return was is not none }
  now.passengers.all(it => {
    is_only_moved(was, it) or (not is_aboard(was, it.id) and may_board(it, user_id, user_name))
  })
}

fn is_only_moved(was: Ride?, now: Passenger) -> Bool {
  was is some(ride) and ride.passengers.any(it => Passenger { ..it, seat: now.seat } == now)
}

pub fn may_board(newcomer: Passenger, user_id: Str, user_name: Str) -> Bool {
  if not newcomer.turns.is_empty() or newcomer.vote is not none { return false }
  if newcomer.last_whiff is not none { return false }
  if newcomer.is_regular { return newcomer.id.starts_with("regular:") }
  newcomer.id == user_id and newcomer.name == user_name
}

// This covers the change in which the bus leaves, too.
pub fn keeps_doors_shut(was: Ride, now: Ride?) -> Bool {
  ride = now else return was.stage == :boarding
  if was.stage == :boarding and ride.stage == :boarding { return true }
  ride.stage != :boarding
    and ride.passengers.size == was.passengers.size
    and every i in 0..was.passengers.size { ride.passengers[i].id == was.passengers[i].id }
}

pub fn carries_three_to_ten(was: Ride?, now: Ride) -> Bool {
  count = now.passengers.size
  has_just_left = was?.stage == :boarding and now.stage != :boarding
  (count >= 3 or not has_just_left) and count <= max(10, was?.passengers.size else 0)
}

pub fn has_five_for_accomplice(was: Ride, now: Ride) -> Bool {
  has_just_left = was.stage == :boarding and now.stage != :boarding
  now.passengers.size >= 5 or not (has_just_left and now.has_accomplice)
}

// Anyone's change may play for a regular, so a person who became one would lose their turns.
pub fn keeps_identities(was: Ride, now: Ride) -> Bool {
  now.stage == :boarding or every i in 0..min(was.passengers.size, now.passengers.size) {
    now.passengers[i].is_regular == was.passengers[i].is_regular
      and now.passengers[i].name == was.passengers[i].name
  }
}

// ## Turns, last whiffs and votes

pub fn keeps_turns_personal(was: Ride, now: Ride, user_id: Str, time: Moment) -> Bool {
  now.stage == :boarding or every i in 0..min(was.passengers.size, now.passengers.size) {
    now.passengers[i] == was.passengers[i]
      or has_only_told(was.passengers[i], now.passengers[i])
      or (was.passengers[i].is_regular
        and has_kept_pace(was.passengers[i], now.passengers[i], was.stage, now.stage))
      or (was.passengers[i].id == user_id
        and has_played_once(was.passengers[i], now.passengers[i], was))
      or (is_overdue(was, time) and has_missed_turn(was.passengers[i], now.passengers[i], was))
  }
}

// The last whiff has a rule of its own, below.
fn has_only_told(was: Passenger, now: Passenger) -> Bool {
  Passenger { ..now, last_whiff: was.last_whiff } == was
}

// A regular plays in the change that brings the bus to a stop, so their turn may be for that one.
fn has_kept_pace(was: Passenger, now: Passenger, from: Stage, to: Stage) -> Bool {
  if from == :voting { return Passenger { ..now, vote: none } == was }
  :at_stop(stop) = to else return false
  was.turns.size < now.turns.size <= stop + 1
    and now.turns[..was.turns.size] == was.turns
    and now.vote == was.vote
}

fn is_overdue(ride: Ride, time: Moment) -> Bool {
  ride.deadline is some(deadline) and deadline <= time
}

fn has_missed_turn(was: Passenger, now: Passenger, ride: Ride) -> Bool {
  ride.stage != :voting
    and has_played_once(was, now, ride)
    and now.seat == was.seat
    and now.turns.last()?.announced is none
}

fn has_played_once(was: Passenger, now: Passenger, ride: Ride) -> Bool {
  if ride.stage == :voting { return Passenger { ..now, vote: none } == was }
  :at_stop(stop) = ride.stage else return false
  now.turns.size == stop + 1 and now.turns[..stop] == was.turns and now.vote == was.vote
}

// True readings are worked out from the seat in each turn, so that has to be where they sat. Nor
// may they change seats without a turn, since the next one would then record the wrong seat.
pub fn records_true_seats(was: Ride, now: Ride) -> Bool {
  now.stage == :boarding or every i in 0..min(was.passengers.size, now.passengers.size) {
    records_true_seat(was.passengers[i], now.passengers[i])
  }
}

fn records_true_seat(was: Passenger, now: Passenger) -> Bool {
  new_turn = now.turns.get(was.turns.size) else return now.seat == was.seat
  new_turn.seat == was.seat
}

// A regular tells theirs in the change that opens the vote, and a person at any time after it.
pub fn tells_last_whiff_once(was: Ride, now: Ride, user_id: Str) -> Bool {
  now.stage == :boarding or every i in 0..min(was.passengers.size, now.passengers.size) {
    teller = was.passengers[i]
    now.passengers[i].last_whiff == teller.last_whiff
      or (was.has_last_whiff
        and now.stage == :voting
        and teller.last_whiff is none
        and teller.vote is none
        and (teller.is_regular or (teller.id == user_id and was.stage == :voting)))
  }
}

// If some roles named nobody, the others would stand out. The caller is never a regular, but a
// proof starts from any rows at all.
pub fn has_regulars_name_suspects(was: Ride, now: Ride, user_id: Str) -> Bool {
  now.stage == :boarding or every i in 0..min(was.passengers.size, now.passengers.size) {
    voter = now.passengers[i]
    is_for_regular = voter.is_regular and voter.id != user_id
    not is_for_regular or voter.vote == was.passengers[i].vote or blames_another(voter, now)
  }
}

fn blames_another(voter: Passenger, ride: Ride) -> Bool {
  voter.vote?.suspect_id is some(id) and id != voter.id and is_aboard(ride, id)
}

// ## The bell, the route and the search

// A deadline ends with its stage, or it would already have passed at the next. A ride never has one
// while it's boarding.
pub fn gives_fair_warning(was: Ride?, now: Ride, user_id: Str, time: Moment) -> Bool {
  ride = was else return now.deadline is none
  if ride.stage == :boarding { return now.deadline == ride.deadline }
  if now.stage != ride.stage { return now.deadline is none }
  now.deadline == ride.deadline
    or (ride.deadline is none
      and now.deadline == time + fair_warning(ride)
      and is_kept_waiting(ride, user_id))
}

// The vote gets longer, unless more than half of the people have voted.
fn fair_warning(ride: Ride) -> Duration {
  voted = ride.passengers.count(it => not it.is_regular and it.vote is not none)
  people = ride.passengers.count(it => not it.is_regular)
  if ride.stage == :voting and voted <= people / 2 { 5m } else { 45s }
}

fn is_kept_waiting(ride: Ride, id: Str) -> Bool {
  match ride.stage {
    :at_stop(stop) => ride.passengers.any(it => it.id == id and it.turns.size > stop)
    :voting => ride.passengers.any(it => it.id == id and it.vote is not none)
    :boarding | :over(_) => false
  }
}

// The bus calls at each stop in order, and leaves none before everyone has had their turn.
pub fn follows_route(was: Ride, now: Ride, time: Moment) -> Bool {
  if now.stage == was.stage { return true }
  match (was.stage, now.stage) {
    (:boarding, :at_stop(0)) => true
    (:at_stop(stop), :at_stop(next)) =>
      next == stop + 1 and now.passengers.all(it => it.turns.size > stop)
    (:at_stop(3), :voting) => now.passengers.all(it => it.turns.size >= 4)
    (:voting, :over(_)) => now.passengers.all(it => it.vote is not none) or is_overdue(was, time)
    else => false
  }
}

pub fn searches_top_seat(was: Ride, now: Ride) -> Bool {
  if was.stage is :over(_) { return now.stage == was.stage }
  :over(searched) = now.stage else return true
  votes = now.passengers.count(it => it.vote?.seat == searched)
  all_seats.all(seat => now.passengers.count(it => it.vote?.seat == seat) <= votes)
}

// ## The durian

pub fn keeps_one_smuggler(was: Durian?, now: Durian?, ride: Ride?) -> Bool {
  durian = now else return false
  match was {
    some(earlier) => durian.smuggler_id == earlier.smuggler_id
    none => ride is some(bus) and bus.passengers.any(it => it.id == durian.smuggler_id)
  }
}

pub fn keeps_one_accomplice(was: Durian?, now: Durian, ride: Ride?) -> Bool {
  if was is some(earlier) { return now.accomplice_id == earlier.accomplice_id }
  id = now.accomplice_id else return ride?.has_accomplice == false
  ride?.has_accomplice == true and id != now.smuggler_id and is_aboard(ride, id)
}

pub fn slides_one_seat(was: Durian, now: Durian) -> Bool {
  size = was.trail.size
  now.trail.size >= size
    and (every i in 0..size { now.trail[i] == was.trail[i] })
    and (every i in size..now.trail.size { steps(now.trail[i - 1], now.trail[i]) == 1 })
}

// A cover is only ever added, for the leg that the fruit is sliding to, and by its smuggler.
pub fn leaves_covers_to_smuggler(was: Durian, now: Durian, ride: Ride?, user_id: Str) -> Bool {
  size = was.covers.size
  now.covers.size >= size
    and (every i in 0..size { now.covers[i] == was.covers[i] })
    and (every i in size..now.covers.size { was.trail.size <= now.covers[i].leg < now.trail.size })
    and (now.covers.size == size
      or (now.accomplice_id is not none and plays_for_smuggler(now, ride, user_id)))
}

fn plays_for_smuggler(durian: Durian, ride: Ride?, user_id: Str) -> Bool {
  durian.smuggler_id == user_id
    or (ride is some(bus)
      and bus.passengers.any(it => it.id == durian.smuggler_id and it.is_regular))
}

// This is true of a code that's not yet in use, so a rule that keeps it true covers a whole ride.
pub fn is_in_step(stored: Ride?, durian: Durian?) -> Bool {
  ride = stored else return durian is none
  has_each_once(ride.passengers) and has_a_turn_a_stop(ride) and slides_once_a_turn(ride, durian)
}

pub fn has_each_once(passengers: [Passenger]) -> Bool {
  every i in 0..passengers.size {
    every j in 0..i { passengers[i].id != passengers[j].id }
  }
}

fn has_a_turn_a_stop(ride: Ride) -> Bool {
  (least, most) = match ride.stage {
    :boarding => (0, 0)
    :at_stop(stop) => (Int(stop), stop + 1)
    :voting | :over(_) => (4, 4)
  }

  ride.passengers.all(it => least <= it.turns.size <= most)
}

pub fn slides_once_a_turn(ride: Ride, durian: Durian?) -> Bool {
  fruit = durian else return ride.stage == :boarding
  ride.stage != :boarding
    and ride.passengers.any(
      it => it.id == fruit.smuggler_id and fruit.trail.size == it.turns.size + 1
    )
}
