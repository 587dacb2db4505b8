// One game, as everyone on its bus sees it. Nothing in here is a secret from any of them.
import calls
import ../share/bus {
  Reading, Seat, all_seats, max_passengers, min_passengers, min_with_accomplice, steps,
}
import ../share/passenger { Passenger, Turn, Vote, votes_for }
import ../share/route { Stage, Stop, stop_count }
import ./lots

// The passengers are in the order that they boarded, and an index into them is called a place.
pub data Ride {
  host_id: Text,
  opened_at: Moment,
  has_last_whiff: Bool = false,  // This house rule adds a private reading before the vote.
  stage: Stage = :boarding,
  passengers: List<Passenger> = [],
  deadline: Moment? = none,  // The bell sets this, for the present stage only.
  rematch_code: Text? = none,
  has_accomplice: Bool = false,  // This house rule gives the smuggler a partner.
}

pub fn Ride.carries(self, id: Str) -> Bool { @passengers.any(it => it.id == id) }

pub fn Ride.place_of(self, id: Str) -> Size {
  @passengers.find_where(it => it.id == id) else fail calls.invalid("They've got off the bus.")
}

// ## Boarding

pub fn Ride.check_is_boarding(self) {
  if @stage != :boarding { fail calls.invalid("The bus has already left.") }
}

pub fn Ride.board(edit self, id: Str, name: Str, is_regular: Bool = false) {
  if @carries(id) { return }
  @check_is_boarding()
  if @passengers.size >= max_passengers { fail calls.invalid("That bus is full.") }
  @passengers.push(Passenger { id, name, is_regular, seat: @loneliest_seat() })
}

// No account has such an id, so this can't hand a person's place to the app.
pub fn Ride.board_regular(edit self, name: Str) { @board("regular:{name}", name, is_regular: true) }

// A newcomer sits as far from the others as they can, until the host says otherwise.
fn Ride.loneliest_seat(self) -> Seat {
  claim every it in @passengers { it.seat != result }

  empty_seats = all_seats.filter(seat => @passengers.all(it => it.seat != seat))
  empty_seats.max_by(seat => @passengers.map(it => steps(seat, it.seat)).min() else 0)
    else panic("there are more seats than passengers")
}

pub fn Ride.let_off(edit self, id: Str) {
  @check_is_boarding()
  if id == @host_id {
    fail calls.invalid("The host can't get off, but can cancel the ride.")
  }

  @passengers.retain(it => it.id != id)
}

// If someone else has the seat, the two of them swap.
pub fn Ride.assign_seat(edit self, id: Str, seat: Seat) {
  @check_is_boarding()
  place = @place_of(id)
  if @passengers.find_where(it => it.seat == seat) is some(other) {
    @passengers[other].seat = @passengers[place].seat
  }

  @passengers[place].seat = seat
}

pub fn Ride.depart(edit self) {
  @check_is_boarding()
  if @has_accomplice and @passengers.size < min_with_accomplice {
    fail calls.invalid("An accomplice needs at least {min_with_accomplice} passengers.")
  }

  if @passengers.size < min_passengers {
    fail calls.invalid("The bus needs at least {min_passengers} passengers.")
  }

  @stage = :at_stop(0)
}

// ## At the stops

// This is all of a turn that's public. It isn't told who the smuggler is, so can't treat them
// differently.
pub fn Ride.take_turn(edit self, place: Size, stop: Stop, announced: Reading, seat: Seat) {
  require place < @passengers.size

  // Nobody is refused for what they announce, so anyone whose turn it is can lie and stay put.
  spec me = old @passengers[place]
  claim if old @stage == :at_stop(stop) and me.turns.size == stop and seat == me.seat { succeeds }
  claim succeeds == (old self).allows_turn(place, stop, seat)

  @check_turn(place, stop, seat)
  @passengers[place].turns.push(Turn { seat: @passengers[place].seat, announced })
  @passengers[place].seat = seat
}

pub fn Ride.check_turn(self, place: Size, stop: Stop, seat: Seat) {
  claim succeeds == @allows_turn(place, stop, seat)

  me = @passengers[place]
  if @stage != :at_stop(stop) { fail calls.invalid("The bus isn't at that stop now.") }
  if me.turns.size != stop {
    fail calls.invalid("You've already had your turn at this stop.")
  }

  if seat != me.seat and @passengers.first_where(it => it.holds(seat, stop)) is some(holder) {
    fail calls.invalid("{holder.name} has taken {seat.label()}. Pick another seat, or stay put.")
  }
}

// They may stay put, or move to any seat that nobody is in or is leaving at this stop.
pub spec fn Ride.allows_turn(self, place: Size, stop: Stop, seat: Seat) -> Bool {
  me = @passengers.get(place) else return false
  is_free = @passengers.all(it => it.seat != seat and it.turns.get(stop)?.seat != seat)
  @stage == :at_stop(stop) and me.turns.size == stop and (seat == me.seat or is_free)
}

// ## At the end of the line

// Nobody waits for this, and it doesn't count as having played.
pub fn Ride.tell_last_whiff(edit self, place: Size, announced: Reading) {
  if not @has_last_whiff { fail calls.invalid("This ride has no last whiff.") }
  if @stage != :voting { fail calls.invalid("The vote isn't open.") }
  if @passengers[place].vote is not none { fail calls.invalid("You've already voted.") }
  if @passengers[place].last_whiff is not none {
    fail calls.invalid("You've already told your last whiff.")
  }

  @passengers[place].last_whiff = announced
}

pub fn Ride.cast_vote(edit self, place: Size, vote: Vote) {
  if @stage != :voting { fail calls.invalid("The vote isn't open.") }
  if @passengers[place].vote is not none { fail calls.invalid("You've already voted.") }
  if vote.suspect_id is some(id) and (id == @passengers[place].id or not @carries(id)) {
    fail calls.invalid("Your suspect has to be someone else on this bus.")
  }

  @passengers[place].vote = vote
}

// A tie is settled by lot, since any fixed order could be played for.
fn Ride.seat_to_search(self) -> Seat {
  claim every seat in all_seats {
    votes_for(seat, @passengers) <= votes_for(result, @passengers)
  }

  claim was_drawn_from_tie(result, @passengers)

  most_votes = all_seats.map(seat => votes_for(seat, @passengers)).max() else 0
  lots.draw(all_seats.filter(seat => votes_for(seat, @passengers) == most_votes))
}

// Just one seat was drawn, from a list that has each of those with the most votes once, and it was
// this one.
pub spec fn was_drawn_from_tie(searched: Seat, passengers: [Passenger]) -> Bool {
  top_votes = votes_for(searched, passengers)
  lots.draw<Seat>.calls.size == 1 and any lots.draw<Seat>(choices) returned drawn {
    drawn == searched and choices == all_seats.filter(it => votes_for(it, passengers) == top_votes)
  }
}

// ## Moving on

pub fn Ride.drive_on_if_ready(edit self) {
  if not @passengers.any(it => it.is_awaited(@stage)) { @drive_on() }
}

fn Ride.drive_on(edit self) {
  @deadline = none
  match @stage {
    :at_stop(stop) if stop + 1 < stop_count => @stage = :at_stop(stop + 1)
    :at_stop(_) => @stage = :voting
    :voting => @stage = :over(@seat_to_search())
    :boarding | :over(_) => {}
  }
}

// Until most of the people have voted, a short bell would let a few of them decide for the rest.
fn Ride.bell_time(self) -> Duration {
  people = @passengers.filter(it => not it.is_regular)
  have_most_voted = people.count(it => it.vote is not none) * 2 > people.size
  if @stage == :voting and not have_most_voted { 5m } else { 45s }
}

fn Ride.check_is_kept_waiting(self, place: Size) {
  if @stage is :boarding | :over(_) { fail calls.invalid("The bus isn't waiting for anyone.") }
  if @passengers[place].is_awaited(@stage) { fail calls.invalid("The bus is waiting for you too.") }
}

pub fn Ride.ring_bell(edit self, place: Size, now: Moment) {
  @check_is_kept_waiting(place)
  if @deadline is none { @deadline = now + @bell_time() }
}

// Whoever hasn't played stays in their seat and says nothing.
pub fn Ride.leave_stragglers(edit self, place: Size, now: Moment) {
  @check_is_kept_waiting(place)
  deadline = @deadline else fail calls.invalid("Ring the bell first, to warn the others.")
  if now < deadline { fail calls.invalid("The others still have time.") }

  if @stage is :at_stop(stop) {
    @passengers = @passengers.map(it => silent_if_late(it, stop))
  }

  @drive_on()
}

fn silent_if_late(passenger: Passenger, stop: Stop) -> Passenger {
  if passenger.turns.size > stop { return passenger }
  if passenger.turns.size < stop { panic("everyone has a turn for each earlier stop") }
  Passenger {
    ..passenger,
    turns: passenger.turns + [Turn { seat: passenger.seat, announced: none }],
  }
}
