// What everyone on a bus knows about each of the others. The page is sent these whole, so a secret
// never belongs here.
import ./bus { Reading, Seat, all_seats }
import ./route { Stage, stop_count }

// `seat` is where they sniffed, before any move. They announced nothing if the bus went on without
// them.
pub data Turn { seat: Seat, announced: Reading? }

// Only the seat decides the game. Naming a suspect is for the glory of it.
pub data Vote { seat: Seat, suspect_id: Text? }

// `seat` is the latest that they've chosen, and `turns` has one for each stop so far.
pub data Passenger {
  key id: Text,
  name: Text,
  is_regular: Bool = false,  // The app plays a regular.
  seat: Seat,
  turns: List<Turn> = [],
  vote: Vote? = none,
  last_whiff: Reading? = none,  // This is what they told the others, and needn't be true.
}

// Where they sit at a stop. A move takes effect as the bus leaves it.
pub fn Passenger.seat_at(self, stop: Int) -> Seat { @turns.get(stop)?.seat else @seat }

// What they announced at a stop, or at the Depot.
pub fn Passenger.announced_at(self, leg: Int) -> Reading? {
  if leg == stop_count { @last_whiff } else { @turns.get(leg)?.announced }
}

// Someone who is moving holds both seats until the bus leaves the stop.
pub fn Passenger.holds(self, seat: Seat, stop: Int) -> Bool {
  @seat == seat or @seat_at(stop) == seat
}

// Whether the bus is waiting for their turn or their vote.
pub fn Passenger.is_awaited(self, stage: Stage) -> Bool {
  match stage {
    :at_stop(stop) => @turns.size <= stop
    :voting => @vote is none
    :boarding | :over(_) => false
  }
}

// Whether they still have a last whiff to tell, at a vote that has one.
pub fn Passenger.may_tell(self) -> Bool { @last_whiff is none and @vote is none }

// This is for a bus that has left.
pub fn name_of(id: Str, passengers: [Passenger]) -> Text {
  passengers.first_where(it => it.id == id)?.name else panic("nobody gets off a moving bus")
}

pub fn free_seats(passengers: [Passenger], stop: Int) -> List<Seat> {
  all_seats.filter(seat => not passengers.any(it => it.holds(seat, stop)))
}

pub fn votes_for(seat: Seat, passengers: [Passenger]) -> Int {
  passengers.count(it => it.vote?.seat == seat)
}
