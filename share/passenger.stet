// What everyone on a bus knows about each of the others. The page is sent these whole, so a secret
// never belongs here.
import ./bus { Reading, Seat }

// `seat` is where they sniffed, before any move.
pub data Turn { seat: Seat, announced: Reading }

// `seat` is the latest that they've chosen, and `turns` has one for each stop so far.
pub data Passenger { key id: Text, name: Text, seat: Seat, turns: List<Turn> = [] }

// Where they sit at a stop. A move takes effect as the bus leaves it.
pub fn Passenger.seat_at(self, stop: Int) -> Seat { @turns.get(stop)?.seat else @seat }

// Someone who is moving holds both seats until the bus leaves the stop.
pub fn Passenger.holds(self, seat: Seat, stop: Int) -> Bool {
  @seat == seat or @seat_at(stop) == seat
}
