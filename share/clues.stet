// Working out where the fruit could be, from whichever readings someone chooses to believe.
import ./bus { Reading, Seat, all_seats, steps, true_reading }
import ./passenger { Passenger }
import ./route { stop_count }

pub data Clue { leg: Int, seat: Seat, reading: Reading }

pub fn smelled_by(passenger: Passenger, readings: [Reading]) -> List<Clue> {
  List.filled_by(readings.size, leg => Clue {
    leg,
    seat: passenger.seat_at(leg),
    reading: readings[leg],
  })
}

pub fn announced_by(passenger: Passenger) -> List<Clue> {
  var clues = List<Clue>()
  for leg in 0..=stop_count {
    reading = passenger.announced_at(leg) else continue
    clues.push(Clue { leg, seat: passenger.seat_at(leg), reading })
  }

  clues
}

// The seats that fit this leg's clues, and are one slide from a seat that was possible before.
pub fn possible_seats(clues: [Clue], leg: Size) -> List<Seat> {
  claim terminates

  // Someone who believes only true readings never rules out the seat that the fruit is under.
  claim every trail: List<Seat> {
    if leg < trail.size and explains(trail, clues) { result.has(trail[leg]) }
  }

  prove every seat: Seat { all_seats.has(seat) } by { bus.is_listed(seat) }
  fitting = all_seats.filter(
    fruit => clues.all(it => it.leg != leg or it.reading == true_reading(it.seat, fruit))
  )
  if leg == 0 { return fitting }

  // allow(deep-input): It counts down to the first of five legs.
  earlier = possible_seats(clues, leg - 1)
  fitting.filter(fruit => earlier.any(it => steps(it, fruit) == 1))
}

// Whether the fruit could have taken this trail, and every clue would then have been true.
spec fn explains(trail: [Seat], clues: [Clue]) -> Bool {
  (every i in 1..trail.size { steps(trail[i - 1], trail[i]) == 1 })
    and (every it in clues {
      0 <= it.leg < trail.size and it.reading == true_reading(it.seat, trail[it.leg])
    })
}
