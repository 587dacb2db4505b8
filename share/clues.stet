// Working out where the fruit could be, from whichever readings someone chooses to believe.
import ./bus { Reading, Seat, all_seats, steps, true_reading }
import ./passenger { Passenger }

pub data Clue { leg: Int, seat: Seat, reading: Reading }

pub fn smelled_by(passenger: Passenger, readings: [Reading]) -> List<Clue> {
  List.filled_by(readings.size, leg => Clue {
    leg,
    seat: passenger.seat_at(leg),
    reading: readings[leg],
  })
}

pub fn announced_by(passenger: Passenger) -> List<Clue> {
  var clues = List<Clue>()
  for leg, turn in passenger.turns {
    if turn.announced is some(reading) { clues.push(Clue { leg, seat: turn.seat, reading }) }
  }

  clues
}

// The seats that fit this leg's clues, and are one slide from a seat that was possible before.
pub fn possible_seats(clues: [Clue], leg: Size) -> List<Seat> {
  fitting = all_seats.filter(
    fruit => clues.all(it => it.leg != leg or it.reading == true_reading(it.seat, fruit))
  )
  if leg == 0 { return fitting }

  // allow(may-not-terminate): It counts down to the first of five legs.
  earlier = possible_seats(clues, leg - 1)
  fitting.filter(fruit => earlier.any(it => steps(it, fruit) == 1))
}
