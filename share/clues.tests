import ./bus { seat }
import ./passenger { Turn }

fn possible(leg: Size, readings: [(Int, Str, Reading)]) -> Text {
  clues = readings.map(((at, label, reading)) => Clue { leg: at, seat: seat(label), reading })
  possible_seats(clues, leg).map(it => it.label()).join(" ")
}

test "one reading leaves a ring of seats, and a second narrows it" {
  expect possible(0, [(0, "1A", 2)]) == "1C 2B 3A"
  expect possible(0, [(0, "1A", 2), (0, "5A", 0)]) == "1C 2B"
}

test "the fruit has to have slid since the last stop, and can slide back" {
  expect possible(1, [(0, "1A", 4)]) == "1B 2A"
  expect possible(2, [(0, "1A", 4)]) == "1A 1C 2B 3A"
}

test "readings that can't all be true leave no seat, from then on" {
  clues: [(Int, Str, Reading)] = [(0, "1A", 4), (1, "1A", 4)]
  expect possible(0, clues) == "1A" and possible(each(1, 4), clues) == ""
}

test "with no clues, it could be anywhere" { expect possible_seats([], each(0..5)) == all_seats }

test "a clue is tied to the seat that it came from, and a silent turn gives none" {
  turns: List<Turn> = [
    Turn { seat: seat("1A"), announced: none },
    Turn { seat: seat("2B"), announced: 3 },
  ]
  ann = Passenger { id: "ann", name: "Ann", seat: seat("5D"), turns }
  expect announced_by(ann) == [Clue { leg: 1, seat: seat("2B"), reading: 3 }]
  expect smelled_by(ann, [4, 1, 0]).map(it => "{it.seat.label()} {it.reading}")
    == ["1A 4", "2B 1", "5D 0"]
}

test "a last whiff is a clue about the Depot, from the seat that they ended up in" {
  turns = List.filled(4, Turn { seat: seat("1A"), announced: none })
  ann = Passenger { id: "ann", name: "Ann", seat: seat("5D"), turns, last_whiff: 2 }
  expect announced_by(ann) == [Clue { leg: 4, seat: seat("5D"), reading: 2 }]
}
