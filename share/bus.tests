// Returns the seat that has this label, such as "3B".
pub fn seat(label: Str) -> Seat {
  all_seats.first_where(it => it.label() == label) else panic("there's no such seat")
}

expect seat("1A") == Seat { row: 0, column: 0 }
expect seat("5C") == Seat { row: 4, column: 2 }

test "the smell fades by one for each step, and stops at zero" {
  expect all_seats.map(it => true_reading(it, seat("2B"))) == [
    2, 3, 2, 1,
    3, 4, 3, 2,
    2, 3, 2, 1,
    1, 2, 1, 0,
    0, 1, 0, 0,
  ]
}

test "a seat's neighbors reach across the aisle, but not round the edge or diagonally" {
  expect seat("3B").neighbors().map(it => it.label()) == ["2B", "3A", "3C", "4B"]
  expect seat("1D").neighbors().map(it => it.label()) == ["1C", "2D"]
}
