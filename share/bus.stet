// The bus's seats, and how a smell carries between them.

pub const row_count = 5
pub const column_count = 4
pub const min_passengers = 3
pub const min_with_accomplice = 5

// Half the seats stay empty, so that everyone can move at the same stop.
pub const max_passengers = 10

pub type Row = Int where 0 <= it < row_count, "There's no such seat."
pub type Column = Int where 0 <= it < column_count, "There's no such seat."
pub type Reading = Int where 0 <= it <= 4, "A reading is from 0 to 4."

// Rows count from the front, and columns from the left.
pub data Seat { row: Row, column: Column }

pub const all_seats: List<Seat> = List.filled_by(row_count * column_count, index => Seat {
  row: index / column_count,
  column: index % column_count,
})

pub proof fn is_listed(seat: Seat) { claim all_seats.has(seat) }

// The name that's printed on the seat, from 1A to 5D.
pub fn Seat.label(self) -> Text { "{@row + 1}{Char("ABCD"[@column])}" }

// The aisle doesn't count as a step.
pub fn steps(from: Seat, to: Seat) -> Int {
  claim (result == 0) == (from == to)

  (from.row - to.row).abs() + (from.column - to.column).abs()
}

pub fn Seat.neighbors(self) -> List<Seat> { all_seats.filter(other => steps(self, other) == 1) }

// What someone in `seat` really smells.
pub fn true_reading(seat: Seat, fruit: Seat) -> Reading {
  claim result == max(0, 4 - (seat.row - fruit.row).abs() - (seat.column - fruit.column).abs())

  // Nobody sits on the fruit without knowing it, or thinks that they do when they don't.
  claim (result == 4) == (seat == fruit)

  max(0, 4 - steps(seat, fruit))
}
