// How a reading looks, wherever it's shown.
import ../../share/bus { Reading }

pub view SmellChip(reading: Reading) { <span class="smell smell-{reading}">"{reading}"</span> }

pub table describe(reading: Reading) -> Str {
  0    => "Nothing but diesel"
  1    => "A faint whiff"
  2    => "Definitely durian"
  3    => "Your eyes are watering"
  else => "You're sitting on it!"
}

// These words go between "The fruit is" and a seat.
pub table distance(reading: Reading) -> Str {
  0    => "4 or more steps from"
  1    => "3 steps from"
  2    => "2 steps from"
  3    => "1 step from"
  else => "right under"
}
