// Picks one of the choices by chance, in a way that no player can predict.
pub fn draw<T: Copy + Owned>(choices: [T]) -> T {
  require not choices.is_empty()

  // One random number decides, and each choice has one value of it.
  claim Random.below.calls.size == 1
  claim any Random.below(count) returned index {
    count == choices.size and identical(result, choices[index])
  }

  choices[Random.below(choices.size)]
}
