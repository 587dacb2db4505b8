// Picks one of the choices by chance, in a way that no player can predict.
pub fn draw<T: Copy + Owned>(choices: [T]) -> T {
  require not choices.is_empty()

  choices[Random.below(choices.size)]
}
