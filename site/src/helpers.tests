import ./bracelet { Bracelet }
import ./game { Game }

// Returns a bracelet that has these letters, clockwise.
pub fn strung(letters: Str) -> Bracelet {
  var strand = Bracelet(letters[0], letters[1], letters[2])
  for place in 3..letters.size { strand = strand.with_charm(letters[place], place - 1) }
  strand
}

// Returns a game on that bracelet, in which these words have been found.
pub fn game_with(letters: Str, found: Str = "") -> Game {
  var played = Game.starting_with(strung(letters), 1)
  for word in found.words() { expect played.ring(word) == :fresh }
  played
}

pub fn finished(take played: Game) -> Game {
  played.finish()
  played
}
