import json
import ./bracelet { Bracelet }
import ./game { Age, Find, Game }

// Returns a bracelet that has these letters, clockwise.
pub fn strung(letters: Str) -> Bracelet {
  var strand = Bracelet(letters[0], letters[1], letters[2])
  for place in 3..letters.size { strand = strand.with_charm(letters[place], place - 1) }
  strand
}

// Returns a game on that bracelet, in which these words have been found.
pub fn game_with(letters: Str, found: Str = "") -> Game {
  var played = Game.starting_with(strung(letters), 1)
  for word in found.words() { expect played.ring(word) == :fresh }
  played
}

pub fn finished(take played: Game) -> Game {
  played.finish()
  played
}

pub fn words_of(finds: [Find]) -> Text { finds.map(find => find.word).join(" ") }

pub fn finished_with(strand: Bracelet, finds: [Find], seed: u32 = 1) -> Game {
  json.decode<Game>(
    json.fill(`{"seed": ?, "bracelet": ?, "finds": ?, "is_finished": true}`, seed, strand, finds)
  )
}

// T E A becomes T E A S, and then T E A T S. Every later charm is a Q, which follows the S.
pub fn tea_childhood(seed: u32 = 1) -> Game {
  var strand = strung("teas").with_charm('t', 2)
  for gap in 4..20 { strand = strand.with_charm('q', gap) }
  finds: List<(Text, Age)> = [("tea", 0), ("eat", 0), ("ate", 0), ("east", 1), ("eats", 2)]
  finished_with(strand, finds.map(((word, age)) => Find { word, age }), seed: seed)
}
