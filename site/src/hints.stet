// The letters of hiding words that have been uncovered, which aren't saved.
import ./chimes
import ./game { GameId }
import ./letters
import ./music { Note }
import ./play

// This counts the letters, by the game and the word.
var counts = Map<(GameId, Text), Int>()

pub fn uncovered(word: Str) -> Int { @counts.get((play.current.id(), word)) else 0 }

// The last letter is never shown, but the tune gives it away to a good ear.
pub fn uncover(word: Str) {
  @counts[(play.current.id(), word)] = min(uncovered(word) + 1, word.size - 1)
  letters.clear()
  chimes.play_tune(music.tune(play.current.bracelet, word).map(note => Note { ..note, cue: none }))
}
