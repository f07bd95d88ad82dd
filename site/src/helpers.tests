import json
import ./bracelet { Bracelet, Letter }
import ./dictionary
import ./game { Age, Find, Game }

// Returns a bracelet that has these letters, clockwise.
pub fn strung(letters: Str) -> Bracelet {
  var bracelet = Bracelet(letters[0], letters[1], letters[2])
  for place in 3..letters.size { bracelet = bracelet.with_charm(letters[place], place - 1) }
  bracelet
}

// Returns a game on that bracelet, in which these words have been found.
pub fn game_with(letters: Str, found: Str = "") -> Game {
  var played = Game.starting_with(strung(letters), 1)
  for word in found.words() { expect played.ring(word) == :fresh }
  played
}

// Returns an unfinished game at eighteen, on T, E, A and eighteen Qs. It spells only TEA and TEE.
pub fn tea_at_eighteen(found: Str = "") -> Game { game_with("tea" + "q".repeat(18), found) }

// Only a saved game can be given offers of the test's own choosing.
pub fn offering(letters: Str, saved: Game) -> Game {
  drawn = json.encode(saved.offers)
  chosen = json.encode(letters.bytes.map(letter => Letter(letter)))
  json.decode<Game>(json.encode(saved).replace(drawn, chosen))
}

pub fn finished(take played: Game) -> Game {
  played.finish()
  played
}

pub fn words_of(finds: [Find]) -> Text { finds.map(find => find.word).join(" ") }

pub fn finished_with(bracelet: Bracelet, finds: [Find], seed: u32 = 1) -> Game {
  json.decode<Game>(
    json.fill(`{"seed": ?, "bracelet": ?, "finds": ?, "is_finished": true}`, seed, bracelet, finds)
  )
}

// T E A becomes T E A S, and then T E A T S. Every later charm is a Q, which follows the S.
pub fn tea_childhood(seed: u32 = 1) -> Game {
  var bracelet = strung("teas").with_charm('t', 2)
  for gap in 4..20 { bracelet = bracelet.with_charm('q', gap) }
  finds: List<(Text, Age)> = [("tea", 0), ("eat", 0), ("ate", 0), ("east", 1), ("eats", 2)]
  finished_with(bracelet, finds.map(((word, age)) => Find { word, age }), seed: seed)
}

// A search chose these charms to open the most words, and each is found as soon as it can be.
pub fn fullest_childhood() -> Game {
  gaps = [1, 0, 1, 0, 1, 7, 8, 7, 7, 7, 10, 11, 12, 14, 15, 7, 7, 13]
  var bracelet = strung("tea"), finds = List<Find>()
  for age in 0..=18 {
    for word in dictionary.words_on(bracelet) {
      if not finds.any(find => find.word == word) { finds.push(Find { word, age }) }
    }

    if age < 18 {
      bracelet = bracelet.with_charm("rsdolsepedoleamibd"[age], gaps[age])
    }
  }

  finished_with(bracelet, finds)
}
