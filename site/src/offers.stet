// Chooses the three charms that a birthday offers.
import random { Rng }
import ./bracelet { Bracelet, Letter }
import ./dictionary
import ./links { Links }

// Each letter's score is multiplied by a number up to this, so that E and S don't win every year.
const most_luck = 100

pub type Offers = List<Letter>
  where it.size == 3 and it[0] != it[1] and it[0] != it[2] and it[1] != it[2]

// `opens` is how many new words the letter would open in the gap that suits it best.
data Prospect { letter: Letter, opens: Size, luck: Luck }
type Luck = Int where 1 <= it <= most_luck

pub fn draw(bracelet: Bracelet, found: [Text], edit rng: Rng) -> Offers {
  closed = dictionary.words.filter(word => not bracelet.can_spell(word) and not found.has(word))
  links = Links(bracelet)
  var prospects = List<Prospect>()
  for index in 0..26 {
    letter = Letter('a' + index)
    opens = most_opened(bracelet, letter, closed.filter(word => links.might_open(word, letter)))
    prospects.push(Prospect { letter, opens, luck: rng.between(1, most_luck) })
  }

  [first, second, third] = best_three(prospects) else panic("There are always three.")
  [first.letter, second.letter, third.letter]
}

fn best_three(prospects: [Prospect]) -> List<Prospect> {
  require prospects.size >= 3
  claim result.size == 3
  claim every chosen in result { prospects.has(chosen) }

  // However the luck falls, a letter that opens nothing never beats one that opens a word.
  claim if result.any(chosen => chosen.opens == 0) {
    every other in prospects { other.opens == 0 or result.has(other) }
  }

  prospects.sorted_by(prospect => -prospect.opens * prospect.luck)[..3]
}

fn most_opened(bracelet: Bracelet, letter: Letter, closed: [Text]) -> Size {
  var most = 0
  for gap in 0..bracelet.size() {
    grown = bracelet.with_charm(letter, gap)
    most = max(most, closed.count(word => grown.can_spell(word)))
  }

  most
}
