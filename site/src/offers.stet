// Chooses the three charms that a birthday offers.
import random { Rng }
import ./bracelet { Bracelet, Letter, last_age }
import ./dictionary
import ./letter_pairs { LetterPairs }

// Each letter's score is multiplied by a number up to this, so that E and S don't win every year.
const most_luck = 100

pub type Offers = List<Letter>
  where it.size == 3 and it[0] != it[1] and it[0] != it[2] and it[1] != it[2]

// `opens` is how many new words the letter would open in the gap that suits it best.
data Prospect { letter: Letter, opens: Size, luck: Luck }
type Luck = Int where 1 <= it <= most_luck

// This counts the listed words that a charm would make spellable, and that have never been found.
pub spec fn new_words(bracelet: Bracelet, found: [Text], letter: Letter, gap: Int) -> Int {
  require bracelet.has_room_at(gap)

  after = bracelet.with_charm(letter, gap)
  dictionary.words.count(
    word => after.can_spell(word) and not bracelet.can_spell(word) and not found.has(word)
  )
}

pub spec fn is_useful(bracelet: Bracelet, found: [Text], letter: Letter) -> Bool {
  any gap in 0..bracelet.size() {
    bracelet.has_room_at(gap) and new_words(bracelet, found, letter, gap) > 0
  }
}

// A letter that opens nothing is only offered if every letter that opens a word is offered too.
pub spec fn favor_new_words(offered: [Letter], bracelet: Bracelet, found: [Text]) -> Bool {
  (every letter in offered { is_useful(bracelet, found, letter) })
    or (every letter: Letter {
      offered.has(letter) or not is_useful(bracelet, found, letter)
    })
}

pub fn draw(bracelet: Bracelet, found: [Text], edit rng: Rng) -> Offers {
  proved require bracelet.age() < last_age
  claim favor_new_words(result, bracelet, found)
  claim any score_letters(scored_on, known, _) returned scores {
    scored_on == bracelet
      and known == found
      and result == best_three(scores).map(chosen => chosen.letter)
  }

  // So the three always differ, as their type requires.
  claim never panics except ["deep recursion"]

  prospects = score_letters(bracelet, found, edit rng)
  prove every letter: Letter { prospects[letter - 'a'].letter == letter }
  [first, second, third] = best_three(prospects) else panic("There are always three.")
  [first.letter, second.letter, third.letter]
}

spec fn is_scored(prospect: Prospect, bracelet: Bracelet, found: [Text]) -> Bool {
  require bracelet.age() < last_age

  (every gap in 0..bracelet.size() {
    new_words(bracelet, found, prospect.letter, gap) <= prospect.opens
  })
    and (any gap in 0..bracelet.size() {
      new_words(bracelet, found, prospect.letter, gap) == prospect.opens
    })
}

fn score_letters(bracelet: Bracelet, found: [Text], edit rng: Rng) -> List<Prospect> {
  proved require bracelet.age() < last_age
  claim result.size == 26 and every index, prospect in result { prospect.letter == 'a' + index }
  claim every prospect in result { is_scored(prospect, bracelet, found) }

  closed = dictionary.words.filter(word => not bracelet.can_spell(word) and not found.has(word))
  pairs = LetterPairs(bracelet)
  var prospects = List<Prospect>()
  for index in 0..26 {
    letter = Letter('a' + index)
    likely = closed.filter(word => pairs.might_open(word, letter))
    prove every gap in 0..bracelet.size() {
      spellable(bracelet.with_charm(letter, gap), likely) == new_words(bracelet, found, letter, gap)
    } by {
      after = bracelet.with_charm(letter, gap)
      prove every word in closed {
        if after.can_spell(word) { pairs.might_open(word, letter) }
      }

      prove spellable(after, likely) == spellable(after, closed)
      filtering_first_counts_the_same(dictionary.words, bracelet, after, found)
    }

    opens = most_opened(bracelet, letter, likely)
    prospects.push(Prospect { letter, opens, luck: rng.between(1, most_luck) })
  }

  prospects
}

fn best_three(prospects: [Prospect]) -> List<Prospect> {
  require prospects.size >= 3
  claim result.size == 3
  claim every chosen in result { prospects.has(chosen) }
  claim every chosen in result {
    every other in prospects {
      result.has(other) or other.opens * other.luck <= chosen.opens * chosen.luck
    }
  }

  // However the luck falls, a letter that opens nothing never beats one that opens a word.
  claim if result.any(chosen => chosen.opens == 0) {
    every other in prospects { other.opens == 0 or result.has(other) }
  }

  prospects.sorted_by(prospect => -prospect.opens * prospect.luck)[..3]
}

fn most_opened(bracelet: Bracelet, letter: Letter, closed: [Text]) -> Size {
  proved require bracelet.age() < last_age
  claim every gap in 0..bracelet.size() {
    spellable(bracelet.with_charm(letter, gap), closed) <= result
  }

  claim any gap in 0..bracelet.size() {
    spellable(bracelet.with_charm(letter, gap), closed) == result
  }

  var most = 0
  for gap in 0..bracelet.size() {
    after = bracelet.with_charm(letter, gap)
    most = max(most, closed.count(word => after.can_spell(word)))
  }

  most
}

spec fn spellable(bracelet: Bracelet, words: [Text]) -> Int {
  words.count(word => bracelet.can_spell(word))
}

proof fn filtering_first_counts_the_same(
  words: [Text],
  before: Bracelet,
  after: Bracelet,
  found: [Text],
) {
  claim spellable(after, words.filter(word => not before.can_spell(word) and not found.has(word)))
    == words.count(
      word => after.can_spell(word) and not before.can_spell(word) and not found.has(word)
    )
}

// A word that's found this year could already be spelled, so it was never counted as new.
pub proof fn finds_change_no_count(bracelet: Bracelet, before: [Text], after: [Text]) {
  require every word: Text {
    bracelet.can_spell(word) or before.has(word) == after.has(word)
  }

  claim every letter: Letter {
    is_useful(bracelet, before, letter) == is_useful(bracelet, after, letter)
  }

  prove every letter: Letter {
    every gap: Int {
      if bracelet.has_room_at(gap) {
        new_words(bracelet, before, letter, gap) == new_words(bracelet, after, letter, gap)
      }
    }
  }
}
