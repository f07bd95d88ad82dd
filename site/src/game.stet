// One childhood: the bracelet, the words found on it, and what each birthday does to them.
import json { Json }
import random
import ./bracelet {
  Bracelet, Letter, a_birthday_leaves_the_past_alone, a_year_ago_lacks_only_the_newest,
  going_back_leaves_the_past_alone, last_age,
}
import ./dictionary
import ./letter_pairs { LetterPairs }
import ./offers { Offers, favor_new_words, new_words }

// Each of these spells at least five words, most of which a child would know.
const first_letters: List<Text> = [
  "tea", "set", "sea", "lot", "red", "ear", "top", "not", "hot", "two", "end", "dew", "mad", "ban",
]

pub type Age = Int where 0 <= it <= last_age

pub data Find { key word: Text, age: Age }
pub Find is Json

pub data GameId { seed: u32, regrowth: u32? }

pub type Game {
  pub readonly seed: u32,
  // This tells apart games that share a seed. It goes when the clasp closes, so that two which were
  // played alike end up equal.
  regrowth: u32? = none,
  pub readonly bracelet: Bracelet,
  // These are in the order that they were found, and include the words that have been lost.
  pub readonly finds: List<Find> = [],
  // These are drawn once a year, so putting a birthday off never gets better ones.
  pub readonly offers: Offers?,
  pub readonly is_finished: Bool = false,
}
  claim (@offers is none) == (@bracelet.age() == last_age)
  claim if @is_finished { @bracelet.age() == last_age and @regrowth is none }
  // allow(slow-guard): A game has a few hundred finds at most.
  claim every later in 0..@finds.size {
    every earlier in 0..later { @finds[earlier].word != @finds[later].word }
  }
  // Each find is a listed word, which the bracelet could spell at the age that it was found.
  claim every find in @finds {
    dictionary.is_word(find.word)
      and find.age <= @bracelet.age()
      and @bracelet.at_age(find.age).can_spell_without_recursion(find.word)
  }
  claim every i in 1..@finds.size { @finds[i - 1].age <= @finds[i].age }
  // Nothing changes a finished game.
  claim every method {
    if old @is_finished { identical(self, old self) }
  }
  // A game keeps its id for as long as it's played.
  claim every method {
    @seed == old @seed and (@is_finished or @regrowth == old @regrowth)
  }
  // A find is never forgotten, changed or moved.
  claim every method { @finds.starts_with(old @finds) }
  // The offers are drawn a year ahead, and are as good on the day, whatever is found meanwhile.
  claim every method {
    if (old self).has_good_offers() { @has_good_offers() }
  }
  // Nothing that's done during a year changes the offers that it would have on coming back to it.
  claim every method {
    if (old self).has_due_offers() { @has_due_offers() }
  }

pub Game is Json { removed = ["first_offers"] }

pub spec fn Game.found_words(self) -> [Text] { @finds.map(find => find.word) }

pub spec fn Game.has_good_offers(self) -> Bool {
  if @offers is some(offered) { favor_new_words(offered, @bracelet, @found_words()) } else { true }
}

// The offers are those that the luck, the charms and the earlier years' finds call for. That's only
// false of a save that was written by hand, with another word list, or by the release that kept the
// offers of birthdays that had been taken back.
pub spec fn Game.has_due_offers(self) -> Bool { @offers == next_offers(@bracelet, @finds, @seed) }

pub fn Game.new(seed: u32) -> Game {
  // This says 3 and not `first_charms`, so that changing the constant breaks the proof.
  claim result.bracelet.size() == 3 and result.finds.is_empty() and result.has_good_offers()
  claim result.has_due_offers()

  letters = first_letters[Int(seed) % first_letters.size]
  Game.starting_with(Bracelet(letters[0], letters[1], letters[2]), seed)
}

pub fn Game.starting_with(bracelet: Bracelet, seed: u32) -> Game {
  claim result.has_good_offers() and result.has_due_offers()

  Game { seed, bracelet, offers: next_offers(bracelet, [], seed) }
}

pub fn Game.grown_again(self, regrowth: u32) -> Game {
  claim result.id() == GameId { seed: @seed, regrowth } and result.bracelet == @bracelet.at_age(0)
  claim result.finds.is_empty() and result.has_good_offers() and result.has_due_offers()

  Game { ..Game.starting_with(@bracelet.at_age(0), @seed), regrowth }
}

// Puts a finished game back together, or returns none if its parts break a saved game's rules.
pub fn Game.finished_from(seed: u32, bracelet: Bracelet, finds: [Find]) -> Game? {
  claim if result is some(game) {
    game.is_finished and game.seed == seed and game.bracelet == bracelet and game.finds == finds
  }

  claim every game: Game {
    if game.is_finished
        and game.seed == seed
        and game.bracelet == bracelet
        and game.finds == finds {
      result == game
    }
  }

  if bracelet.age() != last_age { return none }
  for i, find in finds {
    if not dictionary.is_word(find.word) { return none }
    if not bracelet.at_age(find.age).can_spell(find.word) { return none }
    if finds[..i].any(earlier => earlier.word == find.word or earlier.age > find.age) {
      return none
    }
  }

  Game { seed, bracelet, finds, offers: none, is_finished: true }
}

// This year's finds are left out, so coming back to a year deals what it dealt on arriving.
fn next_offers(bracelet: Bracelet, finds: [Find], seed: u32) -> Offers? {
  if bracelet.age() == last_age { return none }

  var rng = random.stream(seed, bracelet.age())
  offers.draw(bracelet, found_before(bracelet.age(), finds), edit rng)
}

fn found_before(age: Int, finds: [Find]) -> List<Text> {
  finds.filter(find => find.age < age).map(find => find.word)
}

proof fn this_years_finds_change_no_count(bracelet: Bracelet, finds: [Find]) {
  require every find in finds { find.age < bracelet.age() or bracelet.can_spell(find.word) }
  claim every letter: Letter {
    offers.is_useful(bracelet, found_before(bracelet.age(), finds), letter)
      == offers.is_useful(bracelet, finds.map(find => find.word), letter)
  }

  offers.finds_change_no_count(
    bracelet,
    found_before(bracelet.age(), finds),
    finds.map(find => find.word),
  )
}

pub fn Game.id(self) -> GameId { GameId { seed: @seed, regrowth: @regrowth } }

pub fn Game.age(self) -> Age { @bracelet.age() }

pub fn Game.has_found(self, word: Str) -> Bool {
  claim result == @found_words().has(word)

  @finds.any(find => find.word == word)
}

pub fn Game.kept(self) -> List<Find> {
  claim every find: Find {
    result.has(find) == (@finds.has(find) and @bracelet.can_spell(find.word))
  }

  @finds.filter(find => @bracelet.can_spell(find.word))
}

pub fn Game.lost(self) -> List<Find> {
  claim every find: Find {
    result.has(find) == (@finds.has(find) and not @kept().has(find))
  }

  @finds.filter(find => not @bracelet.can_spell(find.word))
}

// These can be spelled now, and haven't been found yet.
pub fn Game.hidden(self) -> List<Text> {
  claim every word: Text {
    result.has(word)
      == (dictionary.words.has(word) and @bracelet.can_spell(word) and not @has_found(word))
  }

  dictionary.words_on(@bracelet).filter(word => not @has_found(word))
}

pub type Verdict = fresh | known | too_short | not_a_word | out_of_reach | too_late

pub fn Game.judge(self, word: Str) -> Verdict {
  if @is_finished { return :too_late }
  if word.size < dictionary.shortest_word { return :too_short }
  if not @bracelet.can_spell(word) { return :out_of_reach }
  if @has_found(word) { return :known }
  if dictionary.is_word(word) { :fresh } else { :not_a_word }
}

pub fn Game.ring(edit self, word: Str) -> Verdict {
  // This says 3 and not `shortest_word`, so that changing the constant breaks the proof.
  spec is_listed = word.size >= 3 and dictionary.is_word(word)
  spec is_hidden = is_listed and old (@bracelet.can_spell(word) and not @has_found(word))
  claim (result == :fresh) == (is_hidden and not old @is_finished)
  claim if result == :fresh { @finds == old @finds + [Find { word, age: @age() }] }
  claim if result != :fresh { @finds == old @finds }
  claim identical(self, Game { ..old self, finds: @finds })

  verdict = @judge(word)
  if verdict == :fresh { @finds.push(Find { word, age: @age() }) }
  proof offers.finds_change_no_count(@bracelet, (old self).found_words(), @found_words())
  verdict
}

// What a charm would do. `regained` has found words that an earlier birthday took away.
pub data Forecast { lost: List<Find>, regained: List<Find>, opened: Int }

pub fn Game.forecast(self, letter: Letter, gap: Int) -> Forecast {
  require @bracelet.has_room_at(gap)
  claim result.opened == new_words(@bracelet, @found_words(), letter, gap)

  after = @bracelet.with_charm(letter, gap)
  pairs = LetterPairs(@bracelet)
  Forecast {
    lost: @finds.filter(find => @bracelet.can_spell(find.word) and not after.can_spell(find.word)),
    regained: @finds.filter(
      find => after.can_spell(find.word) and not @bracelet.can_spell(find.word)
    ),
    opened: dictionary.words.count(word => {
      pairs.might_open(word, letter)
        and after.can_spell(word)
        and not @bracelet.can_spell(word)
        and not @has_found(word)
    }),
  }
}

pub fn Game.can_add(self, letter: Letter, gap: Int) -> Bool {
  @offers is some(offered) and offered.has(letter) and @bracelet.has_room_at(gap)
}

// Returns false, and changes nothing, unless the letter is on offer and the gap exists.
pub fn Game.celebrate(edit self, letter: Letter, gap: Int) -> Bool {
  claim result
    == old (@offers is some(offered) and offered.has(letter) and 0 <= gap < @bracelet.size())
  claim if result {
    @bracelet == (old @bracelet).with_charm(letter, gap)
  } else {
    identical(self, old self)
  }

  claim @finds == old @finds and @is_finished == old @is_finished
  claim if result { @has_good_offers() and @has_due_offers() }

  if not @can_add(letter, gap) { return false }
  after = @bracelet.with_charm(letter, gap)
  @offers = next_offers(after, @finds, @seed)
  @bracelet = after
  true
}

// No word goes without a warning, and no warning is a false alarm.
pub proof fn forecast_comes_true(before: Game, after: Game, letter: Letter, gap: Int, find: Find) {
  require before.bracelet.has_room_at(gap)
  require after.bracelet == before.bracelet.with_charm(letter, gap) and after.finds == before.finds
  claim before.forecast(letter, gap).lost.has(find)
    == (before.kept().has(find) and not after.kept().has(find))
  claim before.forecast(letter, gap).regained.has(find)
    == (after.kept().has(find) and not before.kept().has(find))
}

// A find is never forgotten, and can't be from a later age, so it holds its birthday in place.
pub fn Game.can_take_back(self) -> Bool {
  @age() > 0 and not @is_finished and not @finds.any(find => find.age == @age())
}

// Returns false, and changes nothing, if the latest birthday has to stay.
pub fn Game.take_back(edit self) -> Bool {
  claim result
    == old (@age() > 0 and not @is_finished and every find in @finds { find.age < @age() })
  claim if not result { identical(self, old self) }
  claim @finds == old @finds and @is_finished == old @is_finished

  claim if result { @bracelet == (old @bracelet).at_age(old @age() - 1) }

  // The newest charm comes off, and the others stay in order.
  claim if result {
    @bracelet.size() == old @bracelet.size() - 1
      and @bracelet.charms
        == (old @bracelet).charms.filter(charm => charm != (old @bracelet).newest())
  }

  claim if result { @has_good_offers() and @has_due_offers() }

  if not @can_take_back() { return false }
  younger = @bracelet.at_age(@age() - 1)
  proof a_year_ago_lacks_only_the_newest(@bracelet)
  proof going_back_leaves_the_past_alone(@bracelet, @age() - 1)
  proof this_years_finds_change_no_count(younger, @finds)
  @offers = next_offers(younger, @finds, @seed)
  @bracelet = younger
  true
}

// Any birthday can be taken back at once, and the year before is then just as it was. Nothing calls
// this, which is only here for its claims.
pub fn have_and_take_back(edit game: Game, letter: Letter, gap: Int) -> Bool {
  claim result == old game.can_add(letter, gap)
  claim game.bracelet == old game.bracelet and game.finds == old game.finds
  claim if (old game).has_due_offers() { game.offers == old game.offers }

  proof a_birthday_leaves_the_past_alone(game.bracelet, letter, gap)
  game.celebrate(letter, gap) and game.take_back()
}

// Every game begins with its due offers, and every move keeps them. So a game that took birthdays
// back has the same offers as one that came straight to the same charms and earlier finds.
pub proof fn the_same_path_has_the_same_offers(one: Game, other: Game) {
  require one.has_due_offers() and other.has_due_offers()
  require one.seed == other.seed and one.bracelet == other.bracelet
  require one.finds.filter(find => find.age < one.age())
    == other.finds.filter(find => find.age < other.age())
  claim one.offers == other.offers
}

pub fn Game.finish(edit self) {
  // This says 18 and not `last_age`, so that changing the constant breaks the proof.
  claim identical(self, Game { ..old self, is_finished: @age() == 18, regrowth: @regrowth })
  claim @is_finished or identical(self, old self)

  if @age() < last_age { return }
  @is_finished = true
  @regrowth = none
}
