import ./helpers { finished, game_with, strung, words_of }

test "every first bracelet has at least five words to find" {
  game = Game(u32(each(0..first_letters.size)))
  expect game.age() == 0 and game.hidden().size >= 5
}

test "a word is found once, and only if it's listed and in reach" {
  var game = game_with("stare")
  expect game.ring("star") == :fresh
  expect game.ring("star") == :known
  expect game.ring("at") == :too_short
  expect game.ring("sta") == :not_a_word
  expect game.ring("tear") == :out_of_reach
  expect game.finds == [Find { word: "star", age: 2 }]
  expect game.hidden().has("rats") and not game.hidden().has("star")
}

test "a word can be found at eighteen, but not once the game is finished" {
  var game = game_with("stareqqqqqqqqqqqqqqqq", "star")
  game.finish()
  finished = copy game
  expect game.ring(each("rats", "star", "at")) == :too_late
  expect game == finished
}

test "a forecast lists the found words that cross the gap, and counts the new ones" {
  game = game_with("tea", "tea tee tat")

  // T E R A opens are, era, ere, err, rare, rarer, rat, rate, rater, tar, tare, tater, tatter and
  // teeter. It also closes "eat", which hasn't been found, and so isn't listed.
  forecast = game.forecast('r', 1)
  expect words_of(forecast.lost) == "tea"
  expect forecast.opened == 14
}

test "a word isn't lost if it can go another way, or through the new charm" {
  expect game_with("teaxtea", "tea").forecast('z', 0).lost.is_empty()
  expect game_with("tea", "tea").forecast('t', 0).lost.is_empty()
}

test "a later charm can bring a lost word back" {
  var game = game_with("tea", "tea tat")
  game.offers = ['x', 't', 'z']
  expect game.celebrate('x', 0)
  expect words_of(game.kept()) == "tat" and words_of(game.lost()) == "tea"
  expect game.ring("tea") == :out_of_reach
  expect words_of(game.forecast('t', 1).regained) == "tea"

  game.offers = ['x', 't', 'z']
  expect game.celebrate('t', 1)
  expect words_of(game.kept()) == "tea tat" and game.lost().is_empty()
}

test "in a whole childhood, each forecast counts the words that then appear" {
  set_time_limit(120s)
  var game = Game(u32(each(0..4)))
  for age in 0..18 {
    for word in game.hidden() { expect game.ring(word) == :fresh }
    game.finish()
    expect game.age() == age and not game.is_finished

    letter = (game.offers else panic("no offers"))[age % 3]
    opened = List.filled_by(age + 3, gap => game.forecast(letter, gap).opened)
    most = opened.max() else 0
    expect game.celebrate(letter, opened.find(most) else 0)
    expect most > 0 and game.hidden().size == most
    expect json.try_decode<Game>(json.encode(game)) == game
  }

  game.finish()
  expect game.is_finished and game.bracelet.size() == 21
  expect not game.celebrate('e', 0)
}

fn first_offer(game: Game) -> Letter { (game.offers else panic("no offers"))[0] }

test "at every age, taking a birthday back leaves the charms, finds and offers as they were" {
  set_time_limit(120s)
  var game = Game(u32(each(0..2)))
  for age in 0..18 {
    for i, word in game.hidden() {
      if i % 2 == 0 { expect game.ring(word) == :fresh }
    }

    before = copy game
    expect game.celebrate(first_offer(game), age * 7 % (age + 3))
    expect game.take_back()
    expect game.bracelet == before.bracelet and game.finds == before.finds
    expect game.offers == before.offers and json.try_decode<Game>(json.encode(game)) == game
    expect game.celebrate(first_offer(game), age * 5 % (age + 3))
  }
}

test "nothing is taken back from a newborn, after a find, or once the game is finished" {
  var game = each(game_with("tea"), game_with("teas", "tea"), finished(game_with("q".repeat(21))))
  before = copy game
  expect not game.take_back() and game == before
}

test "birthdays can be taken back as far as the latest find" {
  var game = game_with("teas", "tea")
  for _ in 0..3 { expect game.celebrate(first_offer(game), 0) }
  for _ in 0..3 { expect game.take_back() }
  expect not game.take_back() and game.bracelet == strung("teas") and words_of(game.finds) == "tea"
}

// Has two birthdays with the first offer in the first gap, and takes both back. Returns the
// second's offers.
fn go_there_and_back(edit game: Game) -> Offers? {
  expect game.celebrate(first_offer(game), 0)
  offered = copy game.offers
  expect game.celebrate(first_offer(game), 0)
  expect game.take_back() and game.take_back()
  game = json.decode<Game>(json.encode(game))
  offered
}

test "a birthday is dealt afresh if the year before it gains finds or ends in another gap" {
  set_time_limit(120s)
  var game = Game(u32(each(2, 3, 6)))
  var straight = copy game
  offered = go_there_and_back(edit game)
  gap = each(0, 1)
  if gap == 0 {
    for word in game.hidden() {
      expect game.ring(word) == :fresh and straight.ring(word) == :fresh
    }
  }

  expect game.celebrate(first_offer(game), gap) and straight.celebrate(first_offer(straight), gap)
  expect game.offers == straight.offers and game.offers != offered
}

test "each of two paths has its own offers, however often the player goes between them" {
  var game = Game(9)
  offered = go_there_and_back(edit game)
  expect offered == ['e', 'o', 'l']
  expect game.celebrate(first_offer(game), 1) and game.offers == ['p', 'o', 'e']
  afresh = copy game.offers
  expect game.celebrate(first_offer(game), 0) and game.take_back() and game.offers == afresh
  expect game.take_back() and game.celebrate(first_offer(game), 0) and game.offers == offered
}

test "a birthday that was taken back leaves no trace in the next one, or in the finished game" {
  set_time_limit(120s)
  var straight = Game(5), winding = Game(5)
  for age in 0..18 {
    letter = first_offer(straight)
    expect winding.celebrate(letter, 2) and winding.take_back()
    expect winding.celebrate(letter, age % 2) and straight.celebrate(letter, age % 2)
    expect winding.offers == straight.offers
  }

  expect finished(winding) == finished(straight)
  expect Game.finished_from(5, straight.bracelet, []) == finished(winding)
}

// What a birthday offered, and what was chosen.
data Birthday { offered: Offers?, letter: Letter, gap: Int }

fn have_any_birthday(edit game: Game, edit rng: random.Rng) -> Birthday {
  offered = copy game.offers else panic("no offers")
  (letter, gap) = (offered[rng.below(3)], rng.below(game.bracelet.size()))
  expect game.celebrate(letter, gap)
  Birthday { offered, letter, gap }
}

test "whatever was taken back, a game that's grown again along its years has the same offers" {
  set_time_limit(240s)
  var rng = random.new(each(0..4))
  var winding = Game(u32(rng.below(1000))), kept = List<Birthday>()
  while winding.age() < 18 {
    for _ in 0..min(rng.below(4), 18 - winding.age()) {
      kept.push(have_any_birthday(edit winding, edit rng))
    }

    for _ in 0..rng.below(4) {
      if winding.take_back() { _ = kept.pop() }
    }

    winding = json.decode<Game>(json.encode(winding))
    if rng.below(2) == 0 {
      for word in winding.hidden() {
        if rng.below(3) > 0 { expect winding.ring(word) == :fresh }
      }
    }
  }

  var straight = winding.grown_again(1)
  for age in 0..=18 {
    for find in winding.finds.filter(find => find.age == age) {
      expect straight.ring(find.word) == :fresh
    }

    birthday = kept.get(age) else break
    expect straight.offers == birthday.offered and straight.celebrate(birthday.letter, birthday.gap)
  }

  expect finished(straight) == finished(winding)
}

test "a saved game that breaks the rules isn't read" {
  saved = json.encode(game_with("tea", "tea eat"))
  damaged = each(
    saved.replace(`"eat"`, `"tea"`),
    saved.replace(`"serial":2`, `"serial":1`),
    saved.replace(`"is_finished":false`, `"is_finished":true`),
  )
  expect json.try_decode<Game>(damaged) is none
}

fn is_read(letters: Str, finds: [(Text, Age)]) -> Bool {
  written = json.encode(finds.map(((word, age)) => Find { word, age }))
  saved = json.encode(game_with(letters)).replace(`"finds":[]`, `"finds":` + written)
  json.try_decode<Game>(saved) is not none
}

test "a saved game isn't read if one of its finds isn't a word" {
  expect is_read("zoo", [("zoo", 0)])
  word = each("ZZZZ", "zzzz", "ZOO", "zo", "", "zoö", "o".repeat(30), "o".repeat(60) + "x")
  expect not is_read("zoo", [("zoo", 0), (word, 0)])
}

test "a saved game isn't read if a word couldn't have been found when it says" {
  // S T A gets its R at one, and its E at two.
  expect is_read("stare", [("sat", 0), ("star", 1), ("rats", 1), ("rest", 2)])
  expect not is_read("tea", [("tea", each(1, 9))])
  expect not is_read("stare", [each(("star", 0), ("sat", 1), ("rest", 1), ("dog", 2))])
  expect not is_read("stare", [("star", 1), ("sat", 0)])
}

const first_release_save: Str = embed "first_release_save.json"

test "a whole childhood that the first release saved is still read" {
  game = json.decode<Game>(first_release_save)
  expect game.finds.size == 19 and not game.lost().is_empty()
  expect json.encode(game) == first_release_save.trim()
}
