import ./helpers { strung }

test "a letter is scored by its best gap" {
  // Between S and T, O opens "toss". Between R and E, it opens "roe" and "roes".
  expect most_opened(strung("stare"), 'o', ["toss", "roe", "roes", "dog"]) == 2
}

test "the luckiest useless letter loses to the unluckiest useful one" {
  prospects = [
    Prospect { letter: 'q', opens: 0, luck: 100 },
    Prospect { letter: 'a', opens: 1, luck: 1 },
    Prospect { letter: 'b', opens: 2, luck: 30 },
    Prospect { letter: 'c', opens: 9, luck: 5 },
  ]
  expect best_three(prospects).map(prospect => prospect.letter) == ['b', 'c', 'a']
}

test "offers vary with the luck, and each opens a word" {
  set_time_limit(120s)
  bracelet = strung("tea")
  var seen = Set<Letter>()
  for seed in 0..12 {
    var rng = random.new(seed)
    for letter in draw(bracelet, [], edit rng) { seen.add(letter) }
  }

  expect seen.size >= 8
  closed = dictionary.words.filter(word => not bracelet.can_spell(word))
  for letter in seen { expect most_opened(bracelet, letter, closed) > 0 }
}

test "a word that was found before doesn't count as new" {
  bracelet = strung("tea")
  var found = List<Text>()
  for gap in 0..3 {
    found.append(dictionary.words_on(bracelet.with_charm('s', gap)))
  }

  var rng = random.new(each(0..6))
  expect not draw(bracelet, found, edit rng).has('s')
}

test "a letter's score counts the gap that closes a long bracelet, and leaves out found words" {
  // Between C and T, O opens coo, coot, cot, too, toot and tot.
  (found, opens) = each(("", 6), ("cot too", 4))
  var rng = random.new(1)
  prospects = score_letters(
    strung("tqqqqqqqqqqqqqqqqqqc"),
    found.words().list().map(word => Text(word)),
    edit rng,
  )
  expect prospects['o' - 'a'].opens == opens and prospects['x' - 'a'].opens == 0
}

test "the only letter that opens a word is always offered, and there are three offers even if none does" {
  var rng = random.new(each(0..4))
  bracelet = strung("tea")
  expect draw(bracelet, dictionary.words.filter(word => word != "wet"), edit rng).has('w')
  expect draw(bracelet, dictionary.words, edit rng).size == 3
}
