import ./helpers { strung }

test "a letter is scored by its best gap" {
  // Between S and T, O opens "toss". Between R and E, it opens "roe" and "roes".
  expect most_opened(strung("stare"), 'o', ["toss", "roe", "roes", "dog"]) == 2
}

test "the luckiest useless letter loses to the unluckiest useful one" {
  prospects = [
    Prospect { letter: 'q', opens: 0, luck: 100 },
    Prospect { letter: 'a', opens: 1, luck: 1 },
    Prospect { letter: 'b', opens: 2, luck: 30 },
    Prospect { letter: 'c', opens: 9, luck: 5 },
  ]
  expect best_three(prospects).map(prospect => prospect.letter) == ['b', 'c', 'a']
}

test "offers vary with the luck, and each opens a word" {
  set_time_limit(120s)
  strand = strung("tea")
  var seen = Set<Letter>()
  for seed in 0..12 {
    var rng = random.new(seed)
    for letter in draw(strand, [], edit rng) { seen.add(letter) }
  }

  expect seen.size >= 8
  closed = dictionary.words.filter(word => not strand.can_spell(word))
  for letter in seen { expect most_opened(strand, letter, closed) > 0 }
}

test "a word that was found before doesn't count as new" {
  strand = strung("tea")
  var found = List<Text>()
  for gap in 0..3 {
    found.append(dictionary.words_on(strand.with_charm('s', gap)))
  }

  var rng = random.new(each(0..6))
  expect not draw(strand, found, edit rng).has('s')
}
