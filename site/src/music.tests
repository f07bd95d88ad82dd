import ./helpers { game_with, strung }

test "a word's tune is the chimes of its charms" {
  notes = tune(strung("tea"), "eat")
  expect notes.map(note => (note.beat, note.chime.pitch)) == [(0, 76), (2, 79), (3, 72)]
  expect tune(strung("tea"), "dog").is_empty()
}

test "when a letter is on two charms, the one that spells the word rings" {
  expect tune(strung("taxtop"), "top").map(note => note.chime.pitch) == [81, 74, 84]
  expect tune(strung("tatxy"), "xtaty").map(note => note.chime.pitch) == [81, 79, 76, 72, 74]
}

test "a charm keeps its chime when another is put before it" {
  expect tune(strung("tea").with_charm('x', 0), "eat") == tune(strung("tea"), "eat")
}

test "every length of word has a rhythm with one note for each letter" {
  letters = each(1..=9)
  beats = rhythm(letters)
  expect beats.size == letters
  for i in 1..letters { expect beats[i - 1] < beats[i] }
}

test "a medley leaves out a lost word, and leaves no empty bar for it" {
  var played = game_with("foxqdragonflyqteaqqq", "tea fox dragonfly tee")
  expect played.celebrate((played.offers else panic("no offers"))[0], 0)
  melody = medley(played.bracelet, played.finds).filter(note => note.cue is not none)
  expect melody.filter_map(note => note.cue).map(cue => cue.word[cue.index])
    == "teadragonflytee".bytes
  expect melody.filter(note => note.cue?.index == 0).map(note => note.beat) == [12, 18, 30]
}

test "a medley starts each word on a bar of its own, and ends on the harp" {
  played = game_with("stare", "see stare rest")
  notes = medley(played.bracelet, played.finds)
  starts = notes.filter(note => note.cue?.index == 0)
  expect starts.map(note => note.beat) == [12, 18, 30]
  expect starts.filter_map(note => note.cue).map(cue => cue.word) == ["see", "stare", "rest"]
  expect notes.count(note => note.cue is not none) == 12
  expect notes.last() == plucked(42, 84)
}
