import ./game { Forecast }
import ./helpers { tea_childhood, words_of }

test "each age has its charms, what its birthday lost and brought back, its finds and its medley" {
  (age, letters, lost, regained, found, medley) = each(
    (0, "tea", "", "", "tea eat ate", "tea eat ate"),
    (1, "teas", "eat ate", "", "east", "tea east"),
    (2, "teats", "east", "eat", "eats", "tea eat eats"),
    (3, "teatsq", "", "", "", "tea eat eats"),
  )
  year = look_back(tea_childhood(), age)
  expect year.bracelet.charms.map(charm => u8(charm.letter)) == letters.bytes
  expect words_of(year.lost) == lost and words_of(year.regained) == regained
  expect words_of(year.found) == found and words_of(year.medley) == medley
}

test "at the end of a whole childhood, every year looks as it did when it was played" {
  set_time_limit(120s)
  var played = Game(u32(each(0..3))), warning = Forecast { lost: [], regained: [], opened: 0 }
  var diary = List<Year>()
  for age in 0..=18 {
    var found = List<Find>()
    for i, word in played.hidden() {
      if i % 2 == 0 and played.ring(word) == :fresh { found.push(Find { word, age }) }
    }

    (lost, regained) = (copy warning.lost, copy warning.regained)
    diary.push(Year {
      age,
      bracelet: played.bracelet,
      lost,
      regained,
      found,
      medley: played.kept(),
    })

    offered = played.offers else break
    (letter, gap) = (offered[age % 3], age * 7 % (age + 3))
    warning = played.forecast(letter, gap)
    expect played.celebrate(letter, gap)
  }

  expect List.filled_by(19, age => look_back(played, age)) == diary
}
