import ./helpers { strung }

test "taps can go round the end, repeat and double back, but can't skip" {
  var trail = Trail(strung("stare"))
  for place in [0, 4, 4, 0] { expect trail.tap(place) == :taken }
  expect trail.tap(2) == :too_far
  expect trail.word() == "sees"
  trail.step_back()
  expect trail.tap(3) == :taken and trail.word() == "seer"
}

test "typing moves to the other charm with the same letter when it has to" {
  var trail = Trail(strung("taxtop"))
  expect trail.type_letter('t') == :taken and trail.places == [0]
  expect trail.type_letter('o') == :taken and trail.places == [3, 4]
  expect trail.type_letter('a') == :too_far
  expect trail.type_letter('q') == :no_such_charm
  expect trail.places == [3, 4]
}

test "taps and keys can be mixed, and a key that isn't a letter changes nothing" {
  var trail = Trail(strung("taxtop"))
  trail.step_back()
  expect trail.word() == "" and trail.tap(0) == :taken
  expect trail.type_letter(each(0, 'T', 0xff)) == :no_such_charm and trail.places == [0]
  expect trail.type_letter('o') == :taken and trail.tap(5) == :taken
  expect trail.word() == "top"
}

test "a trail stops at nine letters" {
  var trail = Trail(strung("tea"))
  for _ in 0..9 { expect trail.tap(1) == :taken }
  expect trail.tap(1) == :too_long and trail.type_letter('e') == :too_long
}
