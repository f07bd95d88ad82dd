import ./helpers { strung }

test "a word can run either way, and past the end of the list" {
  expect strung("stare").route("star") == [0, 1, 2, 3]
  expect strung("stare").route("rats") == [3, 2, 1, 0]
  expect strung("stare").route("rest") == [3, 4, 0, 1]
  expect strung("stare").route("sera") == [0, 4, 3, 2]
}

test "a word can double back, and tap a charm twice" {
  expect strung("banxy").route("banana") == [0, 1, 2, 1, 2, 1]
  expect strung("stare").route("seer") == [0, 4, 4, 3]
}

test "a word can't skip a charm, or use a letter that isn't there" {
  expect not strung("stare").can_spell(each("sat", "tear", "stab", ""))
}

test "when a letter is on two charms, the one that leads on is used" {
  expect strung("taxtop").route("top") == [3, 4, 5]

  // C touches one A and T touches the other, but no A touches both.
  expect not strung("caxatz").can_spell("cat")
}

test "a new charm separates the two that were neighbors" {
  expect strung("stare").with_charm('o', 1).charms.map(charm => charm.serial) == [0, 1, 5, 2, 3, 4]
  expect not strung("stare").with_charm('o', 1).can_spell("star")
  expect not strung("stare").with_charm('o', 4).can_spell("rest")
  expect strung("stare").with_charm('o', 4).can_spell("stare")
}

test "there's room for eighteen birthdays and no more" {
  expect strung("abcdefghijklmnopqrst").has_room_at(19)
  expect not strung("abcdefghijklmnopqrst").has_room_at(20)
  expect not strung("abcdefghijklmnopqrstu").has_room_at(0)
}

expect strung("stare").gaps_along([1, 0, 4, 4, 0]) == [0, 4]
