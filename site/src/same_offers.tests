// The same finds and choices bring the same offers, after taking back or growing again.
import test_tabs { BrowserTab }
import ./game { Game }
import ./helpers { game_with, strung }
import ./page_helpers {
  SilentSpeaker, boxed, close_the_clasp, have_birthday, open_game, open_latest, peek_at_offers,
  saved_game, shown, spell, take_back_birthday,
}
import ./speaker { Speaker }

with test_tabs, Speaker = SilentSpeaker {}

// This seed's first birthday offers S, A and I.
fn open_lot() -> BrowserTab { open_game(Game.starting_with(strung("lot"), 3)) }

test "a birthday's offers follow the gap that was chosen, and not one that was taken back" {
  set_time_limit(120s)
  tab = open_lot()
  have_birthday(tab, 0, 2)
  expect shown(tab, ".charm") == "L O T S" and have_birthday(tab, 1, 0) == "P R E"
  for _ in 0..2 { take_back_birthday(tab) }
  have_birthday(tab, 0, 0)
  expect shown(tab, ".charm") == "L S O T" and peek_at_offers(tab) == "L A P"
  tab.reload()
  expect peek_at_offers(tab) == "L A P"
  take_back_birthday(tab)
  have_birthday(tab, 0, 2)
  expect peek_at_offers(tab) == "P R E"
}

test "a birthday keeps its offers until a word is found in an earlier year" {
  set_time_limit(120s)
  tab = open_lot()
  have_birthday(tab, 2, 0)
  expect shown(tab, ".charm") == "L I O T" and have_birthday(tab, 0, 0) == "L N P"
  for _ in 0..2 { take_back_birthday(tab) }
  have_birthday(tab, 2, 0)
  expect peek_at_offers(tab) == "L N P"
  take_back_birthday(tab)
  for word in "loll loot lot lotto toll too tool toot tot".words() { spell(tab, word) }
  expect have_birthday(tab, 2, 0) == "S A I" and peek_at_offers(tab) == "N P A"
}

// Plays from birth to the clasp, and returns each birthday's offers. The birthdays cycle through
// the first `choices` offers, and never part the first two charms.
fn grow_up(tab: BrowserTab, choices: Int, spend_year: fn(Int)) -> List<Text> {
  var offered = List<Text>()
  for age in 0..=18 {
    spend_year(age)
    if age < 18 {
      offered.push(have_birthday(tab, age % choices, 1 + age * 7 % (age + 2)))
    }
  }

  close_the_clasp(tab)
  offered
}

fn grow_up_with_tea(tab: BrowserTab, last_word: Str) -> List<Text> {
  grow_up(tab, 3, age => {
    if age == 0 { spell(tab, "tea") }
    if age == 18 { spell(tab, last_word) }
  })
}

test "a bracelet that's grown again has the same offers, and is only kept too if a find differs" {
  set_time_limit(240s)
  tab = open_game(game_with("tea"))
  offered = grow_up_with_tea(tab, "")
  for (last_word, bracelets) in [("", 1), ("tee", 2)] {
    open_latest(tab)
    tab.click("Grow it again")
    expect grow_up_with_tea(tab, last_word) == offered and boxed(tab).size == bracelets
  }
}

// Before every third birthday, this has two or three others and takes them back, if it `wanders`.
// Then it finds some words.
fn wander_and_find(tab: BrowserTab, age: Int, wanders: Bool) {
  if age % 3 != 0 or age == 18 { return }

  detour = if wanders { 2 + age % 2 } else { 0 }
  for _ in 0..detour { have_birthday(tab, 2, 0) }
  for _ in 0..detour { take_back_birthday(tab) }
  for i, word in saved_game(tab).hidden() {
    if i < 2 { spell(tab, word) }
  }
}

test "a bracelet whose birthdays were often taken back can be grown again, and is kept once" {
  set_time_limit(240s)
  tab = open_game(game_with("lot"))
  offered = grow_up(tab, 2, age => wander_and_find(tab, age, true))
  open_latest(tab)
  tab.click("Grow it again")
  expect grow_up(tab, 2, age => wander_and_find(tab, age, false)) == offered
  expect boxed(tab).size == 1
}
