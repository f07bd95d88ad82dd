import test_tabs { css, open_tab }
import ./helpers { game_with }
import ./page_helpers {
  are_all_inside, open_game, screen_of, shown, spell, store_game, type_letters,
}

// These tests use the real speaker, so any that make a sound run in Chromium.
with test_tabs

test "a new bracelet has three charms, and a reload keeps them" {
  tab = open_tab("/")
  charms = shown(tab, ".charm")
  expect tab.count(css(".charm")) == 3
  for _ in 0..3 {
    tab.reload()
    expect shown(tab, ".charm") == charms
  }
}

test "found words outlast a reload" {
  set_time_limit(120s)
  tab = open_game(game_with("tea"))
  spell(tab, "eat")
  tab.reload()
  spell(tab, "eat")
  expect shown(tab, ".notice") == "You’ve already found EAT."
}

test "a half-spelled word is dropped if another tab changes the bracelet" {
  set_time_limit(120s)
  tab = open_game(game_with("stare"))
  type_letters(tab, "re")
  store_game(tab, game_with("top"))
  expect shown(tab, ".charm") == "T O P" and shown(tab, ".letters") == ""
}

test "on a phone, the page fits and no charm is under the buttons" {
  set_time_limit(120s)
  tab = open_game(game_with(each("tea", "abcdefghijklmnopqrstu")))
  tab.resize(360, 740)
  expect not tab.overflows_horizontally(css("html"))
  buttons = tab.bounding_box(css(".controls"))
  for place in 1..=tab.count(css(".charm")) {
    expect not tab.bounding_box(css(".charm:nth-of-type({place})")).overlaps(buttons)
  }
}

test "on a phone that's on its side, the whole bracelet fits the screen" {
  set_time_limit(120s)
  letters = each("tea", "teas", "stared", "abcdefghijklmnopqrstu")
  tab = open_game(game_with(letters))
  tab.set_reduced_motion(true)
  tab.resize(844, 390)
  expect are_all_inside(tab, ".charm, .hanger, .links, footer button", screen_of(844.0, 390.0))
}
