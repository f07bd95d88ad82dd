// What a tab does when another changes the game under it.
import test_tabs { css, open_tab }
import ./game { Game }
import ./helpers { game_with, strung, tea_at_eighteen, tea_childhood }
import ./page_helpers {
  SilentSpeaker, begin_again, close_the_clasp, open_game, open_latest, shown, spell, store_game,
  try_charm, type_letters,
}
import ./speaker { Speaker }

with test_tabs, Speaker = SilentSpeaker {}

test "two tabs that spell in turn keep each other's words, and each word once" {
  tab = open_game(game_with("stare"))
  other = open_tab("/")
  spell(tab, "star")
  spell(other, "rest")
  spell(other, "star")
  spell(tab, "see")
  expect shown(tab, ".kept li") == "SEE REST STAR" and shown(other, ".kept li") == "SEE REST STAR"
}

test "a word that's waiting to be rung isn't added once another tab has closed the clasp" {
  tab = open_game(tea_at_eighteen("tea"))
  other = open_tab("/")
  type_letters(tab, "tee")
  close_the_clasp(other)
  tab.press("enter")
  expect tab.is_visible("You found 1 word, and kept 1.") and shown(other, ".kept li") == "TEA"
}

test "closing the clasp leaves alone a bracelet that another tab has begun meanwhile" {
  tab = open_game(tea_at_eighteen("tea"))
  other = open_tab("/")
  tab.click("Close the clasp and listen")
  begin_again(other)
  tab.click("Close it")
  expect shown(tab, "h2") == "Newborn" and Speaker.play.calls.is_empty()
}

test "a hint doesn't carry over to a game that another tab has begun" {
  tab = open_game(game_with("tea", "ate eat tat tea"))
  tab.click("Hint for a word of 3 letters")
  store_game(tab, Game.starting_with(strung("tea"), 2))
  expect shown(tab, ".hiding li") == "••• ••• ••• ••• •••"
}

test "whatever a tab was doing, it shows another tab's new game just as a fresh tab would" {
  set_time_limit(120s)
  tab = open_game(game_with("tea", "ate eat tat tea"))
  clicks = each<List<Text>>(
    ["Turn one", css(".offer:first-child"), css("[data-gap='0']")],
    ["Hint for a word of 3 letters"],
    ["T sun", "Ring it"],
    ["TEA"],
  )
  for target in clicks { tab.click(target) }

  store_game(tab, Game.starting_with(strung(each("tea", "set")), 2))
  expect tab.screen() == open_tab("/").screen()
}

test "a word that another tab finds leaves this tab's birthday and hints, and joins its warning" {
  tab = open_game(game_with("tea", "ate eat tat"))
  for target in [css(".hiding li:last-child button"), "Turn one"] { tab.click(target) }
  try_charm(tab, 0, 1)
  spell(open_tab("/"), "tea")
  expect shown(tab, ".lost li") == "EAT TEA"
  tab.click("Not yet")
  expect shown(tab, ".hiding li") == "T••"
}

test "a tab drops its hints and its birthday when another grows the same start again" {
  tab = open_game(tea_childhood())
  open_latest(tab)
  tab.click("Grow it again")
  for target in [css(".hiding li:first-child button"), "Turn one"] { tab.click(target) }

  other = open_tab("/")
  open_latest(other)
  other.click("Grow it again")
  other.click("Replace it")
  expect shown(tab, "h2, .sheet li") == "Newborn ••• ••• ••• ••• •••"
}
