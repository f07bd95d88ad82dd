import json
import test_tabs { css }
import ./game { Game }
import ./helpers { finished, game_with, tea_at_eighteen, tea_childhood }
import ./page_helpers {
  SilentSpeaker, begin_again, boxed, gift_link, give_it, open_game, open_latest, remove_it,
  saved_game, shown, spell, store_game,
}
import ./speaker { Speaker }

with test_tabs, Speaker = SilentSpeaker {}

test "a yes to starting over doesn't erase a game that another tab has begun since the question" {
  tab = open_game(game_with("tea"))
  tab.click("Start over")
  store_game(tab, game_with("stare", "star"))
  tab.click("Begin again")
  expect shown(tab, ".kept li") == "STAR"
}

// A tab that's frozen doesn't hear of another's save.
test "a step that can't be undone is only taken on the game that it was asked about" {
  set_time_limit(240s)
  (asked_about, first_clicks, last_click) = each<(Game, List<Text>, Text)>(
    (tea_at_eighteen(), ["Close the clasp and listen"], "Close it"),
    (tea_at_eighteen("tea tee"), [], "Close the clasp and listen"),
    (game_with("tea"), ["Start over"], "Begin again"),
    (finished(tea_at_eighteen()), ["Begin a new bracelet"], "Begin again"),
    (
      game_with("tea"),
      ["Turn one", css(".offer:first-child"), css("[data-gap='0']")],
      "Add the charm",
    ),
  )
  newer = each(game_with("tea", "tee"), tea_at_eighteen("tee"), finished(tea_at_eighteen("tee")))
  tab = open_game(asked_about)
  for target in first_clicks { tab.click(target) }

  is_heard = tab.is_visible(css("dialog")) and each(false, true)
  store_game(tab, newer, is_heard: is_heard)
  played = Speaker.play.calls.size
  tab.click(last_click)
  expect tab.stored(:unsent, "game") == json.encode(newer)
  expect tab.count(css(".confetti")) == 0 and Speaker.play.calls.size == played
  expect tab.is_visible("Another tab changed the game. Look, and try again.")
}

test "growing a bracelet or a gift again asks before it replaces an unfinished game" {
  _ = open_game(tea_childhood())
  tab = open_game(game_with("teaqqqqq", "tea"))
  tab.click("Hint for a word of 3 letters")
  at_five = tab.stored(:unsent, "game")
  if each(false, true) { tab.visit(gift_link(tea_childhood(seed: 2))) } else { open_latest(tab) }

  tab.click("Grow it again")
  tab.click("Keep my game")
  expect tab.stored(:unsent, "game") == at_five
  tab.click("Grow it again")
  tab.click("Replace it")
  expect shown(tab, ".charm, h2, .sheet li") == "T E A Newborn ••• ••• ••• ••• •••"
  expect boxed(tab).size == 1
}

test "growing again doesn't replace a game that this tab hasn't heard of" {
  tab = open_game(tea_childhood())
  open_latest(tab)
  newer = game_with("stare", "star")
  store_game(tab, newer, is_heard: false)
  tab.click("Grow it again")
  expect tab.stored(:unsent, "game") == json.encode(newer)
  expect tab.is_visible("Another tab changed the game. Look, and try again.")
}

test "growing again asks before it replaces a finished game that isn't in the box" {
  tab = open_game(tea_childhood())
  open_latest(tab)
  link = give_it(tab)
  remove_it(tab)
  tab.visit(link)
  tab.click("Grow it again")
  expect tab.is_visible("Replace your game?")
  tab.click("Keep my game")
  tab.click("Back to my game")
  expect saved_game(tab) == tea_childhood()
  expect shown(tab, "h2, .kept li, .lost li") == "All grown up TEA EAT EATS ATE EAST"

  tab.visit(link)
  tab.click("Grow it again")
  tab.click("Replace it")
  expect shown(tab, ".charm, h2, .kept li, .lost li") == "T E A Newborn" and boxed(tab).is_empty()
}

test "starting over asks first" {
  tab = open_game(game_with("stare", "star"))
  tab.click("Start over")
  tab.click("Keep this one")
  expect shown(tab, ".kept li") == "STAR"
  begin_again(tab)
  expect shown(tab, ".kept li") == "" and tab.count(css(".charm")) == 3
}

test "the clasp asks first only while words are still hiding" {
  tab = open_game(tea_at_eighteen("tea"))
  tab.click("Close the clasp and listen")
  expect tab.is_visible("You’d leave 1 word still hiding.")
  tab.click("Keep looking")
  spell(tab, "tee")
  tab.click("Close the clasp and listen")
  expect shown(tab, ".tally") == "2 words"
}
