import json
import test_tabs { BrowserTab, css, open_tab }
import ./game { Game }
import ./helpers { finished, game_with, tea_at_eighteen, tea_childhood }
import ./page_helpers {
  SilentSpeaker, boxed, close_the_clasp, gift_link, give_it, have_birthday, open_game, open_latest,
  remove_it, saved_game, shown, spell, store_game, take_back_birthday,
}
import ./speaker { Speaker }

with test_tabs, Speaker = SilentSpeaker {}

test "a yes to starting over doesn't erase a game that another tab has begun since the question" {
  tab = open_game(game_with("tea"))
  tab.click("Start over")
  store_game(tab, game_with("stare", "star"))
  tab.click("Begin again")
  expect shown(tab, ".kept li") == "STAR"
}

// A tab that's frozen doesn't hear of another's save.
test "a step that can't be undone is only taken on the game that it was asked about" {
  set_time_limit(240s)
  (asked_about, first_clicks, last_click) = each<(Game, List<Text>, Text)>(
    (tea_at_eighteen(), ["Close the clasp and listen"], "Close it"),
    (tea_at_eighteen("tea tee"), [], "Close the clasp and listen"),
    (game_with("tea"), ["Start over"], "Begin again"),
    (finished(tea_at_eighteen()), ["Begin a new bracelet"], "Begin again"),
    (
      game_with("tea"),
      ["Turn one", css(".offer:first-child"), css("[data-gap='0']")],
      "Add the charm",
    ),
  )
  newer = each(game_with("tea", "tee"), tea_at_eighteen("tee"), finished(tea_at_eighteen("tee")))
  tab = open_game(asked_about)
  for target in first_clicks { tab.click(target) }

  is_heard = tab.is_visible(css("dialog")) and each(false, true)
  store_game(tab, newer, is_heard: is_heard)
  played = Speaker.play.calls.size
  tab.click(last_click)
  expect tab.stored(:unsent, "game") == json.encode(newer)
  expect tab.count(css(".confetti")) == 0 and Speaker.play.calls.size == played
  expect tab.is_visible("Another tab changed the game. Look, and try again.")
}

test "growing a bracelet or a gift again asks before it replaces an unfinished game" {
  _ = open_game(tea_childhood())
  tab = open_game(game_with("teaqqqqq", "tea"))
  tab.click("Hint for a word of 3 letters")
  at_five = tab.stored(:unsent, "game")
  if each(false, true) { tab.visit(gift_link(tea_childhood(seed: 2))) } else { open_latest(tab) }

  tab.click("Grow it again")
  tab.click("Keep my game")
  expect tab.stored(:unsent, "game") == at_five
  tab.click("Grow it again")
  tab.click("Replace it")
  expect shown(tab, ".charm, h2, .sheet li") == "T E A Newborn ••• ••• ••• ••• •••"
  expect boxed(tab).size == 1
}

test "a tab drops its hints and its birthday when another grows the same start again" {
  tab = open_game(tea_childhood())
  open_latest(tab)
  tab.click("Grow it again")
  for target in [css(".hiding li:first-child button"), "Turn one"] { tab.click(target) }

  other = open_tab("/")
  open_latest(other)
  other.click("Grow it again")
  other.click("Replace it")
  expect shown(tab, "h2, .sheet li") == "Newborn ••• ••• ••• ••• •••"
}

test "growing again doesn't replace a game that this tab hasn't heard of" {
  tab = open_game(tea_childhood())
  open_latest(tab)
  newer = game_with("stare", "star")
  store_game(tab, newer, is_heard: false)
  tab.click("Grow it again")
  expect tab.stored(:unsent, "game") == json.encode(newer)
  expect tab.is_visible("Another tab changed the game. Look, and try again.")
}

// Plays a game that begins as T E A, never parting T from E, and returns each birthday's offers.
fn grow_up(tab: BrowserTab, last_word: Str) -> List<Text> {
  var offered = List<Text>()
  spell(tab, "tea")
  for age in 0..18 {
    offered.push(have_birthday(tab, age % 3, 1 + age * 7 % (age + 2)))
  }

  spell(tab, last_word)
  close_the_clasp(tab)
  offered
}

test "a bracelet that's grown again has the same offers, and is only kept too if a find differs" {
  set_time_limit(240s)
  tab = open_game(game_with("tea"))
  offered = grow_up(tab, "")
  for (last_word, bracelets) in [("", 1), ("tee", 2)] {
    open_latest(tab)
    tab.click("Grow it again")
    expect grow_up(tab, last_word) == offered and boxed(tab).size == bracelets
  }
}

// Before every third birthday, this has two or three others and takes them back, if it `wanders`.
// Then it finds some words. It returns the offers of the birthdays that stayed.
fn grow_up_finding(tab: BrowserTab, wanders: Bool) -> List<Text> {
  var offered = List<Text>()
  for age in 0..18 {
    if age % 3 == 0 {
      detour = if wanders { 2 + age % 2 } else { 0 }
      for _ in 0..detour { have_birthday(tab, 2, 0) }
      for _ in 0..detour { take_back_birthday(tab) }
      for i, word in saved_game(tab).hidden() {
        if i < 2 { spell(tab, word) }
      }
    }

    offered.push(have_birthday(tab, age % 2, 1 + age * 7 % (age + 2)))
  }

  close_the_clasp(tab)
  offered
}

test "a bracelet whose birthdays were often taken back can be grown again, and is kept once" {
  set_time_limit(240s)
  tab = open_game(game_with("lot"))
  offered = grow_up_finding(tab, true)
  open_latest(tab)
  tab.click("Grow it again")
  expect grow_up_finding(tab, false) == offered and boxed(tab).size == 1
}

test "growing again asks before it replaces a finished game that isn't in the box" {
  tab = open_game(tea_childhood())
  open_latest(tab)
  link = give_it(tab)
  remove_it(tab)
  tab.visit(link)
  tab.click("Grow it again")
  expect tab.is_visible("Replace your game?")
  tab.click("Keep my game")
  tab.click("Back to my game")
  expect saved_game(tab) == tea_childhood()
  expect shown(tab, "h2, .kept li, .lost li") == "All grown up TEA EAT EATS ATE EAST"

  tab.visit(link)
  tab.click("Grow it again")
  tab.click("Replace it")
  expect shown(tab, ".charm, h2, .kept li, .lost li") == "T E A Newborn" and boxed(tab).is_empty()
}
