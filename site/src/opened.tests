import test_tabs { css, open_tab }
import ./helpers { game_with, tea_childhood }
import ./page_helpers {
  SilentSpeaker, begin_again, boxed, finish_game, gift_link, open_game, open_latest, remove_it,
  rename_to, shown, spell, try_charm, type_letters,
}
import ./speaker { Speaker }

with test_tabs, Speaker = SilentSpeaker {}

test "a name is trimmed, may repeat, outlasts a reload, and leaves the order alone" {
  tab = open_game(tea_childhood())
  finish_game(tab, game_with("q".repeat(21)))
  for place in 1..=2 {
    tab.click("Open the jewelry box")
    tab.click(css("li:nth-child({place}) > .tile"))
    rename_to(tab, "  Zoë & 美咲 #1?  ")
  }

  tab.reload()
  expect boxed(tab) == ["Zoë & 美咲 #1?", "Zoë & 美咲 #1?"]
  expect tab.texts(css(".tile p")) == ["A medley of 0 words", "A medley of 3 words"]
}

test "a name that's too long is refused, and a blank one brings back the default" {
  tab = open_game(tea_childhood())
  open_latest(tab)
  rename_to(tab, "美".repeat(24))
  rename_to(tab, "美".repeat(25))
  expect tab.is_visible("That’s too long. A name has up to 24 characters.")
  tab.click("Cancel")
  expect shown(tab, "h2") == "美".repeat(24)
  rename_to(tab, "   ")
  expect shown(tab, "h2") == "The TEA bracelet"
}

test "a bracelet is only removed after a yes, stays gone, and leaves the record alone" {
  tab = open_tab("/")
  finish_game(tab, tea_childhood())
  open_latest(tab)
  tab.click("Remove")
  tab.click("Leave it in")
  expect boxed(tab).size == 1

  open_latest(tab)
  remove_it(tab)
  expect tab.has_text(css(".box"), "It’s empty.")
  tab.reload()
  expect boxed(tab).is_empty()
  tab.click("Back to my game")
  begin_again(tab)
  expect boxed(tab).is_empty() and tab.stored(:unsent, "longest-medley") == "3"
}

test "a removed bracelet goes back in if its game is played again" {
  tab = open_game(tea_childhood())
  open_latest(tab)
  remove_it(tab)
  finish_game(tab, tea_childhood())
  expect boxed(tab) == ["The TEA bracelet"]
}

test "a bracelet that another tab removes is closed here, so renaming can't bring it back" {
  tab = open_game(tea_childhood())
  other = open_tab("/")
  for one in [tab, other] { open_latest(one) }
  tab.click("Rename")
  remove_it(other)
  expect tab.has_text(css(".box"), "It’s empty.") and tab.count(css("dialog")) == 0
}

test "nothing that's done in the box changes the game, its hints, its letters or its birthday" {
  set_time_limit(120s)
  open_tab(gift_link(tea_childhood())).click("Keep it")
  tab = open_game(game_with("stare", "star"))
  tab.click(css(".hiding li:first-child button"))
  type_letters(tab, "res")
  if each(false, true) {
    tab.click("Turn three")
    try_charm(tab, 0, 0)
  }

  (screen_before, saved_before) = (tab.screen(), tab.stored(:unsent, "game"))
  open_latest(tab)
  spell(tab, "t")
  tab.press("escape")
  for target in [
    "Play the medley", "T sun", "TEA", "A year earlier", "Give this bracelet", "Done",
  ] {
    tab.click(target)
  }

  rename_to(tab, "t")
  remove_it(tab)
  tab.click("Back to my game")
  expect tab.screen() == screen_before and tab.stored(:unsent, "game") == saved_before
}
