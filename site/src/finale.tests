import test_tabs { BrowserTab, css, wait }
import ./geometry { Ring }
import ./helpers { game_with, tea_at_eighteen }
import ./page_helpers {
  SilentSpeaker, begin_again, close_the_clasp, have_birthday, last_pitches, open_game, shown, spell,
}
import ./speaker { Speaker }

with test_tabs, Speaker = SilentSpeaker {}

// The last birthday breaks FOX, and DOG is found after it.
fn open_medley() -> BrowserTab {
  tab = open_game(game_with("teaqfoxqdogqcatqqqqq", "tea fox cat"))
  expect not tab.is_visible("Close the clasp and listen")
  have_birthday(tab, 0, 4)
  spell(tab, "dog")
  close_the_clasp(tab)
  tab
}

test "the medley has the found words that can still be spelled, oldest first" {
  tab = open_medley()
  expect tab.is_visible("You found 4 words, and kept 3.") and shown(tab, ".tally") == "3 words"
  expect shown(tab, ".kept li") == "TEA CAT DOG" and shown(tab, ".lost li") == "FOX"
  expect last_pitches() == [72, 76, 79, 76, 79, 81, 86, 64, 88]
}

test "each word is shown as it's played, with the age that it was found at" {
  tab = open_medley()
  wait(2200ms)
  expect shown(tab, ".lyric, .caption") == "TEA found at seventeen"
  expect shown(tab, ".lyric b") == "T" and shown(tab, ".sounding") == "TEA"
  wait(2550ms)
  expect shown(tab, ".lyric, .caption") == "DOG found at eighteen"
  expect shown(tab, ".lyric b") == "DO" and shown(tab, ".charm-lit") == "O"
  expect tab.attribute(css(".lit-link"), "d") == Ring(21).link(9)
  wait(3s)
  expect tab.is_visible("Play the medley") and shown(tab, ".lyric") == ""
}

test "the medley can be joined in with, stopped, and played again after a reload" {
  tab = open_medley()
  tab.click("T sun")
  tab.click("Stop")
  wait(3s)
  expect shown(tab, ".lyric") == ""
  tab.click("CAT")
  expect not tab.is_visible("Stop")
  tab.reload()
  tab.click("Play the medley")
  wait(3s)
  expect shown(tab, ".lyric") == "TEA"
}

test "no word can be added once the clasp is closed" {
  tab = open_medley()
  spell(tab, "god")
  expect shown(tab, ".kept li") == "TEA CAT DOG"
}

test "a new bracelet starts from nothing, and stops the medley" {
  tab = open_medley()
  begin_again(tab, button: "Begin a new bracelet")
  wait(2500ms)
  expect tab.count(css(".charm")) == 3 and shown(tab, ".kept li, .lost li, .charm-lit") == ""
}

test "a childhood with no words still has an ending" {
  tab = open_game(game_with("abcdefghijklmnopqrstu"))
  close_the_clasp(tab)
  expect tab.is_visible("You found 0 words, and kept 0.") and last_pitches().is_empty()
}

test "the longest medley is remembered from one bracelet to the next" {
  tab = open_medley()
  expect tab.is_visible("That’s your longest medley yet.")
  tab.close()
  next = open_game(tea_at_eighteen("tea"))
  close_the_clasp(next)
  expect next.is_visible("Your longest medley had 3 words.")
}
