import test_tabs { css }
import ./helpers { game_with }
import ./page_helpers { SilentSpeaker, last_pitches, open_game, shown, spell }
import ./speaker { Speaker }

with test_tabs, Speaker = SilentSpeaker {}

test "a word moves from hiding to the bracelet, where the newest comes first" {
  tab = open_game(game_with("ban"))
  expect shown(tab, "h2") == "Newborn"
  expect shown(tab, "h3") == "Still hiding 6 On the bracelet 0"
  expect shown(tab, ".hiding li") == "••• ••• ••• •••• •••• ••••••"
  for word in ["banana", "nab", "bab", "nab"] { spell(tab, word) }
  expect shown(tab, "h3") == "Still hiding 4 On the bracelet 2"
  expect shown(tab, ".hiding li") == "••• ••• •••• ••••"
  expect shown(tab, ".kept li") == "NAB BANANA"
}

test "hints uncover every letter but the last, which has to be heard" {
  tab = open_game(game_with("ban", "baa ban nab naan banana"))
  tab.click("Hint for a word of 4 letters")
  expect shown(tab, ".hiding li") == "N•••" and last_pitches() == [79, 76, 79, 76]
  for _ in 0..4 { tab.click(css(".hiding button")) }
  expect shown(tab, ".hiding li") == "NAN•" and shown(tab, ".rung") == ""

  // The hint still has the focus, and mustn't take the Enter.
  spell(tab, "nana")
  expect tab.is_visible("You’ve found every word that these charms can spell.")
}

test "a found word can be played again" {
  tab = open_game(game_with("tea", "tee"))
  tab.click("TEE")
  expect last_pitches() == [72, 76, 76] and shown(tab, ".rung") == "TEE"
}

test "a candle is lit for each year" {
  tab = open_game(game_with("stare"))
  expect shown(tab, "h2") == "Two" and tab.is_visible("The year you stood in every puddle.")
  expect tab.count(css(".candle")) == 18 and tab.count(css(".candle.burning")) == 2
}

test "a hint doesn't outlast a reload" {
  tab = open_game(game_with("tea", "ate eat tat tea"))
  tab.click("Hint for a word of 3 letters")
  expect shown(tab, ".hiding li") == "T••"
  tab.reload()
  expect shown(tab, ".hiding li") == "•••"
}
