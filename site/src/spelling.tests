import test_tabs { css, wait }
import ./helpers { game_with, tea_at_eighteen }
import ./page_helpers { SilentSpeaker, open_game, shown, spell, type_letters }
import ./speaker { Speaker }

with test_tabs, Speaker = SilentSpeaker {}

test "tapping neighbors spells a word, which is only new once" {
  tab = open_game(game_with("stare"))
  expect tab.is_disabled("Ring it")
  for charm in ["S sun", "E cloud", "E cloud"] { tab.click(charm) }
  expect shown(tab, ".letters") == "SEE"
  tab.click("Ring it")
  expect shown(tab, ".notice") == "SEE is a new word!"
  spell(tab, "see")
  expect shown(tab, ".notice") == "You’ve already found SEE."
}

test "charms that are out of reach are dimmed, and refused" {
  tab = open_game(game_with("stare"))
  tab.click("S sun")
  expect shown(tab, ".charm-lit") == "S" and shown(tab, ".charm-dim") == "A R"
  tab.click("A star")
  expect shown(tab, ".notice") == "That A is too far. Step to a neighbor."
  tab.press("z")
  expect shown(tab, ".notice") == "There’s no Z on your bracelet."
  expect shown(tab, ".letters") == "S"
}

test "the chain lights up where the word has been" {
  tab = open_game(game_with("stare"))
  type_letters(tab, "sees")
  expect tab.attribute(css(".lit-link"), "d") == Ring(5).link(4)
}

test "a short word can be finished, and one that isn't listed is cleared" {
  tab = open_game(game_with("stare"))
  spell(tab, "st")
  expect shown(tab, ".notice") == "A word needs at least three letters."
  spell(tab, "a")
  expect shown(tab, ".notice") == "STA isn’t in the word list."
  expect shown(tab, ".letters") == ""
}

test "letters can be taken back or cleared, by button or by key" {
  tab = open_game(game_with("stare"))
  type_letters(tab, "star")
  tab.press("backspace")
  tab.click("Take back a letter")
  expect shown(tab, ".letters") == "ST"
  tab.click("Clear the letters")
  type_letters(tab, "ra")
  tab.press("ctrl+r")
  expect shown(tab, ".letters") == "RA"
  tab.press("escape")
  expect shown(tab, ".letters") == ""
}

test "the middle of the bracelet counts down the words that are left" {
  tab = open_game(game_with("tea", "ate eat tat tea"))
  expect shown(tab, ".prompt") == "1 word is hiding."
  spell(tab, "tee")
  wait(2s)
  expect shown(tab, ".prompt") == "No words are hiding. Time for cake!"
}

test "a typed letter carries on from the charm that was tapped" {
  tab = open_game(game_with("teaxteny"))
  tab.click("T cloud")
  tab.press("e")
  tab.click("N fish")
  expect shown(tab, ".letters") == "TEN"
}

test "capitals can be typed, and a tenth letter is refused, whether it's typed or tapped" {
  tab = open_game(game_with("tea"))
  type_letters(tab, "TEAAAAAAA")
  expect shown(tab, ".letters") == "TEAAAAAAA" and shown(tab, ".notice") == ""
  if each(false, true) { tab.click("T sun") } else { tab.press("T") }
  expect shown(tab, ".letters") == "TEAAAAAAA"
  expect shown(tab, ".notice") == "No word in the list is longer than this."
  tab.press("backspace")
  expect shown(tab, ".letters") == "TEAAAAAA" and shown(tab, ".notice") == ""
}

test "at eighteen, the middle of the bracelet counts down to the medley" {
  tab = open_game(tea_at_eighteen("tea"))
  expect shown(tab, ".prompt") == "1 word is hiding."
  spell(tab, "tee")
  wait(2s)
  expect shown(tab, ".prompt") == "No words are hiding. Time for your medley!"
}
