import test_tabs
import ./helpers { game_with }
import ./page_helpers { SilentSpeaker, begin_again, open_game, shown, type_letters }
import ./speaker { Speaker }

with test_tabs, Speaker = SilentSpeaker {}

test "reading the help leaves a half-spelled word alone" {
  tab = open_game(game_with("tea"))
  type_letters(tab, "te")
  tab.click("Help")
  expect tab.is_visible("Back to the bracelet")
  tab.press("a")
  tab.press("escape")
  expect not tab.is_visible("Back to the bracelet") and shown(tab, ".letters") == "TE"
}

test "starting over ends a birthday, even if the same three letters come up again" {
  set_time_limit(120s)
  tab = open_game(game_with("tea"))
  loop {
    letters = shown(tab, ".charm")
    tab.click("Turn one")
    begin_again(tab)
    expect shown(tab, "h2") == "Newborn"
    if shown(tab, ".charm") == letters { break }
  }
}
