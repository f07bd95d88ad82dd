import json
import test_tabs
import ./helpers { game_with }
import ./page_helpers { SilentSpeaker, open_game, shown }
import ./speaker { Speaker }

with test_tabs, Speaker = SilentSpeaker {}

test "a yes to starting over doesn't erase a game that another tab has begun since the question" {
  tab = open_game(game_with("tea"))
  tab.click("Start over")
  tab.store(:local, "game", json.encode(game_with("stare", "star")))
  tab.click("Begin again")
  expect shown(tab, ".kept li") == "STAR"
}
