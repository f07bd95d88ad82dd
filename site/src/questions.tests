import json
import test_tabs { css }
import ./game { Game }
import ./helpers { finished, game_with }
import ./page_helpers { SilentSpeaker, open_game, shown }
import ./speaker { Speaker }

with test_tabs, Speaker = SilentSpeaker {}

test "a yes to starting over doesn't erase a game that another tab has begun since the question" {
  tab = open_game(game_with("tea"))
  tab.click("Start over")
  tab.store(:unsent, "game", json.encode(game_with("stare", "star")))
  tab.click("Begin again")
  expect shown(tab, ".kept li") == "STAR"
}

// A tab that's frozen doesn't hear of another's save.
test "a step that can't be undone is only taken on the game that it was asked about" {
  set_time_limit(240s)
  grown = "teaqqqqqqqqqqqqqqqqqq"
  (asked_about, first_clicks, last_click) = each<(Game, List<Text>, Text)>(
    (game_with(grown), ["Close the clasp and listen"], "Close it"),
    (game_with(grown, "tea tee"), [], "Close the clasp and listen"),
    (game_with("tea"), ["Start over"], "Begin again"),
    (finished(game_with(grown)), ["Begin a new bracelet"], "Begin again"),
    (
      game_with("tea"),
      ["Turn one", css(".offer:first-child"), css("[data-gap='0']")],
      "Add the charm",
    ),
  )
  newer = each(game_with("tea", "tee"), game_with(grown, "tee"), finished(game_with(grown, "tee")))
  tab = open_game(asked_about)
  for target in first_clicks { tab.click(target) }

  is_heard = tab.is_visible(css("dialog")) and each(false, true)
  tab.store(:unsent, "game", json.encode(newer), is_heard: is_heard)
  played = Speaker.play.calls.size
  tab.click(last_click)
  expect tab.stored(:unsent, "game") == json.encode(newer)
  expect tab.count(css(".confetti")) == 0 and Speaker.play.calls.size == played
  expect tab.is_visible("Another tab changed the game. Look, and try again.")
}
