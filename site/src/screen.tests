import test_tabs { css }
import ./helpers { tea_childhood }
import ./page_helpers { SilentSpeaker, open_game, shown }
import ./speaker { Speaker }

with test_tabs, Speaker = SilentSpeaker {}

test "an address that names no kept bracelet shows the box, and any other nonsense shows the game" {
  tab = open_game(tea_childhood())
  tab.visit("/#box=0123")
  expect shown(tab, "h2, .tile h3") == "Your jewelry box The TEA bracelet"
  expect tab.count(css(".trouble")) == 0
  tab.visit("/#nonsense")
  expect shown(tab, "h2") == "All grown up"
}
