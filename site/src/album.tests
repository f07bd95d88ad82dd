import test_tabs { BrowserTab, css, open_tab, wait }
import ./helpers { tea_childhood }
import ./page_helpers {
  SilentSpeaker, begin_again, close_the_clasp, last_notes, open_game, open_latest, shown,
}
import ./speaker { Speaker }

with test_tabs, Speaker = SilentSpeaker {}

fn words_played() -> Text {
  last_notes()
    .filter_map(note => note.cue)
    .filter(cue => cue.index == 0)
    .map(cue => cue.word.upper_ascii())
    .join(" ")
}

test "a kept bracelet is silent until it's asked, and then has the notes that its clasp closed on" {
  tab = open_tab("/")
  close_the_clasp(tab, tea_childhood())
  at_the_clasp = last_notes()
  tab.reload()
  other = open_tab("/")
  begin_again(tab)
  for one in [tab, other] {
    plays = Speaker.play.calls.size
    open_latest(one)
    expect Speaker.play.calls.size == plays
      and shown(one, "h2, output") == "The TEA bracelet Age 18"
    one.click("Play the medley")
    expect Speaker.play.calls.size == plays + 1 and last_notes() == at_the_clasp
  }
}

fn year_shown(tab: BrowserTab) -> Text {
  tab.click("Play the medley")
  expect shown(tab, ".medley li") == words_played()
  parts = [".charm", ".charm-newest", ".lost li", ".regained li", ".found li", ".medley li"]
  parts.map(part => shown(tab, part)).join("|")
}

test "each age shows its charms, marks the newest, lists its words, and plays its own medley" {
  tab = open_game(tea_childhood())
  open_latest(tab)
  expect tab.is_disabled("A year later")
  tab.type("Age", "1")
  tab.click("A year earlier")
  expect year_shown(tab) == "T E A||||TEA EAT ATE|TEA EAT ATE" and tab.is_disabled("A year earlier")
  tab.click("A year later")
  expect year_shown(tab) == "T E A S|S|EAT ATE||EAST|TEA EAST"
  tab.click("A year later")
  expect year_shown(tab) == "T E A T S|T|EAST|EAT|EATS|TEA EAT EATS"
  expect tab.name_of(css(".charm-newest")) == "T cloud, the newest"
}

test "a word rings on that year's charms, and turning to another year stops the music" {
  tab = open_game(tea_childhood())
  open_latest(tab)
  tab.type("Age", "0")
  tab.click(css(".found button", text: "EAT"))
  expect last_notes().map(note => note.chime.pitch) == [76, 79, 72]
  tab.click("Play the medley")
  wait(2200ms)
  expect shown(tab, ".lyric, .caption") == "TEA found in the cradle" and tab.is_visible("Stop")
  tab.click("A year later")
  wait(1s)
  expect shown(tab, ".lyric") == "" and tab.is_visible("Play the medley")
}
