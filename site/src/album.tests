import test_tabs { BrowserTab, css, open_blank_tab, open_tab, wait }
import ./helpers { fullest_childhood, tea_childhood }
import ./page_helpers {
  SilentSpeaker, are_all_inside, begin_again, finish_game, gift_link, last_notes, open_game,
  open_latest, screen_of, shown,
}
import ./speaker { Speaker }

with test_tabs, Speaker = SilentSpeaker {}

fn words_played() -> Text {
  last_notes()
    .filter_map(note => note.cue)
    .filter(cue => cue.index == 0)
    .map(cue => cue.word.upper_ascii())
    .join(" ")
}

test "a kept bracelet is silent until it's asked, and then has the notes that its clasp closed on" {
  tab = open_tab("/")
  finish_game(tab, tea_childhood())
  at_the_clasp = last_notes()
  tab.reload()
  other = open_tab("/")
  begin_again(tab)
  for one in [tab, other] {
    plays = Speaker.play.calls.size
    open_latest(one)
    expect Speaker.play.calls.size == plays
      and shown(one, "h2, output") == "The TEA bracelet Age 18"
    one.click("Play the medley")
    expect Speaker.play.calls.size == plays + 1 and last_notes() == at_the_clasp
  }
}

fn year_shown(tab: BrowserTab) -> Text {
  tab.click("Play the medley")
  expect shown(tab, ".medley li") == words_played()
  parts = [".charm", ".charm-newest", ".lost li", ".regained li", ".found li", ".medley li"]
  parts.map(part => shown(tab, part)).join("|")
}

test "each age shows its charms, marks the newest, lists its words, and plays its own medley" {
  tab = open_game(tea_childhood())
  open_latest(tab)
  expect tab.is_disabled("A year later")
  tab.type("Age", "1")
  tab.click("A year earlier")
  expect year_shown(tab) == "T E A||||TEA EAT ATE|TEA EAT ATE" and tab.is_disabled("A year earlier")
  tab.click("A year later")
  expect year_shown(tab) == "T E A S|S|EAT ATE||EAST|TEA EAST"
  tab.click("A year later")
  expect year_shown(tab) == "T E A T S|T|EAST|EAT|EATS|TEA EAT EATS"
  expect tab.name_of(css(".charm-newest")) == "T cloud, the newest"
}

test "a word rings on that year's charms, and turning to another year stops the music" {
  tab = open_game(tea_childhood())
  open_latest(tab)
  tab.type("Age", "0")
  tab.click(css(".found button", text: "EAT"))
  expect last_notes().map(note => note.chime.pitch) == [76, 79, 72]
  tab.click("Play the medley")
  wait(2200ms)
  expect shown(tab, ".lyric, .caption") == "TEA found in the cradle" and tab.is_visible("Stop")
  tab.click("A year later")
  wait(1s)
  expect shown(tab, ".lyric") == "" and tab.is_visible("Play the medley")
}

// Returns the index and the top edge of each word that's wholly in sight.
fn words_in_sight(tab: BrowserTab) -> List<(Int, F64)> {
  (paper, sheet) = (tab.bounding_box(css(".paper")), tab.bounding_box(css(".sheet")))
  top = max(paper.y, sheet.y)
  bottom =
    min(min(paper.y + paper.height, sheet.y + sheet.height), tab.bounding_box(css("footer")).y)
  var seen = List<(Int, F64)>()
  for i, word in tab.bounding_boxes(css(".words li")) {
    if top <= word.y <= bottom - word.height { seen.push((i, word.y)) }
  }

  seen
}

test "on a small phone on its side, every word can be scrolled to, three rows at a time" {
  set_time_limit(240s)
  (width, height) = each((667, 331), (640, 304), (740, 304))
  screen = screen_of(F64(width), F64(height))
  tab = open_blank_tab()
  tab.add_touch_screen()
  tab.set_reduced_motion(true)
  tab.resize(width, height)
  tab.visit(gift_link(fullest_childhood()))
  if each(false, true) {
    tab.click("Keep it")
    tab.click(css(".tile"))
  }

  tab.click("A year earlier")
  expect shown(tab, "output") == "Age 17" and are_all_inside(tab, ".paper, .charm", screen)
  expect tab.count(css(".lost li")) > 0 and tab.count(css(".found li")) > 10

  var seen = Set<Int>(), most_rows = 0
  for _ in 0..20 {
    in_sight = words_in_sight(tab)
    for (index, _) in in_sight { seen.add(index) }
    most_rows = max(most_rows, Set.of(in_sight.map(word => "{word.1}")).size)
    tab.scroll_by(css(".paper"), 0.0, 100.0)
  }

  expect seen.size == tab.count(css(".words li")) and most_rows >= 3
  expect are_all_inside(tab, "footer button", screen)
  expect not tab.overflows_horizontally(css("html, .paper, .sheet"))
  tab.click("A year later")
  expect shown(tab, "output") == "Age 18"
}
