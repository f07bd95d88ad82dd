import json
import test_tabs { BrowserTab, css, open_tab, wait }
import ./heirlooms { fingerprint }
import ./helpers { game_with, tea_childhood }
import ./page_helpers {
  SilentSpeaker, begin_again, boxed, finish_game, open_game, shown, store_game,
}
import ./speaker { Speaker }

with test_tabs, Speaker = SilentSpeaker {}

test "closing the clasp keeps the bracelet once, through a reload, a second tab and a new game" {
  tab = open_tab("/")
  watching = open_tab("/#box")
  finish_game(tab, tea_childhood())
  tab.reload()
  other = open_tab("/")
  tab.click("Begin a new bracelet")
  expect tab.is_visible("This one stays in your jewelry box.")
  tab.click("Begin again")
  for one in [tab, other, watching] { expect boxed(one) == ["The TEA bracelet"] }
  expect shown(tab, ".tile p") == "A medley of 3 words" and tab.count(css(".gift")) == 0
  expect shown(tab, ".picture text") == "T E A T S" + " Q".repeat(16)
}

test "a game that was finished before there was a box goes in once" {
  tab = open_tab("/")
  area = each<test_tabs.TabStorageArea>(:unsent, :local)
  tab.store(area, "game", json.encode(tea_childhood()), is_heard: false)
  other = open_tab("/")
  tab.reload()
  begin_again(tab)
  expect boxed(tab) == ["The TEA bracelet"] and boxed(other) == ["The TEA bracelet"]
}

test "a game that's abandoned adds nothing, even at eighteen" {
  tab = open_game(game_with("tea" + "q".repeat(each(7, 18)), "tea"))
  begin_again(tab)
  expect boxed(tab).is_empty() and tab.has_text(css(".box"), "It’s empty.")
}

test "the latest arrival is listed first, whichever tab kept it" {
  tabs = [open_tab("/"), open_tab("/")]
  for i, start in ["top", "ban", "set"] {
    finish_game(tabs[i % 2], game_with(start + "q".repeat(18)))
  }

  tabs[0].reload()
  for tab in tabs {
    expect boxed(tab) == ["The SET bracelet", "The BAN bracelet", "The TOP bracelet"]
  }
}

fn saved_entry(tab: BrowserTab, seed: u32) -> Text {
  (tab.stored_file("box/{fingerprint(tea_childhood(seed: seed))}") else panic("It's gone.")).text()
}

test "a damaged bracelet is reported, and a fourth is kept without erasing any of the three" {
  set_time_limit(120s)
  tab = open_tab("/")
  seeds: List<u32> = [1, 2, 3]
  for seed in seeds { finish_game(tab, tea_childhood(seed: seed)) }
  good = saved_entry(tab, 3)
  damaged =
    each(good.first_bytes(99), "\{}", good.replace("east", "eest"), good.replace("finds", "fonds"))
  tab.store_file("box/{fingerprint(tea_childhood(seed: 3))}", damaged.bytes)
  before = seeds.map(seed => saved_entry(tab, seed))
  tab.reload()
  expect boxed(tab).size == 2 and tab.has_text(css(".trouble"), "1 bracelet can’t be read.")
  for place in 1..=2 {
    tab.click(css("li:nth-child({place}) > .tile"))
    tab.click("Play the medley")
    wait(2200ms)
    expect shown(tab, ".lyric") == "TEA"
    tab.back()
  }

  finish_game(tab, tea_childhood(seed: 4))
  tab.reload()
  expect boxed(tab).size == 3 and seeds.map(seed => saved_entry(tab, seed)) == before
}

test "a bracelet that can't be saved is reported, and is saved once there's room" {
  tab = open_game(tea_childhood())
  store_game(tab, game_with("q".repeat(21)))
  tab.set_storage_full(true)
  tab.click("Close the clasp and listen")
  expect tab.has_text(css(".trouble"), "jewelry box couldn’t be saved")
  expect tab.count(css(".paper a")) == 0
  tab.click("Begin a new bracelet")
  expect tab.is_visible("This one and its words will be gone.")
  tab.click("Keep this one")
  expect boxed(open_tab("/")) == ["The TEA bracelet"]

  tab.set_storage_full(false)
  tab.click("Try again")
  expect tab.count(css(".trouble")) == 0 and shown(tab, ".paper a") == "your jewelry box"
  expect boxed(open_tab("/")) == ["The QQQ bracelet", "The TEA bracelet"]
}

test "opening the box stops a tune, and Back returns to the game" {
  tab = open_tab("/")
  finish_game(tab, tea_childhood())
  tab.click("Open the jewelry box")
  tab.back()
  wait(2500ms)
  expect tab.is_visible("Play the medley") and shown(tab, ".lyric") == ""
}
