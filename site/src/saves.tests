// Saves that an earlier release wrote, that are damaged, or that there's no room for.
import json
import test_tabs { css, open_blank_tab, open_tab }
import ./helpers { game_with, tea_at_eighteen }
import ./page_helpers {
  SilentSpeaker, begin_again, close_the_clasp, give_it, have_birthday, open_game, open_latest,
  peek_at_offers, shown, spell,
}
import ./speaker { Speaker }

with test_tabs, Speaker = SilentSpeaker {}

test "a game and a record that an earlier release saved are carried on, and don't come back" {
  tab = open_blank_tab()
  tab.store(:local, "game", json.encode(tea_at_eighteen("tea")))
  tab.store(:local, "longest-medley", "7")
  tab.visit("/")
  spell(tab, "tee")
  tab.click("Close the clasp and listen")
  tab.reload()
  expect shown(tab, ".kept li") == "TEA TEE" and tab.is_visible("Your longest medley had 7 words.")
  begin_again(tab, button: "Begin a new bracelet")
  tab.reload()
  expect shown(tab, "h2") == "Newborn"
}

// An earlier release wrote these. It had offered this game an R that its path doesn't deal.
const strayed_save: Str = embed "strayed_save.json"
const strayed_heirloom: Str = embed "strayed_heirloom.json"
const strayed_link = "/#gift=hN8wKrXBxensR1N0cmF5ZWRPAAx4ACEJABGdAByxACBZgak4tQK0Fjm1ABhsBBhyAxhzBRhoBhh3BxhsCBhwCRhvChhsCxhzDBhlDRhlDhhyDxh0EBhvERhlEhhwExhyFBhkARhvAhh0Aw7ebbe089"

test "a game that had strayed opens as it was, and can be played to the end" {
  set_time_limit(240s)
  tab = open_tab("/")
  tab.store(:unsent, "game", strayed_save)
  tab.reload()
  expect shown(tab, ".charm") == "L R S O T" and shown(tab, ".kept li, .lost li") == "TOSS LOT"
  expect peek_at_offers(tab) == "H A E"
  for age in 2..18 { have_birthday(tab, 0, age) }
  close_the_clasp(tab)
  expect tab.is_visible("You found 2 words, and kept 0.")
}

test "a finished bracelet that had strayed has its years, in the box and by its link" {
  tab = open_tab("/")
  tab.store_file("box/26e633713393824d4396bb989dee32da", strayed_heirloom.bytes)
  tab.reload()
  open_latest(tab)
  expect give_it(tab) == strayed_link
  for one in [tab, open_tab(strayed_link, browser: "friend")] {
    expect shown(one, ".charm") == "L R S H W L P O L S E E R T O E P R D O T"
    one.type("Age", "1")
    expect shown(one, ".charm") == "L S O T" and shown(one, ".lost li") == "LOT"
    one.type("Age", "2")
    expect shown(one, ".charm") == "L R S O T" and shown(one, ".found li") == "TOSS"
  }
}

test "a damaged save gives way to a new bracelet" {
  tab = open_game(game_with("stare"))
  tab.store(:unsent, "game", "nonsense")
  tab.reload()
  expect tab.count(css(".charm")) == 3
  expect tab.has_text(css("body"), "Your saved game couldn’t be read")
}

test "a save with an impossible find gives way to a new bracelet, and is set aside" {
  (good, bad) = each((`"star"`, `"ZZZZ"`), (`"age":2`, `"age":9`))
  played = game_with("stare", "star")
  tab = open_game(played)
  expect shown(tab, ".kept li, .lost li") == "STAR"

  damaged = json.encode(played).replace(good, bad)
  tab.store(:unsent, "game", damaged)
  tab.reload()
  expect tab.count(css(".charm")) == 3 and shown(tab, ".kept li, .lost li") == ""
  expect tab.stored(:unsent, "game") == damaged

  // It stays where it is until the player saves something over it.
  begin_again(tab)
  expect tab.stored(:unsent, "game.unread") == damaged
}

test "any save that can't be read is reported, and is left alone until the player makes a move" {
  set_time_limit(240s)
  good = json.encode(game_with("stare", "star"))
  bad = each("nonsense", good.replace(`"star"`, `"starest"`))
  area = each<test_tabs.TabStorageArea>(:unsent, :local)
  tab = open_tab("/")
  tab.store(area, "game", bad)
  if each(false, true) { tab.reload() }
  for _ in 0..3 { tab.click(css(".charm:first-of-type")) }
  tab.click("Ring it")
  expect tab.count(css(".unreadable")) == 1 and tab.stored(area, "game") == bad

  begin_again(tab)
  expect tab.count(css(".unreadable")) == 0
}

test "play goes on while storage is full, and is all saved once there's room" {
  tab = open_game(game_with("stare"))
  tab.set_storage_full(true)
  spell(tab, "star")
  have_birthday(tab, 0, 4)
  expect tab.is_visible("Your changes couldn't be saved on this device.")
  tab.set_storage_full(false)
  spell(tab, "rats")
  tab.reload()
  expect shown(tab, "h2, .kept li") == "Three RATS STAR"
}
