import json
import test_tabs { css, open_blank_tab, open_tab }
import ./dictionary
import ./game { Game }
import ./helpers { game_with, strung, tea_at_eighteen }
import ./page_helpers {
  SilentSpeaker, begin_again, begin_birthday, close_the_clasp, have_birthday, last_notes,
  last_pitches, open_game, shown, spell, store_game, try_charm, type_letters,
}
import ./speaker { Speaker }

with test_tabs, Speaker = SilentSpeaker {}

test "through a whole childhood, every warning comes true and the medley plays what's left" {
  set_time_limit(240s)
  tab = open_tab("/")
  for age in 0..18 {
    spellable = dictionary.words_on(strung(tab.texts(css(".charm")).join("").lower_ascii()))
    for i, word in spellable {
      if i % 6 == age % 6 { spell(tab, word) }
    }

    before = tab.texts(css(".kept li"))

    begin_birthday(tab)
    try_charm(tab, age % 3, age * 7 % (age + 3))
    warned = tab.texts(css(".lost li"))
    tab.click("Add the charm")

    after = tab.texts(css(".kept li"))
    expect warned.sorted() == before.filter(word => not after.has(word)).sorted()
  }

  left = tab.texts(css(".kept li")).reversed()
  close_the_clasp(tab)
  expect tab.count(css(".charm")) == 21 and tab.texts(css(".kept li")) == left
  expect left.size > 0 and last_pitches().size == left.join("").size

  letters = last_notes().filter_map(note => note.cue).map(cue => cue.word[cue.index])
  expect letters == left.join("").lower_ascii().bytes
}

test "two tabs that spell in turn keep each other's words, and each word once" {
  tab = open_game(game_with("stare"))
  other = open_tab("/")
  spell(tab, "star")
  spell(other, "rest")
  spell(other, "star")
  spell(tab, "see")
  expect shown(tab, ".kept li") == "SEE REST STAR" and shown(other, ".kept li") == "SEE REST STAR"
}

test "a word that's waiting to be rung isn't added once another tab has closed the clasp" {
  tab = open_game(tea_at_eighteen("tea"))
  other = open_tab("/")
  type_letters(tab, "tee")
  close_the_clasp(other)
  tab.press("enter")
  expect tab.is_visible("You found 1 word, and kept 1.") and shown(other, ".kept li") == "TEA"
}

test "closing the clasp leaves alone a bracelet that another tab has begun meanwhile" {
  tab = open_game(tea_at_eighteen("tea"))
  other = open_tab("/")
  tab.click("Close the clasp and listen")
  begin_again(other)
  tab.click("Close it")
  expect shown(tab, "h2") == "Newborn" and Speaker.play.calls.is_empty()
}

test "random clicks and reloads never break the page" {
  set_time_limit(240s)
  open_tab("/").run_random_steps(200)
}

test "a hint doesn't carry over to a game that another tab has begun" {
  tab = open_game(game_with("tea", "ate eat tat tea"))
  tab.click("Hint for a word of 3 letters")
  store_game(tab, Game.starting_with(strung("tea"), 2))
  expect shown(tab, ".hiding li") == "••• ••• ••• ••• •••"
}

test "whatever a tab was doing, it shows another tab's new game just as a fresh tab would" {
  set_time_limit(120s)
  tab = open_game(game_with("tea", "ate eat tat tea"))
  clicks = each<List<Text>>(
    ["Turn one", css(".offer:first-child"), css("[data-gap='0']")],
    ["Hint for a word of 3 letters"],
    ["T sun", "Ring it"],
    ["TEA"],
  )
  for target in clicks { tab.click(target) }

  store_game(tab, Game.starting_with(strung(each("tea", "set")), 2))
  expect tab.screen() == open_tab("/").screen()
}

test "a word that another tab finds leaves this tab's birthday and hints, and joins its warning" {
  tab = open_game(game_with("tea", "ate eat tat"))
  for target in [css(".hiding li:last-child button"), "Turn one"] { tab.click(target) }
  try_charm(tab, 0, 1)
  spell(open_tab("/"), "tea")
  expect shown(tab, ".lost li") == "EAT TEA"
  tab.click("Not yet")
  expect shown(tab, ".hiding li") == "T••"
}

test "a game and a record that an earlier release saved are carried on, and don't come back" {
  tab = open_blank_tab()
  tab.store(:local, "game", json.encode(tea_at_eighteen("tea")))
  tab.store(:local, "longest-medley", "7")
  tab.visit("/")
  spell(tab, "tee")
  tab.click("Close the clasp and listen")
  tab.reload()
  expect shown(tab, ".kept li") == "TEA TEE" and tab.is_visible("Your longest medley had 7 words.")
  begin_again(tab, button: "Begin a new bracelet")
  tab.reload()
  expect shown(tab, "h2") == "Newborn"
}

test "play goes on while storage is full, and is all saved once there's room" {
  tab = open_game(game_with("stare"))
  tab.set_storage_full(true)
  spell(tab, "star")
  have_birthday(tab, 0, 4)
  expect tab.is_visible("Your changes couldn't be saved on this device.")
  tab.set_storage_full(false)
  spell(tab, "rats")
  tab.reload()
  expect shown(tab, "h2, .kept li") == "Three RATS STAR"
}

test "any save that can't be read is reported, and is left alone until the player makes a move" {
  set_time_limit(240s)
  good = json.encode(game_with("stare", "star"))
  bad = each("nonsense", good.replace(`"star"`, `"starest"`))
  area = each<test_tabs.TabStorageArea>(:unsent, :local)
  tab = open_tab("/")
  tab.store(area, "game", bad)
  if each(false, true) { tab.reload() }
  for _ in 0..3 { tab.click(css(".charm:first-of-type")) }
  tab.click("Ring it")
  expect tab.count(css(".unreadable")) == 1 and tab.stored(area, "game") == bad

  begin_again(tab)
  expect tab.count(css(".unreadable")) == 0
}
