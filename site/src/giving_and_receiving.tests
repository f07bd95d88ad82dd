import test_tabs { css, open_tab }
import ./game { Game }
import ./heirlooms { fingerprint }
import ./helpers { finished_with, fullest_childhood, game_with, tea_childhood }
import ./page_helpers {
  SilentSpeaker, boxed, finish_game, gift_link, give_it, last_notes, open_game, open_latest,
  remove_it, rename_to, shown,
}
import ./speaker { Speaker }

with test_tabs, Speaker = SilentSpeaker {}

test "a link opens in another browser with its name, years and notes, and only Keep it keeps it" {
  set_time_limit(120s)
  giver = open_game(tea_childhood())
  open_latest(giver)
  rename_to(giver, "  Zoë & 美咲 #1?  ")
  link = give_it(giver)

  tab = open_game(game_with("stareqqq", "star"), browser: "friend")
  (screen_before, saved_before) = (tab.screen(), tab.stored(:unsent, "game"))
  tab.visit(link)
  expect shown(tab, "h2") == "Zoë & 美咲 #1?"
  for age in 0..=18 {
    giver.type("Age", "{age}")
    tab.type("Age", "{age}")
    expect shown(tab, ".charm, .sheet") == shown(giver, ".charm, .sheet")
  }

  giver.click("Play the medley")
  notes = last_notes()
  tab.click("Play the medley")
  expect Speaker.play.calls.size == 2 and last_notes() == notes
  expect boxed(open_tab("/", browser: "friend")).is_empty()

  tab.click("Keep it")
  expect shown(tab, ".tile h3, .gift") == "Zoë & 美咲 #1? A gift"
  tab.click("Back to my game")
  expect tab.screen() == screen_before and tab.stored(:unsent, "game") == saved_before
}

fn medley_of(words: Int) -> Game {
  fullest = fullest_childhood()
  finished_with(fullest.bracelet, fullest.kept()[..words])
}

test "a gift doesn't count toward the record, and is only kept once, under any name" {
  set_time_limit(120s)
  link = gift_link(medley_of(78), name: "For you")
  tab = open_tab("/")
  finish_game(tab, medley_of(40))
  tab.visit(link)
  tab.click("Keep it")
  expect tab.texts(css(".tile p")) == ["A medley of 78 words", "A medley of 40 words"]
  open_latest(tab)
  tab.click("Play the medley")
  rename_to(tab, "Gran's")
  expect tab.stored(:unsent, "longest-medley") == "40"

  tab.visit(link)
  tab.click("Keep it")
  expect tab.is_visible("You have this one already, as “Gran's”.")
  expect boxed(tab) == ["Gran's", "The TEA bracelet"]
  open_latest(tab)
  rename_to(tab, "   ")
  expect shown(tab, "h2") == "The TEA bracelet"
}

test "a player's own link doesn't make their bracelet a gift, and still opens once it's removed" {
  tab = open_game(tea_childhood())
  open_latest(tab)
  link = give_it(tab)
  tab.visit(link)
  tab.click("Keep it")
  expect boxed(tab).size == 1 and tab.count(css(".gift")) == 0
  open_latest(tab)
  remove_it(tab)
  tab.visit(link)
  expect shown(tab, "h2, .medley li") == "The TEA bracelet TEA EAT EATS" and boxed(tab).is_empty()
}

test "a bad link is refused with a message, and the game and the box stay as they were" {
  set_time_limit(120s)
  good = gift_link(tea_childhood(seed: 2), name: "For you")

  // These two have the right checksums. gift.tests shows how they're made.
  twenty_charms = "/#gift=hN8wKrXBxensQECBqTi0ArQWObUAGHEBGHECGHEDGHEEGHEFGHEGGHEHGHEIGHEJGHEKGHELGHEMGHENGHEOGHEPGHEQGHERGHESGHETGHEBccba8c0a"
  east_at_zero = "/#gift=hN8wKrXBxensQE8ADHgADIsADJ4AKJkAKJuBqTi1ArQWObUAGHQBGGUCGGEEGHQDGHMFGHEGGHEHGHEIGHEJGHEKGHELGHEMGHENGHEOGHEPGHEQGHERGHESGHETGHEUGHEB86bdc7a1"

  tab = open_game(tea_childhood())
  saved = open_game(game_with("stareqqq", "star")).stored(:unsent, "game")
  for link in [good[..good.size - 1], good[..good.size / 2], twenty_charms, east_at_zero] {
    tab.visit(link)
    expect tab.is_visible("This gift can’t be opened") and tab.count(css(".charm")) == 0
    expect boxed(tab) == ["The TEA bracelet"] and tab.stored(:unsent, "game") == saved
  }
}

test "a link brings back a damaged bracelet, and leaves the damaged copy alone" {
  tab = open_game(tea_childhood())
  open_latest(tab)
  link = give_it(tab)
  key = "box/{fingerprint(tea_childhood())}"
  tab.store_file(key, "nonsense".bytes)
  tab.visit(link)
  tab.click("Keep it")
  open_latest(tab)
  expect shown(tab, ".medley li") == "TEA EAT EATS" and tab.stored_file(key)?.text() == "nonsense"
}

test "two tabs that have one gift open keep it once between them" {
  link = gift_link(tea_childhood(), name: "For you")
  tabs = [open_tab(link), open_tab(link)]
  for tab in tabs { tab.click("Keep it") }
  expect tabs[1].is_visible("You have this one already, as “For you”.")
  for tab in tabs { expect boxed(tab) == ["For you"] }
}

test "random clicks and reloads that begin at a gift never break the page" {
  set_time_limit(240s)
  tab = open_game(tea_childhood())
  tab.visit(gift_link(tea_childhood(seed: 2), name: "For you"))
  tab.run_random_steps(100)
}
