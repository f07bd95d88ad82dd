// Taking back a birthday, on the page. game.tests has the rule itself.
import test_tabs { BrowserTab, css, open_tab }
import ./game { Game }
import ./helpers { game_with, offering, strung, tea_at_eighteen }
import ./page_helpers {
  SilentSpeaker, are_all_inside, begin_birthday, close_the_clasp, give_it, have_birthday, open_game,
  open_latest, saved_game, screen_of, shown, spell, store_game, take_back_birthday,
  take_back_button, try_charm, type_letters,
}
import ./speaker { Speaker }

with test_tabs, Speaker = SilentSpeaker {}

// This seed's first birthday offers S, L and M.
fn open_tea() -> BrowserTab {
  tab = open_game(Game.starting_with(strung("tea"), 3))
  for word in ["tea", "eat", "ate"] { spell(tab, word) }
  tab
}

test "taking back the first birthday brings back its lost words, and names the charm" {
  tab = open_tea()
  diary = shown(tab, ".paper")
  have_birthday(tab, 0, 2)
  expect shown(tab, ".charm") == "T E A S" and shown(tab, ".lost li") == "EAT ATE"
  expect tab.count(css(".burning")) == 1 and tab.count(css(".confetti")) == 1

  take_back_birthday(tab)
  expect shown(tab, ".charm") == "T E A" and tab.count(css(".burning, .confetti")) == 0
  expect shown(tab, ".kept li") == "ATE EAT TEA" and shown(tab, ".lost li") == ""
  expect shown(tab, ".notice") == "The letter S came off."
  expect shown(tab, ".paper") == diary and not tab.is_visible(take_back_button)
}

test "a birthday that's had again has the same offers, and only it is kept or given" {
  set_time_limit(240s)
  tab = open_tea()
  expect have_birthday(tab, 0, 2) == "S L M"
  take_back_birthday(tab)
  tab.click("Turn one")
  try_charm(tab, 0, 0)
  expect shown(tab, ".offer text") == "S L M" and shown(tab, ".lost li") == "TEA ATE"
  tab.click("Add the charm")
  expect shown(tab, ".charm") == "T S E A"

  for _ in 1..18 { have_birthday(tab, 0, 0) }
  close_the_clasp(tab)
  expect not tab.is_visible(take_back_button)
  open_latest(tab)
  for one in [tab, open_tab(give_it(tab), browser: "friend")] {
    one.type("Age", "1")
    expect shown(one, ".charm") == "T S E A" and shown(one, ".charm-newest") == "S"
    expect shown(one, ".lost li") == "TEA ATE"
  }
}

test "taking back clears the letters, and loses again what the birthday brought back" {
  tab = open_tea()
  have_birthday(tab, 0, 2)
  spell(tab, "east")
  store_game(tab, offering("tlr", saved_game(tab)))
  have_birthday(tab, 0, 2)
  expect shown(tab, ".charm") == "T E A T S" and shown(tab, ".lost li") == "ATE EAST"
  for charm in ["E heart", "A star"] { tab.click(charm) }
  expect shown(tab, ".letters") == "EA"

  take_back_birthday(tab)
  expect shown(tab, ".letters") == "" and shown(tab, ".charm") == "T E A S"
  expect shown(tab, ".kept li") == "EAST TEA" and shown(tab, ".lost li") == "EAT ATE"
  expect shown(tab, ".notice") == "The letter T came off."
}

test "three birthdays can be taken back in turn, and had again" {
  set_time_limit(120s)
  tab = open_tab("/")
  first_charms = shown(tab, ".charm")
  offered = List.filled_by(3, age => have_birthday(tab, age, 2 - age))
  for _ in 0..3 { take_back_birthday(tab) }
  expect shown(tab, ".charm") == first_charms
  expect List.filled_by(3, age => have_birthday(tab, age, 2 - age)) == offered
}

test "taking back the last birthday is saved, and shows in another tab" {
  set_time_limit(120s)
  tab = open_game(game_with("starestqqqqqqqqqqere", "star"))
  charms = shown(tab, ".charm")
  offered = have_birthday(tab, 1, 4)
  other = open_tab("/")
  tab.reload()
  take_back_birthday(tab)
  expect shown(tab, ".charm") == charms and shown(other, ".charm") == charms
  tab.reload()
  expect shown(tab, ".charm") == charms and tab.count(css(".charm")) == 20
  expect begin_birthday(tab) == offered
}

test "taking back stops the birthday song" {
  tab = open_tea()
  have_birthday(tab, 0, 2)
  (plays, hushes) = (Speaker.play.calls.size, Speaker.hush.calls.size)
  take_back_birthday(tab)
  expect Speaker.play.calls.size == plays and Speaker.hush.calls.size == hushes + 1
}

test "a birthday stays once a word has been found since, and the page says why" {
  tab = open_game(game_with("teas", each("east", "tea")))
  saved = tab.stored(:unsent, "game")
  type_letters(tab, "se")
  take_back_birthday(tab)
  expect shown(tab, ".notice") == "You’ve found a word since this birthday, so it has to stay."
  expect shown(tab, ".charm") == "T E A S" and tab.stored(:unsent, "game") == saved
}

test "a choice that another tab overtook doesn't come back when its birthday is taken back" {
  tab = open_tea()
  tab.click("Turn one")
  try_charm(tab, 1, 0)
  other = open_tab("/")
  have_birthday(other, 0, 2)
  take_back_birthday([tab, other][each(0, 1)])
  expect shown(tab, "h2") == "Newborn" and shown(tab, ".charm") == "T E A"
}

test "the clasp isn't closed once another tab has taken the last birthday back" {
  set_time_limit(120s)
  tab = open_game(tea_at_eighteen())
  tab.click("Close the clasp and listen")
  take_back_birthday(open_tab("/"))
  tab.click("Close it")
  expect shown(tab, "h2") == "Seventeen"
  expect shown(tab, ".notice") == "Another tab changed the game. Look, and try again."
}

test "on a phone, both of the diary's buttons are in sight and apart" {
  set_time_limit(120s)
  (width, height) = each((390, 760), (844, 390))
  tab = open_game(game_with("starestqqqqqqqqqqer"))
  tab.set_reduced_motion(true)
  tab.resize(width, height)
  have_birthday(tab, 0, 1)
  expect are_all_inside(tab, ".year button, footer button", screen_of(F64(width), F64(height)))
  expect not tab.bounding_box(take_back_button).overlaps(tab.bounding_box(css("footer")))
  expect tab.is_visible("Turn eighteen") and not tab.overflows_horizontally(css("html"))
  take_back_birthday(tab)
  expect shown(tab, "h2") == "Sixteen"
}
