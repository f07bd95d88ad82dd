import test_tabs { BrowserTab, css, open_tab }
import ./helpers { game_with, offering }
import ./page_helpers {
  SilentSpeaker, are_all_inside, begin_birthday, have_birthday, open_game, screen_of, shown, spell,
  try_charm, type_letters,
}
import ./speaker { Speaker }

with test_tabs, Speaker = SilentSpeaker {}

fn open_birthday() -> BrowserTab {
  tab = open_game(offering("rqz", game_with("tea", "tea tee tat ate")))
  tab.click("Turn one")
  tab
}

test "each gap shows what the chosen charm would open and lose there" {
  tab = open_birthday()
  expect shown(tab, ".offer text") == "R Q Z" and tab.count(css(".gap")) == 0
  expect shown(tab, ".offer b") == "+14 +0 +0"
  tab.click("Choose R, which opens up to 14 words")
  expect tab.is_disabled("Add the charm")

  // T R E A opens ere, err, treat and tree. T E A R opens art, ear and tear.
  expect shown(tab, ".gain") == "+4 +14 +3"
  expect shown(tab, ".loss") == "−3 −1 −2"
}

test "the words that are listed as lost are the ones that then go" {
  (gap, between, lost, kept, charms) = each(
    (0, "T and E", "TEA TEE ATE", "TAT", "T R E A"),
    (1, "E and A", "TEA", "ATE TAT TEE", "T E R A"),
    (2, "A and T", "TAT ATE", "TEE TEA", "T E A R"),
  )
  tab = open_birthday()
  try_charm(tab, 1, 0)
  try_charm(tab, 0, gap)
  expect tab.is_visible("The letter R would come between {between}.")
  expect shown(tab, ".lost li") == lost and shown(tab, ".charm") == charms
  tab.click("Add the charm")
  expect shown(tab, "h2") == "One" and shown(tab, ".charm") == charms
  expect shown(tab, ".lost li") == lost and shown(tab, ".kept li") == kept
}

test "changing the charm keeps the gap, and updates the forecast" {
  tab = open_birthday()
  try_charm(tab, 1, 1)
  expect shown(tab, "h3") == "You would lose 1 New words to find 0"
  tab.click(css(".offer:first-child"))
  expect shown(tab, "h3") == "You would lose 1 New words to find 14"
}

test "a word that would come back is listed, and isn't listed as lost again" {
  var parted = offering("xyz", game_with("tea", "tea tat"))
  expect parted.celebrate('x', 0)
  tab = open_game(offering("tyz", parted))
  tab.click("Turn two")
  try_charm(tab, 0, 1)
  expect shown(tab, ".kept li") == "TEA" and shown(tab, ".lost li") == ""
}

test "a birthday that's put off changes nothing, and brings the same offers" {
  tab = open_birthday()
  try_charm(tab, 0, 0)
  match each(0..3) {
    0 => tab.click("Not yet")
    1 => tab.press("escape")
    else => tab.reload()
  }

  spell(tab, "eat")
  expect shown(tab, ".charm") == "T E A" and tab.count(css(".kept li")) == 5
  tab.click("Turn one")
  expect shown(tab, ".offer text") == "R Q Z" and tab.is_disabled("Add the charm")
}

test "no letters carry over a birthday" {
  tab = open_game(game_with("tea"))
  type_letters(tab, "te")
  tab.click("Turn one")
  spell(tab, "tea")
  try_charm(tab, 0, 0)
  tab.click("Add the charm")
  expect shown(tab, ".letters") == "" and shown(tab, ".kept li, .lost li") == ""
}

test "a birthday that's finished in another tab ends here too" {
  tab = open_birthday()
  try_charm(tab, 0, 2)
  other = open_tab("/")
  have_birthday(other, 1, 0)
  expect shown(tab, "h2") == "One" and shown(tab, ".charm") == "T Q E A"
}

test "a double click adds one charm, and doesn't begin the next birthday" {
  set_time_limit(120s)
  tab = open_birthday()
  try_charm(tab, 0, 1)
  tab.double_click("Add the charm")
  expect shown(tab, "h2") == "One"
}

test "while a charm is being tried, each marker stays between its own two neighbors" {
  set_time_limit(120s)
  tab = open_birthday()
  tab.set_reduced_motion(true)
  try_charm(tab, 0, 0)

  // T R E A puts E at the bottom of the loop, and A on its left.
  marker = tab.bounding_box("Between E and A: opens 14, loses 1")
  (bottom, left) = (tab.bounding_box("E heart"), tab.bounding_box("A star"))
  expect left.x < marker.x < bottom.x and left.y < marker.y < bottom.y
}

test "the card speaks of a later charm exactly when another birthday follows" {
  set_time_limit(120s)
  tab = open_game(offering("qxz", game_with("q".repeat(each(3..=20)))))
  begin_birthday(tab)
  try_charm(tab, 0, 0)
  advice = shown(tab, ".hiding p")
  tab.click("Add the charm")
  if tab.is_visible("Close the clasp and listen") {
    expect advice == "None, and this is your last charm."
  } else {
    expect advice == "None yet, though a later charm might use it."
  }
}

test "on a phone, the bracelet, a long warning and the button that adds the charm are all in sight" {
  set_time_limit(120s)
  var played = game_with(each("stare", "starestqqqqqqqqqqere"))
  for word in played.hidden() { expect played.ring(word) == :fresh }
  tab = open_game(offering("zxj", played))
  tab.resize(390, 760)
  begin_birthday(tab)
  try_charm(tab, 0, 1)
  expect tab.count(css(".lost li")) >= 10
  expect are_all_inside(tab, ".stage, .sheet, footer button", screen_of(390.0, 760.0))
  sheet = tab.bounding_box(css(".sheet"))
  expect are_all_inside(tab, ".lost li", sheet)
  expect not tab.bounding_box("Add the charm").overlaps(sheet)
}

test "the card says which birthday it is" {
  set_time_limit(120s)
  (age, birthday) = each(
    (0, "1st"),
    (1, "2nd"),
    (2, "3rd"),
    (3, "4th"),
    (10, "11th"),
    (11, "12th"),
    (12, "13th"),
    (17, "18th"),
  )
  tab = open_game(game_with("tea" + "q".repeat(age)))
  begin_birthday(tab)
  expect shown(tab, "h2") == "Happy {birthday} birthday"
}

test "a word is only struck through once it's lost, and then it isn't a button" {
  tab = open_game(offering("sqz", game_with("tea", "tea eat ate")))
  tab.click("Turn one")
  try_charm(tab, 0, 2)
  expect tab.is_visible("The letter S would come between A and T.")
  expect shown(tab, ".lost li") == "EAT ATE" and shown(tab, ".paper s") == ""
  tab.click("Add the charm")
  expect shown(tab, ".lost li") == "EAT ATE" and shown(tab, ".paper s") == "EAT ATE"
  expect shown(tab, ".lost button") == "" and shown(tab, ".kept button") == "TEA"
}
