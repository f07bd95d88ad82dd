import test_tabs { css, open_tab }
import ./dictionary
import ./helpers { strung }
import ./page_helpers {
  SilentSpeaker, begin_birthday, close_the_clasp, last_notes, last_pitches, shown, spell, try_charm,
}
import ./speaker { Speaker }

with test_tabs, Speaker = SilentSpeaker {}

test "through a whole childhood, every warning comes true and the medley plays what's left" {
  set_time_limit(240s)
  tab = open_tab("/")
  for age in 0..18 {
    spellable = dictionary.words_on(strung(tab.texts(css(".charm")).join("").lower_ascii()))
    for i, word in spellable {
      if i % 6 == age % 6 { spell(tab, word) }
    }

    before = tab.texts(css(".kept li"))

    begin_birthday(tab)
    try_charm(tab, age % 3, age * 7 % (age + 3))
    warned = tab.texts(css(".lost li"))
    tab.click("Add the charm")

    after = tab.texts(css(".kept li"))
    expect warned.sorted() == before.filter(word => not after.has(word)).sorted()
  }

  left = tab.texts(css(".kept li")).reversed()
  close_the_clasp(tab)
  expect tab.count(css(".charm")) == 21 and tab.texts(css(".kept li")) == left
  expect left.size > 0 and last_pitches().size == left.join("").size

  letters = last_notes().filter_map(note => note.cue).map(cue => cue.word[cue.index])
  expect letters == left.join("").lower_ascii().bytes
}

test "random clicks and reloads never break the page" {
  set_time_limit(240s)
  open_tab("/").run_random_steps(200)
}

test "the first year in README.md goes as it says" {
  tab = open_tab(
    "/#gift=hN8wKrXBxensQEkADHgADIsADJ6BqTi1ArQWObUAGHQBGGUCGGEDGHMEGGwFGGUGGG0HGHAIGHAJGGUKGGULGGIMGGUNGGUOGGUPGGUQGG0RGGUSGHATGHMUGG0Da3e6791d"
  )
  for button in ["Grow it again", "Replace it"] { tab.click(button) }
  expect shown(tab, ".charm, h2, .hiding h3") == "T E A Newborn Still hiding 5"
  for button in ["T sun", "E heart", "A star", "Ring it"] { tab.click(button) }
  expect shown(tab, ".notice") == "TEA is a new word!"
  for word in ["EAT", "ATE"] { spell(tab, word) }

  tab.click("Turn one")
  expect shown(tab, ".offer text") == "S L M"
  try_charm(tab, 0, 2)
  expect tab.is_visible("The letter S would come between A and T.")
  expect shown(tab, ".lost li, .hiding h3") == "EAT ATE New words to find 3"
  tab.click("Add the charm")
  expect shown(tab, ".charm") == "T E A S" and shown(tab, ".lost s") == "EAT ATE"
  spell(tab, "EAST")
  expect shown(tab, ".kept li") == "EAST TEA"
}
