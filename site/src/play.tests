import test_tabs { css, open_tab }
import ./dictionary
import ./helpers { strung }
import ./page_helpers {
  SilentSpeaker, begin_birthday, close_the_clasp, last_notes, last_pitches, spell, try_charm,
}
import ./speaker { Speaker }

with test_tabs, Speaker = SilentSpeaker {}

test "through a whole childhood, every warning comes true and the medley plays what's left" {
  set_time_limit(240s)
  tab = open_tab("/")
  for age in 0..18 {
    spellable = dictionary.words_on(strung(tab.texts(css(".charm")).join("").lower_ascii()))
    for i, word in spellable {
      if i % 6 == age % 6 { spell(tab, word) }
    }

    before = tab.texts(css(".kept li"))

    begin_birthday(tab)
    try_charm(tab, age % 3, age * 7 % (age + 3))
    warned = tab.texts(css(".lost li"))
    tab.click("Add the charm")

    after = tab.texts(css(".kept li"))
    expect warned.sorted() == before.filter(word => not after.has(word)).sorted()
  }

  left = tab.texts(css(".kept li")).reversed()
  close_the_clasp(tab)
  expect tab.count(css(".charm")) == 21 and tab.texts(css(".kept li")) == left
  expect left.size > 0 and last_pitches().size == left.join("").size

  letters = last_notes().filter_map(note => note.cue).map(cue => cue.word[cue.index])
  expect letters == left.join("").lower_ascii().bytes
}

test "random clicks and reloads never break the page" {
  set_time_limit(240s)
  open_tab("/").run_random_steps(200)
}
