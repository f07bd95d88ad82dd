import test_tabs { css, open_tab }
import ./dictionary
import ./helpers { strung }
import ./page_helpers { SilentSpeaker, last_pitches, shown, spell }
import ./speaker { Speaker }

with test_tabs, Speaker = SilentSpeaker {}

test "through a whole childhood, every warning comes true and the medley plays what's left" {
  set_time_limit(240s)
  tab = open_tab("/")
  for age in 0..18 {
    spellable = dictionary.words_on(strung(tab.texts(css(".charm")).join("").lower_ascii()))
    for i, word in spellable {
      if i % 6 == age % 6 { spell(tab, word) }
    }

    before = tab.texts(css(".kept li"))

    tab.click(css("footer .primary"))
    tab.click(css(".offer:nth-child({age % 3 + 1})"))
    tab.click(css("[data-gap='{age * 7 % (age + 3)}']"))
    warned = tab.texts(css(".lost li"))
    tab.click("Add the charm")

    after = tab.texts(css(".kept li"))
    expect warned.sorted() == before.filter(word => not after.has(word)).sorted()
  }

  left = tab.texts(css(".kept li")).reversed()
  tab.click("Close the clasp and listen")
  tab.click("Close it")
  expect tab.count(css(".charm")) == 21 and tab.texts(css(".kept li")) == left
  expect left.size > 0 and last_pitches().size == left.join("").size
}

test "random clicks and reloads never break the page" {
  set_time_limit(240s)
  open_tab("/").run_random_steps(200)
}
