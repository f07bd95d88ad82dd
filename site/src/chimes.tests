import test_tabs { BrowserTab, becomes_true, css, wait }
import ./helpers { finished, fullest_childhood, game_with, tea_at_eighteen, tea_childhood }
import ./page_helpers {
  SilentSpeaker, gift_link, last_pitches, open_game, open_latest, shown, spell, store_game,
}
import ./speaker { Speaker }

with test_tabs, Speaker = SilentSpeaker {}

test "each charm rings when it's tapped or typed, and a refused one knocks" {
  tab = open_game(game_with("stare"))
  tab.click("S sun")
  expect last_pitches() == [72]
  tab.press("t")
  expect last_pitches() == [76]
  tab.click("R balloon")
  expect last_pitches() == [50]
}

test "a word rings as a tune, and its charms light up in turn" {
  tab = open_game(game_with("tea"))
  spell(tab, "ate")
  expect last_pitches() == [79, 72, 76]
  wait(100ms)
  expect shown(tab, ".charm-lit") == "A"
  wait(350ms)
  expect shown(tab, ".charm-lit") == "T"
  wait(200ms)
  expect shown(tab, ".charm-lit") == "E"
  wait(1s)
  expect shown(tab, ".charm-lit") == ""
}

test "starting the next word cuts the tune short" {
  tab = open_game(game_with("tea"))
  spell(tab, "ate")
  hushes = Speaker.hush.calls.size
  tab.click("E heart")
  wait(450ms)
  expect shown(tab, ".charm-lit") == "E" and Speaker.hush.calls.size == hushes + 1
}

test "muting outlasts a reload" {
  tab = open_game(game_with("tea"))
  tab.click("Turn the sound off")
  tab.reload()
  tab.click("T sun")
  expect Speaker.set_muted.calls.map(call => call.args.is_muted) == [true, true]
  tab.click("Turn the sound on")
  expect Speaker.set_muted.calls[2].args.is_muted == false
}

test "a tap counts even if the tune rings that charm while it's held down" {
  set_time_limit(120s)
  tab = open_game(game_with("tea"))
  tab.set_reduced_motion(true)
  spell(tab, "ate")
  tab.hover("T sun")
  tab.pointer_down()
  wait(400ms)
  tab.pointer_up()
  expect shown(tab, ".letters") == "T"
}

test "every charm, word and blank answers a press that's held through a whole tune" {
  set_time_limit(120s)
  (saved, pressed) = each(
    (game_with("tea", "ate eat tat tea"), ["EAT", "Hint for a word of 3 letters"]),
    (finished(tea_at_eighteen("tea tee")), ["TEE", "Play the medley"]),
  )
  tab = open_game(saved)
  tab.set_reduced_motion(true)
  for target in ["T sun", "E heart", "A star", "TEA", pressed[0], pressed[1]] {
    tab.click("TEA")
    played = Speaker.play.calls.size
    tab.hover(target)
    tab.pointer_down()
    wait(2s)
    tab.pointer_up()
    expect (target, Speaker.play.calls.size) == (target, played + 1)
  }
}

test "a word that has two routes rings the one that was tapped" {
  tab = open_game(game_with("teaxteay"))
  for charm in ["T cloud", "E bear", "A fish"] { tab.click(charm) }
  tab.click("Ring it")
  expect last_pitches() == [74, 84, 67]
}

test "however a word is tapped or typed, new or known, its tune repeats the chimes just heard" {
  set_time_limit(120s)
  tab = open_game(game_with("teetxtee"))
  is_last_typed = each(false, true)
  routes = [[0, 1, 1], [0, 1, 2], [0, 7, 6], [0, 7, 7], [3, 2, 1], [3, 2, 2], [5, 6, 6], [5, 6, 7]]
  for route in reverse routes {
    var heard = List<Int>()
    for at, place in route {
      if at == 2 and is_last_typed {
        tab.press("e")
      } else {
        tab.click(css(".charm:nth-of-type({place + 1})"))
      }

      heard.append(last_pitches())
    }

    tab.click("Ring it")
    expect shown(tab, ".rung") == "TEE" and last_pitches() == heard
  }
}

table Happening            | medley_goes_on: Bool {
  tap_a_charm              | true
  hide_the_tab             | true
  mute                     | true
  play_a_word              | false
  change_game_in_other_tab | false
  open_the_box             | false
  press_stop               | false
  wait_for_the_end         | false
}

fn let_happen(tab: BrowserTab, happening: Happening) {
  match happening {
    :tap_a_charm => tab.click("T sun")
    :hide_the_tab => tab.hide()
    :mute => tab.click("Turn the sound off")
    :play_a_word => tab.click("EATS")
    :change_game_in_other_tab => store_game(tab, game_with("tea"))
    :open_the_box => tab.click("Open the jewelry box")
    :press_stop => tab.click("Stop")
    :wait_for_the_end => wait(10s)
  }
}

test "wherever a medley plays and whatever happens next, it goes on exactly while Stop is offered" {
  set_time_limit(120s)
  place = each("/", "the box", gift_link(tea_childhood(seed: 2)))
  tab = open_game(tea_childhood())
  for happening in Happening.all {
    store_game(tab, tea_childhood())
    if place == "the box" { open_latest(tab) } else { tab.visit(place) }
    tab.click("Play the medley")
    wait(2200ms)
    hushes = Speaker.hush.calls.size
    let_happen(tab, happening)
    tab.show()
    goes_on = happening.medley_goes_on
    expect (happening, Speaker.hush.calls.size == hushes) == (happening, goes_on)
    expect (happening, tab.is_visible("Stop")) == (happening, goes_on)
    if goes_on { tab.click("Stop") }
    if happening == :mute { tab.click("Turn the sound on") }
  }
}

test "no medley starts in the box, if Back leads there while the clasp's question is open" {
  tab = open_game(tea_at_eighteen("tea"))
  for target in ["Open the jewelry box", "Back to my game", "Close the clasp and listen"] {
    tab.click(target)
  }

  tab.back()
  if tab.is_visible("Close it") { tab.click("Close it") }
  expect tab.is_visible("Your jewelry box") and Speaker.play.calls.size == 0
}

test "a medley plays on behind the help, and can be stopped once that's closed" {
  set_time_limit(120s)
  fullest = fullest_childhood()
  words = fullest.kept().map(find => find.word.upper_ascii())
  expect words.size >= 20
  tab = open_game(fullest)
  tab.click("Play the medley")
  wait(2200ms)
  expect shown(tab, ".lyric") == words[0]

  hushes = Speaker.hush.calls.size
  tab.click("Help")
  for word in words[1..4] { expect becomes_true(3s, () => shown(tab, ".lyric") == word) }
  expect tab.is_visible("Back to the bracelet")
  tab.press("escape")
  expect not tab.is_visible("Back to the bracelet")
  expect becomes_true(3s, () => shown(tab, ".lyric") == words[4])
  expect Speaker.hush.calls.size == hushes and Speaker.play.calls.size == 1

  tab.click("Stop")
  wait(3s)
  expect Speaker.hush.calls.size == hushes + 1 and shown(tab, ".lyric") == ""
}
