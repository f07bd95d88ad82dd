import test_tabs { css, wait }
import ./helpers { finished, game_with }
import ./page_helpers { SilentSpeaker, last_pitches, open_game, shown, spell }

with test_tabs, Speaker = SilentSpeaker {}

test "each charm rings when it's tapped or typed, and a refused one knocks" {
  tab = open_game(game_with("stare"))
  tab.click("S sun")
  expect last_pitches() == [72]
  tab.press("t")
  expect last_pitches() == [76]
  tab.click("R balloon")
  expect last_pitches() == [50]
}

test "a word rings as a tune, and its charms light up in turn" {
  tab = open_game(game_with("tea"))
  spell(tab, "ate")
  expect last_pitches() == [79, 72, 76]
  wait(100ms)
  expect shown(tab, ".charm-lit") == "A"
  wait(350ms)
  expect shown(tab, ".charm-lit") == "T"
  wait(200ms)
  expect shown(tab, ".charm-lit") == "E"
  wait(1s)
  expect shown(tab, ".charm-lit") == ""
}

test "starting the next word cuts the tune short" {
  tab = open_game(game_with("tea"))
  spell(tab, "ate")
  hushes = Speaker.hush.calls.size
  tab.click("E heart")
  wait(450ms)
  expect shown(tab, ".charm-lit") == "E" and Speaker.hush.calls.size == hushes + 1
}

test "muting outlasts a reload" {
  tab = open_game(game_with("tea"))
  tab.click("Turn the sound off")
  tab.reload()
  tab.click("T sun")
  expect Speaker.set_muted.calls.map(call => call.args.is_muted) == [true, true]
  tab.click("Turn the sound on")
  expect Speaker.set_muted.calls[2].args.is_muted == false
}

test "a tap counts even if the tune rings that charm while it's held down" {
  set_time_limit(120s)
  tab = open_game(game_with("tea"))
  tab.set_reduced_motion(true)
  spell(tab, "ate")
  tab.hover("T sun")
  tab.pointer_down()
  wait(400ms)
  tab.pointer_up()
  expect shown(tab, ".letters") == "T"
}

test "every charm, word and blank answers a press that's held through a whole tune" {
  set_time_limit(120s)
  (saved, pressed) = each(
    (game_with("tea", "ate eat tat tea"), ["EAT", "Hint for a word of 3 letters"]),
    (finished(game_with("teaqqqqqqqqqqqqqqqqqq", "tea tee")), ["TEE", "Play the medley"]),
  )
  tab = open_game(saved)
  tab.set_reduced_motion(true)
  for target in ["T sun", "E heart", "A star", "TEA", pressed[0], pressed[1]] {
    tab.click("TEA")
    played = Speaker.play.calls.size
    tab.hover(target)
    tab.pointer_down()
    wait(2s)
    tab.pointer_up()
    expect (target, Speaker.play.calls.size) == (target, played + 1)
  }
}

test "a word that has two routes rings the one that was tapped" {
  tab = open_game(game_with("teaxteay"))
  for charm in ["T cloud", "E bear", "A fish"] { tab.click(charm) }
  tab.click("Ring it")
  expect last_pitches() == [74, 84, 67]
}

test "however a word is tapped or typed, new or known, its tune repeats the chimes just heard" {
  set_time_limit(120s)
  tab = open_game(game_with("teetxtee"))
  is_last_typed = each(false, true)
  routes = [[0, 1, 1], [0, 1, 2], [0, 7, 6], [0, 7, 7], [3, 2, 1], [3, 2, 2], [5, 6, 6], [5, 6, 7]]
  for route in reverse routes {
    var heard = List<Int>()
    for at, place in route {
      if at == 2 and is_last_typed {
        tab.press("e")
      } else {
        tab.click(css(".charm:nth-of-type({place + 1})"))
      }

      heard.append(last_pitches())
    }

    tab.click("Ring it")
    expect shown(tab, ".rung") == "TEE" and last_pitches() == heard
  }
}
