import json
import test_tabs { BrowserTab, css, open_tab, wait }
import ./helpers { game_with }
import ./page_helpers { SilentSpeaker, open_game, shown, type_letters }
import ./speaker { Speaker }

with test_tabs, Speaker = SilentSpeaker {}

test "Enter rings the word, and doesn't tap the last charm again" {
  tab = open_game(game_with("tea"))
  for charm in ["T sun", "E heart", "A star"] { tab.click(charm) }
  tab.press("enter")
  expect shown(tab, ".rung") == "TEA"
}

test "Enter still rings the word after a click that missed a charm" {
  tab = open_game(game_with("tea"))
  for charm in ["T sun", "E heart", "A star"] { tab.click(charm) }
  tab.focus(css("#stage"))
  tab.press("enter")
  expect shown(tab, ".rung") == "TEA"
}

fn tab_to(tab: BrowserTab, target: Str) {
  for _ in 0..40 {
    tab.press("tab")
    if tab.is_focused(target) { return }
  }

  panic("Tab never reaches {target}.")
}

test "Enter rings the word after a click on a button, and presses a button that Tab moved to" {
  tab = open_game(game_with("tea"))
  for target in ["T sun", "A star", "T sun", "T sun", "Take back a letter"] { tab.click(target) }
  tab.press("enter")
  expect shown(tab, ".kept li") == "TAT"

  type_letters(tab, "tea")
  tab.click("Turn the sound off")
  tab.press("enter")
  expect shown(tab, ".kept li") == "TEA TAT" and tab.is_visible("Turn the sound on")

  type_letters(tab, "ate")
  tab_to(tab, "Take back a letter")
  tab.press("enter")
  expect shown(tab, ".letters") == "AT" and shown(tab, ".kept li") == "TEA TAT"
}

const controls: List<Text> = [
  "Open the jewelry box", "Turn the sound off", "Start over", "Help", "T sun", "E heart", "A star",
  "Q balloon", "Take back a letter", "Ring it", "Clear the letters", "Take back this birthday",
  "Hint for a word of 3 letters", "TEE", "Turn two",
]

// Opening a tab is slow, so these tests put the same two back as they were, with TEA waiting.
fn reset(tab: BrowserTab, saved: Str) {
  go_back_to_spelling(tab)
  if tab.is_visible("Turn the sound on") { tab.click("Turn the sound on") }
  tab.store(:unsent, "game", saved)
  tab.press("escape")
  type_letters(tab, "tea")
  expect tab.count(css("button, a")) == controls.size
}

fn go_back_to_spelling(tab: BrowserTab) {
  for way_back in ["Back to my game", "Keep this one", "Back to the bracelet", "Not yet"] {
    if tab.is_visible(way_back) { tab.click(way_back) }
  }
}

test "whatever was clicked last, Enter does what Ring it does while letters are waiting" {
  set_time_limit(120s)
  uses_keys = each(false, true)
  saved = json.encode(game_with("teaq", "tee"))
  (keyed, clicked) = (open_tab("/"), open_tab("/", browser: "other"))
  for control in controls {
    for tab in [keyed, clicked] {
      reset(tab, saved)
      if uses_keys { tab_to(tab, "Take back a letter") }
      tab.click(control)
      if uses_keys and tab.is_visible(css("dialog")) {
        for key in ["tab", "escape"] { tab.press(key) }
      }

      go_back_to_spelling(tab)
      if shown(tab, ".letters") == "" { type_letters(tab, "tea") }
    }

    // A key that's held down mustn't go on to press the button.
    keyed.key_down("enter")
    keyed.key_repeat("enter")
    keyed.key_up("enter")
    clicked.click("Ring it")
    expect (control, keyed.screen()) == (control, clicked.screen())
  }
}

test "whatever Tab moves to, Enter does what a click on it does" {
  set_time_limit(120s)
  saved = json.encode(game_with("teaq", "tee"))
  (keyed, clicked) = (open_tab("/"), open_tab("/", browser: "other"))
  for control in controls {
    for tab in [keyed, clicked] {
      reset(tab, saved)
      tab.click("A star")
    }

    tab_to(keyed, control)
    keyed.press("enter")
    clicked.click(control)
    expect (control, keyed.screen()) == (control, clicked.screen())
  }
}

// The page hears nothing of such a Tab after the last click, until the key is let go.
test "Enter presses a button that Tab has moved to from outside the page" {
  tab = open_game(game_with("tea"))
  tab.key_down("tab")
  for charm in ["T sun", "E heart", "A star"] { tab.click(charm) }
  tab.focus("Take back a letter")
  tab.key_up("tab")
  tab.press("enter")
  expect shown(tab, ".letters") == "TE"
}

test "with no letters waiting, Enter presses the button that was clicked last" {
  tab = open_game(game_with("tea"))
  tab.click("Turn the sound off")
  wait(1s)
  tab.press("enter")
  expect tab.is_visible("Turn the sound off")
  expect Speaker.set_muted.calls.map(call => call.args.is_muted) == [true, false]
}

test "whether Enter rings with Shift or Ctrl held depends on where the focus is" {
  (clicked, ringing_keys) = each<(Text?, List<Text>)>(
    (none, ["enter", "ctrl+enter", "alt+enter", "meta+enter"]),
    (css("h2"), ["enter", "shift+enter"]),
    ("Turn the sound off", ["enter", "shift+enter"]),
  )
  key = each("enter", "shift+enter", "ctrl+enter", "alt+enter", "meta+enter", "ctrl+shift+enter")
  tab = open_game(game_with("tea"))
  type_letters(tab, "tea")
  if clicked is some(target) { tab.click(target) }
  tab.press(key)
  expect shown(tab, ".letters") == if ringing_keys.has(key) { "" } else { "TEA" }
}

test "Shift and Enter ring a typed word if there's been a click since the last Tab" {
  tab = open_game(game_with("tea"))
  tab.click("T sun")
  type_letters(tab, "ea")
  tab.press("shift+enter")
  expect shown(tab, ".kept li") == "TEA"
}
