// The bracelet between birthdays, when its charms spell words.
import icons { Icon }
import ./bracelet { last_age }
import ./chimes
import ./confetti { Confetti }
import ./geometry { Ring }
import ./party
import ./play
import ./stage { HangingCharm, Middle, Stage }

pub view SpellingStage() {
  ring = Ring(play.current.bracelet.size())

  <Stage
    ring={ring}
    lit_gaps={play.current.bracelet.gaps_along(play.taps.places)}
    on.keydown.enter={
      if event.target_is_self {
        event.stop_propagation()
        play.ring()
      }
    }
  >
    for place, charm in play.current.bracelet.charms {
      <HangingCharm
        ring={ring}
        place={place}
        charm={charm}
        look={
          if play.taps.places.last() == place {
            :lit
          } else if play.taps.can_reach(place) {
            :plain
          } else {
            :dim
          }
        }
        on.click={play.tap(place)}
      />
    }
    <Middle>
      <Word/>
      <p class="notice" role="status">{play.notice}</p>
      <Controls/>
    </Middle>
    if party.cheer.running { <Confetti/> }
  </Stage>
}

view Word() {
  word = play.taps.word()

  <div class="word">
    if not word.is_empty() {
      <p class="letters">{word.upper_ascii()}</p>
    } else if chimes.is_playing and not play.last_rung.is_empty() {
      <p class="rung">{play.last_rung.upper_ascii()}</p>
    } else {
      <p class="prompt">{prompt()}</p>
    }
  </div>
}

fn prompt() -> Text {
  if play.hidden.is_empty() {
    if play.current.age() < last_age {
      "No words are hiding. Time for cake!"
    } else {
      "No words are hiding. Time for your medley!"
    }
  } else if play.current.finds.is_empty() {
    "Tap neighboring charms to spell a word. You can repeat them."
  } else {
    "{play.hidden.size.with_noun("word is", "words are")} hiding."
  }
}

view Controls() {
  is_empty = play.taps.places.is_empty()

  <div class="controls">
    <button
      class="ghost icon"
      aria-label="Take back a letter"
      disabled={is_empty}
      on.click={play.step_back()}
    >
      <Icon name={icons.delete}/>
    </button>
    <button class="primary" disabled={is_empty} on.click={play.ring()}>
      <Icon name={icons.bell}/>"Ring it"
    </button>
    <button
      class="ghost icon"
      aria-label="Clear the letters"
      disabled={is_empty}
      on.click={play.clear()}
    >
      <Icon name={icons.x}/>
    </button>
  </div>
}

// A click leaves the focus on its button, but only one that was reached by Tab should take Enter.
var is_focus_from_click = false

pub fn note_click() { @is_focus_from_click = true }

// If Tab comes from the browser's own bar, the page only hears it let go. A dialog gives the focus
// back when it closes, so a Tab in there doesn't count.
pub fn note_key(event: KeyEvent) {
  if event.key != "Tab" or event.ctrl or event.meta or event.alt { return }
  if Window.find("dialog", "id").is_empty() { @is_focus_from_click = false }
}

pub fn press(event: KeyEvent) {
  if event.ctrl or event.meta or event.alt { return }

  key = event.key.lower_ascii()
  if key.size == 1 and key[0] is 'a'..='z' {
    play.type_letter(key[0])

    // Enter should ring this word, and not press whichever button was used last.
    Window.focus("stage")
  } else if key == "backspace" {
    play.step_back()
  } else if key == "escape" {
    play.clear()
  } else if key == "enter" and event.target_is_self {
    play.ring()
  } else if key == "enter" and @is_focus_from_click and not play.taps.places.is_empty() {
    play.ring()

    // If Enter is held down, it would go on to press the button.
    Window.focus("stage")
  } else {
    return
  }

  event.prevent_default()
}
