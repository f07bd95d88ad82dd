// The bracelet between birthdays, when its charms spell words.
import icons { Icon }
import ./bracelet { last_age }
import ./chimes
import ./confetti { Confetti }
import ./geometry { Ring }
import ./letters
import ./notice
import ./play
import ./stage { HangingCharm, Middle, Stage }

pub view SpellingStage() {
  ring = Ring(play.current.bracelet.size())

  <Stage ring={ring} lit_gaps={play.current.bracelet.gaps_along(letters.taps.places)}>
    for place, charm in play.current.bracelet.charms {
      <HangingCharm
        ring={ring}
        place={place}
        charm={charm}
        look={
          if letters.taps.places.last() == place {
            :lit
          } else if letters.taps.can_reach(place) {
            :plain
          } else {
            :dim
          }
        }
        on.click={letters.tap(place)}
      />
    }
    <Middle>
      <Word/>
      <p class="notice" role="status">{notice.text}</p>
      <Controls/>
    </Middle>
    <Confetti/>
  </Stage>
}

view Word() {
  word = letters.taps.word()

  <div class="word">
    if not word.is_empty() {
      <p class="letters">{word.upper_ascii()}</p>
    } else if chimes.is_playing and not letters.last_rung.is_empty() {
      <p class="rung">{letters.last_rung.upper_ascii()}</p>
    } else {
      <p class="prompt">{prompt()}</p>
    }
  </div>
}

fn prompt() -> Text {
  if play.hidden.is_empty() {
    if play.current.age() < last_age {
      "No words are hiding. Time for cake!"
    } else {
      "No words are hiding. Time for your medley!"
    }
  } else if play.current.finds.is_empty() {
    "Tap neighboring charms to spell a word. You can repeat them."
  } else {
    "{play.hidden.size.with_noun("word is", "words are")} hiding."
  }
}

view Controls() {
  is_empty = letters.taps.places.is_empty()

  <div class="controls">
    <button
      class="ghost icon"
      aria-label="Take back a letter"
      disabled={is_empty}
      on.click={letters.step_back()}
    >
      <Icon name={icons.delete}/>
    </button>
    <button class="primary" disabled={is_empty} on.click={letters.ring()}>
      <Icon name={icons.bell}/>"Ring it"
    </button>
    <button
      class="ghost icon"
      aria-label="Clear the letters"
      disabled={is_empty}
      on.click={letters.clear()}
    >
      <Icon name={icons.x}/>
    </button>
  </div>
}
