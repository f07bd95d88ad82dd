// The letters that are waiting to be rung, which aren't saved.
import ./bracelet { capital }
import ./chimes
import ./game { Verdict }
import ./music
import ./notice
import ./play
import ./trail { Step, Trail }

var begun: Trail? = none
pub live taps = @begun else Trail(play.current.bracelet)

// This is the word whose tune was played last. It's empty for a hint, and for the medley.
pub var last_rung = ""

// This empties the middle of the bracelet, so the notice goes too.
pub fn clear() {
  @begun = none
  @last_rung = ""
  notice.clear()
}

pub fn clear_and_stop_music() {
  chimes.stop()
  clear()
}

pub fn tap(place: Int) {
  var longer = copy @taps
  step = longer.tap(place)
  follow(longer, step, play.current.bracelet.charms[place].letter)
}

pub fn type_letter(letter: u8) {
  var longer = copy @taps
  step = longer.type_letter(letter)
  follow(longer, step, letter)
}

fn follow(longer: Trail, step: Step, letter: u8) {
  if step == :taken and longer.places.last() is some(place) {
    chimes.strike(longer.bracelet.charms[place].serial)
  } else {
    chimes.refuse()
  }

  @begun = longer
  @last_rung = ""
  notice.say(match step {
    :taken => ""
    :too_far => "That {capital(letter)} is too far. Step to a neighbor."
    :no_such_charm => "There’s no {capital(letter)} on your bracelet."
    :too_long => "No word in the list is longer than this."
  })
}

pub fn step_back() {
  var shorter = @taps
  shorter.step_back()
  clear()
  @begun = shorter
}

pub fn ring() {
  tapped = copy @taps
  word = tapped.word()
  if word.is_empty() { return }

  verdict = play.ring(word)
  if verdict != :too_short { clear() }
  if verdict is :fresh | :known {
    @last_rung = word
    chimes.play_tune(music.tune_along(tapped.bracelet, word, tapped.places))
  } else {
    chimes.refuse()
  }

  notice.say(describe(verdict, word.upper_ascii()))
}

fn describe(verdict: Verdict, word: Str) -> Text {
  match verdict {
    :fresh => "{word} is a new word!"
    :known => "You’ve already found {word}."
    :too_short => "A word needs at least three letters."
    :not_a_word => "{word} isn’t in the word list."
    :out_of_reach => "The bracelet can’t spell {word}."
    :too_late => "The clasp is closed, so no more words can be added."
  }
}

// A found word takes the place of the letters while its tune plays.
pub fn replay(word: Str) {
  clear()
  @last_rung = word
  chimes.play_tune(music.tune(play.current.bracelet, word))
}
