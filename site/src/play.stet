// The game in progress, which is saved, and the word that's being spelled, which isn't.
import storage
import ./box
import ./bracelet { Letter, capital }
import ./chimes
import ./game { Game, GameId, Verdict }
import ./music { Note }
import ./trail { Step, Trail }

var first_game = random_game()

// Only the area :unsent outlasts a crash. Until a move is saved there, the game comes from :local,
// which has a new player's first bracelet, or whatever an earlier release saved.
live first_save = storage.slot("game", @first_game, on.outside_change: interrupt())
live saved = storage.slot("game", @first_save.value, area: :unsent, on.outside_change: interrupt())

pub live current = @saved.value

pub live is_save_unreadable =
  @saved.is_unreadable or (@saved.found is none and @first_save.is_unreadable)

pub live kept = @current.kept()
pub live lost = @current.lost()
pub live hidden = @current.hidden()

live first_record = storage.slot("longest-medley", 0)
live record = storage.slot("longest-medley", @first_record.value, area: :unsent)
pub live longest_medley = @record.value

var begun: Trail? = none
pub live taps = @begun else Trail(@current.bracelet)

// This says what came of the latest tap or word.
pub var notice = ""

// This is the word whose tune was played last. It's empty for a hint, and for the medley.
pub var last_rung = ""

// This counts the letters that have been uncovered, by the game and the hidden word.
var hints = Map<(GameId, Text), Int>()

fn random_number() -> u32 { u32(Random.below(1_000_000_000)) }

fn random_game() -> Game { Game(random_number()) }

// Without this, a reload before the first word would bring different charms.
task keep_first_game {
  if @first_save.found is none and not @first_save.is_unreadable { @first_save.set(@first_game) }
}

// A game may have been finished before there was a box, or just before a crash.
task keep_finished_game {
  run while @current.is_finished
  restart on @current

  finished = copy @current
  if await box.has_never_held(finished) { box.keep_own(finished) }
}

pub fn clear() {
  @begun = none
  @notice = ""
  @last_rung = ""
}

pub fn interrupt() {
  chimes.stop()
  clear()
}

pub fn tap(place: Int) {
  var longer = copy @taps
  step = longer.tap(place)
  follow(longer, step, @current.bracelet.charms[place].letter)
}

pub fn type_letter(letter: u8) {
  var longer = copy @taps
  step = longer.type_letter(letter)
  follow(longer, step, letter)
}

fn follow(longer: Trail, step: Step, letter: u8) {
  if step == :taken and longer.places.last() is some(place) {
    chimes.strike(longer.bracelet.charms[place].serial)
  } else {
    chimes.refuse()
  }

  @begun = longer
  @last_rung = ""
  @notice = match step {
    :taken => ""
    :too_far => "That {capital(letter)} is too far. Step to a neighbor."
    :no_such_charm => "There’s no {capital(letter)} on your bracelet."
    :too_long => "No word in the list is longer than this."
  }
}

pub fn step_back() {
  var shorter = @taps
  shorter.step_back()
  clear()
  @begun = shorter
}

pub fn ring() {
  tapped = copy @taps
  word = tapped.word()
  if word.is_empty() { return }

  // Only a find is saved, so that a slip doesn't replace a game that couldn't be read.
  var verdict = @current.judge(word)
  if verdict == :fresh { verdict = @saved.change(it => it.ring(word)) }
  if verdict != :too_short { clear() }
  if verdict is :fresh | :known {
    @last_rung = word
    chimes.play_tune(music.tune_along(tapped.bracelet, word, tapped.places))
  } else {
    chimes.refuse()
  }

  @notice = describe(verdict, word.upper_ascii())
}

pub fn play_word(word: Str) {
  clear()
  @last_rung = word
  chimes.play_tune(music.tune(@current.bracelet, word))
}

pub fn uncovered(word: Str) -> Int { @hints.get((@current.id(), word)) else 0 }

// The last letter is never shown, but the tune gives it away to a good ear.
pub fn hint(word: Str) {
  @hints[(@current.id(), word)] = min(uncovered(word) + 1, word.size - 1)
  clear()
  chimes.play_tune(music.tune(@current.bracelet, word).map(note => Note { ..note, cue: none }))
}

// The player decided about the game that they saw, and another tab may have saved a different one.
fn change_as_seen(seen: Game, make_change: pure fn(edit Game)) -> Bool {
  is_as_seen = @saved.change(it => {
    if it != seen { return false }
    make_change(edit it)
    true
  })

  interrupt()
  show_stage()
  if not is_as_seen {
    @notice = "Another tab changed the game. Look, and try again."
  }

  is_as_seen
}

pub fn add_charm(letter: Letter, gap: Int) -> Bool {
  seen = copy @current
  is_added = change_as_seen(seen, it => {
    if not it.celebrate(letter, gap) { panic("A birthday only shows charms that can be added.") }
  })

  if is_added { chimes.play_tune(music.birthday_song()) }
  is_added
}

pub fn take_back() {
  seen = copy @current
  if not seen.can_take_back() {
    chimes.refuse()
    @notice = "You’ve found a word since this birthday, so it has to stay."
    return show_stage()
  }

  is_taken_back = change_as_seen(seen, it => {
    if not it.take_back() { panic("This game's birthday could be taken back.") }
  })

  if is_taken_back {
    @notice = "The letter {capital(seen.bracelet.newest().letter)} came off."
  }
}

pub fn finish(seen: Game) {
  if not change_as_seen(seen, it => it.finish()) { return }
  box.keep_own(@current)
  words = @kept.size
  @record.change(it => it = max(it, words))
  play_medley()
}

pub fn play_medley() {
  clear()
  chimes.play_medley(@current.bracelet, @current.finds)
  show_stage()
}

pub fn start_over(seen: Game) {
  fresh = random_game()
  _ = change_as_seen(seen, it => it = copy fresh)
}

pub fn grow_again(seen: Game, model: Game) {
  fresh = model.grown_again(random_number())
  _ = change_as_seen(seen, it => it = copy fresh)
}

// On a phone, the buttons that move the game on are well below the bracelet.
pub fn show_stage() {
  Window.focus("stage")
  Window.scroll("html", 0, 0)
}

fn describe(verdict: Verdict, word: Str) -> Text {
  match verdict {
    :fresh => "{word} is a new word!"
    :known => "You’ve already found {word}."
    :too_short => "A word needs at least three letters."
    :not_a_word => "{word} isn’t in the word list."
    :out_of_reach => "The bracelet can’t spell {word}."
    :too_late => "The clasp is closed, so no more words can be added."
  }
}
