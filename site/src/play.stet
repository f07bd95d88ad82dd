// The game in progress, which is saved.
import storage
import ./box
import ./bracelet { Letter, capital }
import ./chimes
import ./game { Game, Verdict }
import ./letters
import ./music
import ./notice

var first_game = random_game()

// Only the area :unsent outlasts a crash. Until a move is saved there, the game comes from :local,
// which has a new player's first bracelet, or whatever an earlier release saved.
live first_save = storage.slot("game", @first_game, on.outside_change: letters.clear_and_stop_music())
live saved = storage.slot("game", @first_save.value, area: :unsent, on.outside_change: letters.clear_and_stop_music())

pub live current = @saved.value

pub live is_save_unreadable =
  @saved.is_unreadable or (@saved.found is none and @first_save.is_unreadable)

pub live kept = @current.kept()
pub live lost = @current.lost()
pub live hidden = @current.hidden()

live first_record = storage.slot("longest-medley", 0)
live record = storage.slot("longest-medley", @first_record.value, area: :unsent)
pub live longest_medley = @record.value

fn random_number() -> u32 { u32(Random.below(1_000_000_000)) }

fn random_game() -> Game { Game(random_number()) }

// Without this, a reload before the first word would bring different charms.
task keep_first_game {
  if @first_save.found is none and not @first_save.is_unreadable { @first_save.set(@first_game) }
}

// A game may have been finished before there was a box, or just before a crash.
task keep_finished_game {
  run while @current.is_finished
  restart on @current

  finished = copy @current
  if await box.has_never_held(finished) { box.keep_own(finished) }
}

// Only a find is saved, so that a slip doesn't replace a game that couldn't be read.
pub fn ring(word: Str) -> Verdict {
  verdict = @current.judge(word)
  if verdict == :fresh { @saved.change(it => it.ring(word)) } else { verdict }
}

// The player decided about the game that they saw, and another tab may have saved a different one.
fn change_as_seen(seen: Game, make_change: pure fn(edit Game)) -> Bool {
  is_as_seen = @saved.change(it => {
    if it != seen { return false }
    make_change(edit it)
    true
  })

  letters.clear_and_stop_music()
  show_stage()
  if not is_as_seen {
    notice.say("Another tab changed the game. Look, and try again.")
  }

  is_as_seen
}

pub fn add_charm(letter: Letter, gap: Int) -> Bool {
  seen = copy @current
  is_added = change_as_seen(seen, it => {
    if not it.celebrate(letter, gap) { panic("A birthday only shows charms that can be added.") }
  })

  if is_added { chimes.play_tune(music.birthday_song()) }
  is_added
}

pub fn take_back() {
  seen = copy @current
  if not seen.can_take_back() {
    chimes.refuse()
    notice.say("You’ve found a word since this birthday, so it has to stay.")
    return show_stage()
  }

  is_taken_back = change_as_seen(seen, it => {
    if not it.take_back() { panic("This game's birthday could be taken back.") }
  })

  if is_taken_back {
    notice.say("The letter {capital(seen.bracelet.newest().letter)} came off.")
  }
}

pub fn finish(seen: Game) {
  if not change_as_seen(seen, it => it.finish()) { return }
  box.keep_own(@current)
  words = @kept.size
  @record.change(it => it = max(it, words))
  play_medley()
}

pub fn play_medley() {
  letters.clear()
  chimes.play_medley(@current.bracelet, @current.finds)
  show_stage()
}

pub fn start_over(seen: Game) {
  fresh = random_game()
  _ = change_as_seen(seen, it => it = copy fresh)
}

pub fn grow_again(seen: Game, model: Game) {
  fresh = model.grown_again(random_number())
  _ = change_as_seen(seen, it => it = copy fresh)
}

// On a phone, the buttons that move the game on are well below the bracelet.
pub fn show_stage() {
  Window.focus("stage")
  Window.scroll("html", 0, 0)
}
