// The game in progress, and how it's saved.
import storage
import ./box
import ./game { Game, Verdict }
import ./letters

var first_game = random_game()

// Only the area :unsent outlasts a crash. Until a move is saved there, the game comes from :local,
// which has a new player's first bracelet, or whatever an earlier release saved.
live first_save = storage.slot("game", @first_game, on.outside_change: interrupt())
live saved = storage.slot("game", @first_save.value, area: :unsent, on.outside_change: interrupt())

pub live current = @saved.value

pub live is_save_unreadable =
  @saved.is_unreadable or (@saved.found is none and @first_save.is_unreadable)

pub live kept = @current.kept()
pub live lost = @current.lost()
pub live hidden = @current.hidden()

// The letters and the tune belonged to the game that another tab has just changed.
fn interrupt() { letters.clear_and_stop_music() }

pub fn random_number() -> u32 { u32(Random.below(1_000_000_000)) }

pub fn random_game() -> Game { Game(random_number()) }

// Without this, a reload before the first word would bring different charms.
task keep_first_game {
  if @first_save.found is none and not @first_save.is_unreadable { @first_save.set(@first_game) }
}

// A game may have been finished before there was a box, or just before a crash.
task keep_finished_game {
  run while @current.is_finished
  restart on @current

  finished = copy @current
  if await box.has_never_held(finished) { box.keep_own(finished) }
}

// Only a find is saved, so that a slip doesn't replace a game that couldn't be read.
pub fn ring(word: Str) -> Verdict {
  verdict = @current.judge(word)
  if verdict == :fresh { @saved.change(it => it.ring(word)) } else { verdict }
}

// The player decided about the game that they saw, and another tab may have saved a different one.
// If so, this returns false and changes nothing.
pub fn change_as_seen(seen: Game, make_change: pure fn(edit Game)) -> Bool {
  @saved.change(it => {
    if it != seen { return false }
    make_change(edit it)
    true
  })
}
