// The steps that move the game on, and what the page does after each.
import ./box
import ./bracelet { Letter, capital }
import ./chimes
import ./confetti
import ./game { Game }
import ./letters
import ./music
import ./notice
import ./play
import ./record
import ./screen

pub fn add_charm(letter: Letter, gap: Int) {
  seen = copy play.current
  is_added = save_and_show(seen, it => {
    if not it.celebrate(letter, gap) { panic("A birthday only shows charms that can be added.") }
  })

  if not is_added { return }
  chimes.play_tune(music.birthday_song())
  confetti.shower()
}

pub fn take_back() {
  confetti.shower.stop()
  seen = copy play.current
  if not seen.can_take_back() {
    chimes.refuse()
    notice.say("You’ve found a word since this birthday, so it has to stay.")
    return screen.show_stage()
  }

  is_taken_back = save_and_show(seen, it => {
    if not it.take_back() { panic("This game's birthday could be taken back.") }
  })

  if is_taken_back {
    notice.say("The letter {capital(seen.bracelet.newest().letter)} came off.")
  }
}

pub fn finish(seen: Game) {
  if not save_and_show(seen, it => it.finish()) { return }
  box.keep_own(play.current)
  record.count_medley(play.kept.size)
  show_medley()
}

pub fn show_medley() {
  letters.clear()
  chimes.play_medley(play.current.bracelet, play.current.finds)
  screen.show_stage()
}

pub fn start_over(seen: Game) {
  fresh = play.random_game()
  _ = save_and_show(seen, it => it = copy fresh)
}

pub fn grow_again(seen: Game, model: Game) {
  fresh = model.grown_again(play.random_number())
  _ = save_and_show(seen, it => it = copy fresh)
}

// Returns whether the change was made. Either way, the player gets a quiet, clear view of the game
// as it now stands.
fn save_and_show(seen: Game, make_change: pure fn(edit Game)) -> Bool {
  is_changed = play.change_as_seen(seen, make_change)
  letters.clear_and_stop_music()
  screen.show_stage()
  if not is_changed {
    notice.say("Another tab changed the game. Look, and try again.")
  }

  is_changed
}
