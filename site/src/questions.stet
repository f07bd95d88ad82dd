// These steps can't be undone, so they ask first.
import router
import widgets/dialog
import ./box
import ./game { Game }
import ./heirlooms { Row }
import ./moves
import ./names
import ./party
import ./play

pub fn ask_to_start_over() {
  seen = copy play.current
  is_boxed = box.has_saved(seen)
  is_sure = await dialog.confirm(
    "Begin a new bracelet?",
    detail: if is_boxed {
      "This one stays in your jewelry box."
    } else {
      "This one and its words will be gone."
    },
    accept: "Begin again",
    decline: if is_boxed { "Not yet" } else { "Keep this one" },
    is_destructive: not is_boxed,
  )
  if not is_sure { return }
  party.leave()
  moves.start_over(seen)
}

pub fn ask_to_grow_again(model: Game) {
  seen = copy play.current
  if not seen.is_finished or not box.has_saved(seen) or play.is_save_unreadable {
    is_sure = await dialog.confirm(
      "Replace your game?",
      detail: "The bracelet that you’ve been growing, and its words, will be gone.",
      accept: "Replace it",
      decline: "Keep my game",
      is_destructive: true,
    )
    if not is_sure { return }
  }

  router.push("/")
  moves.grow_again(seen, model)
}

pub fn ask_to_finish() {
  seen = copy play.current
  if play.hidden.is_empty() { return moves.finish(seen) }

  is_sure = await dialog.confirm(
    "Close the clasp for good?",
    detail: "You’d leave {play.hidden.size.with_noun("word", "words")} still hiding.",
    accept: "Close it",
    decline: "Keep looking",
  )
  if is_sure { moves.finish(seen) }
}

pub fn ask_to_remove(row: Row) {
  is_sure = await dialog.confirm(
    "Remove “{names.title(row.heirloom.name, row.heirloom.game.bracelet)}”?",
    detail: "It will be gone from your box, though any link to it will still work.",
    accept: "Remove it",
    decline: "Leave it in",
    is_destructive: true,
  )
  if is_sure { box.remove(row.id) }
}
