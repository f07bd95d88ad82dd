// The length of the longest medley that a game in this browser has ended with.
import storage

// As with the game in play.stet, :unsent outlasts a crash, and :local has what an earlier release
// saved.
live first_save = storage.slot("longest-medley", 0)
live saved = storage.slot("longest-medley", @first_save.value, area: :unsent)

pub live longest_medley = @saved.value

pub fn count_medley(words: Int) { @saved.change(it => it = max(it, words)) }
