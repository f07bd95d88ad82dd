// The jewelry box as it's saved. Each bracelet is a record of its own, so damage to one spares the
// rest.
import storage
import ./game { Game }
import ./heirlooms { Entry, Row }
import ./names { Name }

const records_name = "box"

live entries = storage.records<Entry>(records_name, shows_notice: false)

pub live rows = heirlooms.listing(@entries.all)

pub live unreadable =
  @entries.unreadable.size + @entries.all.count((_, entry) => entry is :kept(_)) - @rows.size

pub live is_loading = @entries.is_loading
pub live is_unavailable = @entries.is_unavailable
pub live has_failed = @entries.has_failed

pub fn row_for(game: Game) -> Row? { @rows.first_where(row => row.heirloom.game == game) }

pub fn has_saved(game: Game) -> Bool { @entries.is_saved and row_for(game) is not none }

// Returns false, and changes nothing, if the box has this game already or can't be read.
pub fn keep(game: Game, name: Name, is_gift: Bool) -> Bool {
  await until not @is_loading
  if @is_unavailable { return false }

  row = heirlooms.admit(@entries.all, @entries.unreadable, game, name, is_gift) else return false
  @entries.set(row.id, :kept(row.heirloom))
  true
}

pub action keep_own(game: Game) {
  queue if running

  _ = await keep(game, "", false)
}

pub fn rename(id: Str, name: Name) { @entries.change(id, entry => entry.rename(name)) }

pub fn remove(id: Str) { @entries.set(id, :removed) }

// This asks the disk, since a tab may hear that a game is finished before it hears that the
// bracelet has been renamed or removed.
pub fn has_never_held(game: Game) -> Bool {
  await Storage.get_file(file_of(heirlooms.fingerprint(game))) is :missing
}

// `storage.records` can't be asked to read one record afresh, but `stet doc storage.records` says
// that it keeps each in this file.
fn file_of(id: Str) -> Text { "{records_name}/{id}" }

// Any save takes the changes that failed along with it.
pub fn save_again() {
  id = @entries.all.keys().last() else return
  @entries.change(id, _ => {})
}
