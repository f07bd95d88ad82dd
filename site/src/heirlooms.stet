// What the jewelry box holds, and what may go in it.
import codec
import json { Json }
import sha256
import ./game { Game }
import ./names { Name }

// Arrivals are counted and not timed, since a device's clock can go back.
pub data Heirloom { game: Game, name: Name, is_gift: Bool, arrival: Int } where game.is_finished

// A removal leaves a mark, or a finished game that's still on the stage would go in again.
pub type Entry = kept(Heirloom) | removed
pub Entry is Json

pub fn Entry.rename(edit self, name: Name) {
  claim if old self is :kept(was) {
    self == Entry.kept(Heirloom { ..was, name })
  } else {
    self == Entry.removed
  }

  if edit self is :kept(heirloom) { heirloom.name = name }
}

pub data Row { key id: Text, heirloom: Heirloom }

// An entry is saved under this, so two tabs that keep the same game write the same entry. Saved
// boxes are checked against it, so it mustn't change.
pub fn fingerprint(game: Game) -> Text {
  charms = game.bracelet.charms.map(charm => "{charm.serial}{Char(charm.letter)}").join("")
  finds = game.finds.map(find => "{find.age}{find.word}").join("")
  codec.hex(sha256.sha256("{game.seed} {charms} {finds}")[..16])
}

// Damage can leave a game that keeps to the rules, but isn't the one that was played.
fn is_intact(row: Row) -> Bool { row.id.starts_with(fingerprint(row.heirloom.game)) }

pub fn listing(entries: Map<Text, Entry>) -> List<Row> {
  claim every row: Row {
    result.has(row) == (entries.get(row.id) == Entry.kept(row.heirloom) and is_intact(row))
  }

  claim every i in 1..result.size { result[i - 1].heirloom.arrival >= result[i].heirloom.arrival }

  var rows = List<Row>()
  for id, entry in entries {
    invariant every row: Row {
      rows.has(row) == (entries.get(row.id) == Entry.kept(row.heirloom) and not _rest.has(row.id))
    }

    if entry is :kept(heirloom) { rows.push(Row { id, heirloom }) }
  }

  rows.filter(is_intact).sorted_by(row => (row.heirloom.arrival, row.id[..])).reversed()
}

// Returns the row to save, or none if the box has this game already. `unreadable` has the ids of
// the saved entries that are missing from `entries`.
pub fn admit(
  entries: Map<Text, Entry>,
  unreadable: [Text],
  game: Game,
  name: Name,
  is_gift: Bool,
) -> Row? {
  require game.is_finished
  claim (result is none) == any row in listing(entries) { row.heirloom.game == game }
  claim if result is some(row) {
    is_intact(row)
      and row.heirloom == Heirloom { game, name, is_gift, arrival: row.heirloom.arrival }
  }

  claim if result is some(row) {
    every other in listing(entries) { other.heirloom.arrival < row.heirloom.arrival }
  }

  // It never takes the place of another bracelet, even one that's damaged.
  claim if result is some(row) {
    entries.get(row.id) is not some(:kept(_)) and not unreadable.has(row.id)
  }

  rows = listing(entries)
  if rows.any(row => row.heirloom.game == game) { return none }

  var id = fingerprint(game)
  while entries.get(id) is some(:kept(_)) or unreadable.has(id) { id += "+" }

  latest = rows.first()?.heirloom.arrival else 0
  Row { id, heirloom: Heirloom { game, name, is_gift, arrival: latest + 1 } }
}
