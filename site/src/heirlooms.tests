import ./game { Find }
import ./helpers { finished_with, game_with, tea_childhood }

fn keep(
  edit entries: Map<Text, Entry>,
  game: Game,
  name: Name = "",
  unreadable: [Text] = [],
) -> Bool {
  row = admit(entries, unreadable, game, name, false) else return false
  entries[row.id] = :kept(row.heirloom)
  true
}

expect fingerprint(tea_childhood()) == "f7ba15d3b73898b1ad322170a66f0c66"

test "the box lists each game once, latest first, through any keeps and removals" (
  steps: List<(Bool, u8)>,
) {
  var entries = Map<Text, Entry>(), expected = List<u32>()
  for (is_keep, number) in steps {
    seed = u32(number % 4)
    if is_keep {
      expect keep(edit entries, tea_childhood(seed: seed), name: "{number}") != expected.has(seed)
      if not expected.has(seed) { expected.insert(0, seed) }
    } else {
      entries[fingerprint(tea_childhood(seed: seed))] = :removed
      expected.retain(other => other != seed)
    }
  }

  expect listing(entries).map(row => row.heirloom.game.seed) == expected
}

test "a game with one more find, or with its finds in another order or year, is another game" {
  first = tea_childhood()
  var finds = copy first.finds, entries = Map<Text, Entry>()
  match each(0..3) {
    0 => finds.push(Find { word: "tee", age: 18 })
    1 => finds.swap(0, 1)
    else => finds[4].age = 3
  }

  expect keep(edit entries, first) and keep(edit entries, finished_with(first.bracelet, finds))
  expect listing(entries).size == 2
}

test "a damaged bracelet isn't listed, and a good copy goes in beside it" {
  id = fingerprint(tea_childhood())
  altered = Heirloom { game: tea_childhood(seed: 2), name: "", is_gift: false, arrival: 1 }
  var entries = Map<Text, Entry>(), unreadable = List<Text>()
  if each(false, true) { entries[id] = :kept(altered) } else { unreadable.push(id) }
  expect listing(entries).is_empty()
  expect keep(edit entries, tea_childhood(), unreadable: unreadable)
  expect listing(entries).map(row => row.id) == [id + "+"]
}

test "an entry isn't read if its game is unfinished" {
  heirloom = Heirloom { game: tea_childhood(), name: "", is_gift: false, arrival: 1 }
  saved = json.encode(Entry.kept(heirloom))
  expect json.try_decode<Entry>(saved) == Entry.kept(heirloom)
  unfinished = saved.replace(json.encode(heirloom.game), json.encode(game_with("tea")))
  expect json.try_decode<Entry>(unfinished) is none
}
