// Writes a find as a small number, from its age, its first charm and the steps that follow. That's
// far shorter than its letters, and unlike its place in the word list, it never changes.
import ./bracelet { Bracelet, is_route, last_age, most_charms }
import ./game { Find }

const ages = last_age + 1

// Each step is a digit in base three. They run from 1 to 3, so that 0 can mean that none is left.
const stay = 1
const clockwise = 2
const counterclockwise = 3

pub fn encode(grown: Bracelet, find: Find) -> Size {
  require grown.age() == last_age
  claim decode(grown, result) == find

  then = grown.at_age(find.age)
  route = then.route(find.word) else panic("Every find could be spelled at its age.")
  (steps_along(then, find.word, route) * most_charms + route[0]) * ages + find.age
}

// The letters that come back may not be a word.
pub fn decode(grown: Bracelet, code: Size) -> Find? {
  (age, start, steps) = (code % ages, code / ages % most_charms, code / ages / most_charms)
  if age > grown.age() { return none }

  then = grown.at_age(age)
  if start >= then.size() { return none }
  Find { word: try letters_along(then, start, steps).utf8(), age }
}

fn steps_along(strand: Bracelet, word: [u8], route: [Int]) -> Size {
  proved require is_route(strand, word, route)
  claim letters_along(strand, route[0], result) == word

  [from, to, ..] = route else return 0
  step = if to == from { stay } else if to == strand.place_after(from) { clockwise } else { counterclockwise }
  steps_along(strand, word[1..], route[1..]) * 3 + step
}

fn letters_along(strand: Bracelet, place: Int, steps: Size) -> List<u8> {
  require 0 <= place < strand.size()

  letter = u8(strand.charms[place].letter)
  if steps == 0 { return [letter] }

  later = (steps - 1) / 3
  step = steps - later * 3
  next = if step == stay { place } else if step == clockwise { strand.place_after(place) } else { strand.place_before(place) }
  [letter] + letters_along(strand, next, later)
}
