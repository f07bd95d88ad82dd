// Writes a find as a small number, from its age, its first charm and the steps that follow. That's
// far shorter than its letters, and unlike its place in the word list, it never changes.
import ./bracelet { Bracelet, first_charms, is_route, last_age, most_charms }
import ./game { Age, Find }

const ages = last_age + 1

// Each step is a digit in base three. They run from 1 to 3, so that 0 can mean that none is left.
const stay = 1
const clockwise = 2
const counterclockwise = 3

pub fn encode_all(grown: Bracelet, finds: [Find]) -> List<Size> {
  require grown.age() == last_age
  claim decode_all(grown, result) == finds

  var codes = List<Size>()
  for at, find in finds {
    invariant codes.size == at and every i in 0..at { stands_for(grown, codes[i], finds[i]) }

    codes.push(encode(grown, find))
  }

  codes
}

// The letters that come back may not be words.
pub fn decode_all(grown: Bracelet, codes: [Size]) -> List<Find>? {
  claim if result is some(finds) {
    finds.size == codes.size and every i, code in codes { stands_for(grown, code, finds[i]) }
  } else {
    any code in codes { not can_start(grown, code) }
  }

  var finds = List<Find>()
  for code in codes {
    if not can_start(grown, code) { return none }
    finds.push(decode(grown, code))
  }

  finds
}

fn age_of(code: Size) -> Age { code % ages }

fn start_of(code: Size) -> Size { code / ages % most_charms }

fn steps_of(code: Size) -> Size { code / ages / most_charms }

fn can_start(grown: Bracelet, code: Size) -> Bool {
  age_of(code) <= grown.age() and start_of(code) < first_charms + age_of(code)
}

spec fn stands_for(grown: Bracelet, code: Size, find: Find) -> Bool {
  can_start(grown, code)
    and find.age == age_of(code)
    and find.word.bytes == letters_along(grown.at_age(find.age), start_of(code), steps_of(code))
}

spec fn letters_along(strand: Bracelet, place: Int, steps: Size) -> [u8] {
  require 0 <= place < strand.size()
  decreases steps

  letter = u8(strand.charms[place].letter)
  if steps == 0 { return [letter] }
  [letter] + letters_along(strand, first_step(strand, place, steps), (steps - 1) / 3)
}

fn first_step(strand: Bracelet, from: Int, steps: Size) -> Int {
  require 0 <= from < strand.size() and steps > 0

  step = (steps - 1) % 3 + 1
  if step == stay { return from }
  if step == clockwise { strand.place_after(from) } else { strand.place_before(from) }
}

fn encode(grown: Bracelet, find: Find) -> Size {
  require grown.age() == last_age
  claim stands_for(grown, result, find)

  then = grown.at_age(find.age)
  route = then.route(find.word) else panic("Every find could be spelled at its age.")
  (steps_along(then, find.word, route) * most_charms + route[0]) * ages + find.age
}

fn steps_along(strand: Bracelet, word: [u8], route: [Int]) -> Size {
  proved require is_route(strand, word, route)
  claim letters_along(strand, route[0], result) == word

  [from, to, ..] = route else return 0
  later = steps_along(strand, word[1..], route[1..]) * 3
  if to == from { return later + stay }
  later + if to == strand.place_after(from) { clockwise } else { counterclockwise }
}

fn decode(grown: Bracelet, code: Size) -> Find {
  proved require can_start(grown, code)
  claim stands_for(grown, code, result)

  age = age_of(code)
  Find { word: word_along(grown.at_age(age), start_of(code), steps_of(code)), age }
}

fn word_along(strand: Bracelet, place: Int, steps: Size) -> Text {
  require 0 <= place < strand.size()
  claim result.bytes == letters_along(strand, place, steps)

  var word = ""
  word.push(strand.charms[place].letter)
  if steps > 0 {
    word += word_along(strand, first_step(strand, place, steps), (steps - 1) / 3)
  }

  word
}
