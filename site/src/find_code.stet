// Writes a find as a small number, from its age, its first charm and the steps that follow. That's
// far shorter than its letters, and unlike its place in the word list, it never changes.
import ./bracelet { Bracelet, first_charms, is_route, last_age, most_charms }
import ./game { Age, Find }

const ages = last_age + 1

// Each step is a digit in base three. They run from 1 to 3, so that 0 can mean that none is left.
const stay = 1
const clockwise = 2
const counterclockwise = 3

pub fn encode_all(bracelet: Bracelet, finds: [Find]) -> List<Size> {
  require bracelet.age() == last_age
  claim decode_all(bracelet, result) == finds

  var codes = List<Size>()
  for at, find in finds {
    invariant codes.size == at and every i in 0..at { stands_for(bracelet, codes[i], finds[i]) }

    codes.push(encode(bracelet, find))
  }

  codes
}

// The letters that come back may not be words.
pub fn decode_all(bracelet: Bracelet, codes: [Size]) -> List<Find>? {
  claim if result is some(finds) {
    finds.size == codes.size and every i, code in codes { stands_for(bracelet, code, finds[i]) }
  } else {
    any code in codes { not can_start(bracelet, code) }
  }

  var finds = List<Find>()
  for code in codes {
    if not can_start(bracelet, code) { return none }
    finds.push(decode(bracelet, code))
  }

  finds
}

fn age_of(code: Size) -> Age { code % ages }

fn start_of(code: Size) -> Size { code / ages % most_charms }

fn steps_of(code: Size) -> Size { code / ages / most_charms }

fn can_start(bracelet: Bracelet, code: Size) -> Bool {
  age_of(code) <= bracelet.age() and start_of(code) < first_charms + age_of(code)
}

spec fn stands_for(bracelet: Bracelet, code: Size, find: Find) -> Bool {
  can_start(bracelet, code)
    and find.age == age_of(code)
    and find.word.bytes == letters_along(bracelet.at_age(find.age), start_of(code), steps_of(code))
}

spec fn letters_along(bracelet: Bracelet, place: Int, steps: Size) -> [u8] {
  require 0 <= place < bracelet.size()
  decreases steps

  letter = u8(bracelet.charms[place].letter)
  if steps == 0 { return [letter] }
  [letter] + letters_along(bracelet, first_step(bracelet, place, steps), (steps - 1) / 3)
}

fn first_step(bracelet: Bracelet, from: Int, steps: Size) -> Int {
  require 0 <= from < bracelet.size() and steps > 0

  step = (steps - 1) % 3 + 1
  if step == stay { return from }
  if step == clockwise { bracelet.place_after(from) } else { bracelet.place_before(from) }
}

fn encode(bracelet: Bracelet, find: Find) -> Size {
  require bracelet.age() == last_age
  claim stands_for(bracelet, result, find)

  then = bracelet.at_age(find.age)
  route = then.route(find.word) else panic("Every find could be spelled at its age.")
  (steps_along(then, find.word, route) * most_charms + route[0]) * ages + find.age
}

fn steps_along(bracelet: Bracelet, word: [u8], route: [Int]) -> Size {
  proved require is_route(bracelet, word, route)
  claim letters_along(bracelet, route[0], result) == word

  [from, to, ..] = route else return 0
  later = steps_along(bracelet, word[1..], route[1..]) * 3
  if to == from { return later + stay }
  later + if to == bracelet.place_after(from) { clockwise } else { counterclockwise }
}

fn decode(bracelet: Bracelet, code: Size) -> Find {
  proved require can_start(bracelet, code)
  claim stands_for(bracelet, code, result)

  age = age_of(code)
  Find { word: word_along(bracelet.at_age(age), start_of(code), steps_of(code)), age }
}

fn word_along(bracelet: Bracelet, place: Int, steps: Size) -> Text {
  require 0 <= place < bracelet.size()
  claim result.bytes == letters_along(bracelet, place, steps)

  var word = ""
  word.push(bracelet.charms[place].letter)
  if steps > 0 {
    word += word_along(bracelet, first_step(bracelet, place, steps), (steps - 1) / 3)
  }

  word
}
