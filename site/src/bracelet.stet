// The loop of charms, and which words can be spelled by stepping around it.
import bytes { Bytes }
import json { Json }

pub const first_charms = 3
pub const last_age = 18
pub const most_charms = first_charms + last_age

pub type Letter = u8 where 'a' <= it <= 'z'

pub fn capital(letter: u8) -> Text { "{Char(letter)}".upper_ascii() }

// Charms are numbered in the order that they were given, which decides their shape and chime.
pub type Serial = Int where 0 <= it < most_charms

pub data Charm { key serial: Serial, letter: Letter }
pub Charm is Json

// The charms are listed clockwise, and a charm's index is its "place". The last place is next to
// the first. Gap n is the stretch of chain that follows place n.
pub type Bracelet { pub readonly charms: List<Charm> }
  claim first_charms <= @charms.size <= most_charms
  claim every charm in @charms { charm.serial < @charms.size }
  // allow(slow-guard): A bracelet has 21 charms at most.
  claim every later in 0..@charms.size {
    every earlier in 0..later { @charms[earlier].serial != @charms[later].serial }
  }

pub Bracelet is Json, Bytes

pub fn Bracelet.new(first: Letter, second: Letter, third: Letter) -> Bracelet {
  Bracelet {
    charms: [
      Charm { serial: 0, letter: first },
      Charm { serial: 1, letter: second },
      Charm { serial: 2, letter: third },
    ],
  }
}

pub fn Bracelet.size(self) -> Int { @charms.size }

pub fn Bracelet.age(self) -> Int { @charms.size - first_charms }

pub fn Bracelet.has_room_at(self, gap: Int) -> Bool { @age() < last_age and 0 <= gap < @size() }

// This is the only way that a bracelet grows.
pub fn Bracelet.with_charm(self, letter: Letter, gap: Int) -> Bracelet {
  require @has_room_at(gap)
  claim result.size() == @size() + 1
  claim result.charms[gap + 1].letter == letter

  // Old charms never change order: without the new one, it's the same bracelet.
  claim result.charms[..gap + 1] + result.charms[gap + 2..] == @charms

  var charms = copy @charms
  charms.insert(gap + 1, Charm { serial: @charms.size, letter })
  Bracelet { charms }
}

pub fn Bracelet.newest(self) -> Charm {
  claim @charms.has(result) and result.serial == @size() - 1

  proof if @charms.all(charm => charm.serial < @size() - 1) {
    pigeonhole_in_range(@charms, charm => charm.serial, 0, @size() - 1)
  }

  @charms.max_by(charm => charm.serial) else panic("A bracelet always has charms.")
}

// Returns the bracelet as it was at this age.
pub fn Bracelet.at_age(self, age: Int) -> Bracelet {
  require 0 <= age <= @age()
  claim result.age() == age

  size = first_charms + age
  proof pigeonhole_in_range(
    @charms.filter(charm => charm.serial < size),
    charm => charm.serial,
    0,
    size,
  )
  proof pigeonhole_in_range(
    @charms.filter(charm => charm.serial >= size),
    charm => charm.serial,
    size,
    @size(),
  )
  Bracelet { charms: @charms.filter(charm => charm.serial < size) }
}

pub proof fn a_birthday_leaves_the_past_alone(bracelet: Bracelet, letter: Letter, gap: Int) {
  claim bracelet.at_age(bracelet.age()) == bracelet
  claim if bracelet.has_room_at(gap) {
    every age in 0..=bracelet.age() {
      bracelet.with_charm(letter, gap).at_age(age) == bracelet.at_age(age)
    }
  }
}

pub proof fn going_back_leaves_the_past_alone(bracelet: Bracelet, age: Int) {
  require 0 <= age <= bracelet.age()
  claim every earlier in 0..=age {
    bracelet.at_age(age).at_age(earlier) == bracelet.at_age(earlier)
  } by {
    filtering_twice(bracelet.charms, first_charms + age, first_charms + earlier)
  }
}

proof fn filtering_twice(charms: [Charm], more: Int, fewer: Int) {
  require fewer <= more
  claim charms.filter(charm => charm.serial < more).filter(charm => charm.serial < fewer)
    == charms.filter(charm => charm.serial < fewer)

  if not charms.is_empty() { filtering_twice(charms[1..], more, fewer) }
}

pub proof fn a_year_ago_lacks_only_the_newest(bracelet: Bracelet) {
  require bracelet.age() > 0
  claim bracelet.at_age(bracelet.age() - 1).charms
    == bracelet.charms.filter(charm => charm != bracelet.newest())
}

pub fn Bracelet.place_after(self, place: Int) -> Int {
  if place == @size() - 1 { 0 } else { place + 1 }
}

pub fn Bracelet.place_before(self, place: Int) -> Int {
  if place == 0 { @size() - 1 } else { place - 1 }
}

pub fn Bracelet.can_step(self, from: Int, to: Int) -> Bool {
  require 0 <= from < @size() and 0 <= to < @size()
  claim result == are_touching(@size(), from, to)

  to == from or to == @place_after(from) or to == @place_before(from)
}

// The two places are the same, or side by side, or at the two ends of the list.
pub spec fn are_touching(size: Int, a: Int, b: Int) -> Bool {
  -1 <= a - b <= 1 or a - b == size - 1 or b - a == size - 1
}

// The rule of spelling: tapping these places gives the word, and no tap skips over a charm.
pub spec fn is_route(bracelet: Bracelet, word: [u8], route: [Int]) -> Bool {
  route.size == word.size
    and word.size > 0
    and (every i in 0..route.size {
      0 <= route[i] < bracelet.size() and bracelet.charms[route[i]].letter == word[i]
    })
    and (every i in 1..route.size { are_touching(bracelet.size(), route[i - 1], route[i]) })
}

// If a letter is on several charms, each of them is tried.
pub fn Bracelet.can_spell(self, word: [u8]) -> Bool {
  claim result == any start in 0..@size() { @can_spell_from(start, word) }

  for start in 0..@size() {
    if @can_spell_from(start, word) { return true }
  }

  false
}

fn Bracelet.can_spell_from(self, start: Int, word: [u8]) -> Bool {
  require 0 <= start < @size()

  if word.is_empty() or @charms[start].letter != word[0] { return false }
  word.size == 1
    or @can_spell_from(start, word[1..])
    or @can_spell_from(@place_after(start), word[1..])
    or @can_spell_from(@place_before(start), word[1..])
}

// This is slower than `can_spell`. It's for checking a saved game, where a claim can't recurse.
pub fn Bracelet.can_spell_without_recursion(self, word: [u8]) -> Bool {
  claim result == @can_spell(word)

  var can_start = List.filled(@size(), true)
  for at, letter in reverse word {
    invariant can_start.size == @size() and every place in 0..@size() {
      can_start[place] == (at == word.size or @can_spell_from(place, word[at..]))
    }

    can_start = List.filled_by(@size(), place => {
      @charms[place].letter == letter
        and (can_start[place] or can_start[@place_after(place)] or can_start[@place_before(place)])
    })
  }

  not word.is_empty() and can_start.has(true)
}

// Returns the places to tap for a word.
pub fn Bracelet.route(self, word: [u8]) -> List<Int>? {
  claim (result is not none) == @can_spell(word)
  claim if result is some(route) { is_route(self, word, route) }

  for start in 0..@size() {
    if @can_spell_from(start, word) { return @route_from(start, word) }
  }

  none
}

fn Bracelet.route_from(self, start: Int, word: [u8]) -> List<Int> {
  proved require 0 <= start < @size() and @can_spell_from(start, word)
  claim is_route(self, word, result) and result[0] == start

  if word.size == 1 { return [start] }

  rest = word[1..]
  var next = start
  if not @can_spell_from(next, rest) { next = @place_after(start) }
  if not @can_spell_from(next, rest) { next = @place_before(start) }
  [start] + @route_from(next, rest)
}

// Returns the gaps that a route crosses, once each.
pub fn Bracelet.gaps_along(self, route: [Int]) -> List<Int> {
  var gaps = List<Int>()
  for i in 1..route.size {
    (from, to) = (route[i - 1], route[i])
    gap = if to == @place_after(from) { from } else { to }
    if from != to and not gaps.has(gap) { gaps.push(gap) }
  }

  gaps
}

// The search misses nothing: a word that can be tapped out in any way counts as spellable.
pub proof fn every_route_is_found(bracelet: Bracelet, word: [u8], route: [Int]) {
  require is_route(bracelet, word, route)
  claim bracelet.can_spell_from(route[0], word)
  claim bracelet.can_spell(word)

  if word.size > 1 { every_route_is_found(bracelet, word[1..], route[1..]) }
}

// These two letters are on one charm, or on two that touch.
pub spec fn letters_touch(bracelet: Bracelet, first: u8, second: u8) -> Bool {
  any from, one in bracelet.charms {
    any to, other in bracelet.charms {
      one.letter == first and other.letter == second and are_touching(bracelet.size(), from, to)
    }
  }
}

pub spec fn follows_the_chain(bracelet: Bracelet, word: [u8]) -> Bool {
  (every letter in word {
    any charm in bracelet.charms { charm.letter == letter }
  }) and (every i in 1..word.size { letters_touch(bracelet, word[i - 1], word[i]) })
}

pub proof fn spelling_follows_the_chain(bracelet: Bracelet, word: [u8]) {
  claim if bracelet.can_spell(word) { follows_the_chain(bracelet, word) }

  if bracelet.route(word) is some(route) { prove is_route(bracelet, word, route) }
}
