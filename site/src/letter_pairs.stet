// Which letters touch on a bracelet. Trying every word with every charm in every gap would stall
// the page, so this rules most out.
import ./bracelet {
  Bracelet, Letter, are_touching, every_route_is_found, letters_touch, spelling_follows_the_chain,
}

// For each pair of bytes, this says whether the second can be tapped straight after the first.
pub type LetterPairs { pairs: List<Bool>, pub readonly bracelet: ProofOnly<Bracelet> }
  where pairs.size == 256 * 256
  claim every place in 0..@bracelet.size() { has_steps_at(@pairs, @bracelet, place) }

spec fn has_steps_at(pairs: [Bool], bracelet: Bracelet, place: Int) -> Bool {
  require pairs.size == 256 * 256 and 0 <= place < bracelet.size()

  here = bracelet.charms[place].letter
  next = (bracelet.charms.get(place + 1) else bracelet.charms[0]).letter
  pairs[pair_index(here, here)] and pairs[pair_index(here, next)] and pairs[pair_index(next, here)]
}

pub fn LetterPairs.new(bracelet: Bracelet) -> LetterPairs {
  claim result.bracelet == bracelet

  var pairs = List.filled(256 * 256, false)
  for place, charm in bracelet.charms {
    neighbor = bracelet.charms[bracelet.place_after(place)]
    pairs[pair_index(charm.letter, charm.letter)] = true
    pairs[pair_index(charm.letter, neighbor.letter)] = true
    pairs[pair_index(neighbor.letter, charm.letter)] = true
  }

  LetterPairs { pairs, bracelet: proof_only(bracelet) }
}

fn pair_index(first: u8, second: u8) -> Int { Int(first) * 256 + second }

// A new charm only adds steps to and from itself, so a word's other steps must be there already.
pub fn LetterPairs.might_open(self, word: [u8], letter: Letter) -> Bool {
  // It never rules out a word that the letter would open, in any gap.
  claim every gap: Int {
    if @bracelet.has_room_at(gap) and @bracelet.with_charm(letter, gap).can_spell(word) {
      result or @bracelet.can_spell(word)
    }
  } by {
    other_steps_were_there(@bracelet, letter, gap, word)
  }

  for i in 1..word.size {
    (from, to) = (word[i - 1], word[i])
    if from != letter and to != letter and not @pairs[pair_index(from, to)] { return false }
  }

  word.has(letter)
}

proof fn other_steps_were_there(bracelet: Bracelet, letter: Letter, gap: Int, word: [u8]) {
  require bracelet.has_room_at(gap) and bracelet.with_charm(letter, gap).can_spell(word)
  claim word.has(letter) or bracelet.can_spell(word)
  claim every i in 1..word.size {
    word[i - 1] == letter or word[i] == letter or letters_touch(bracelet, word[i - 1], word[i])
  }

  after = bracelet.with_charm(letter, gap)

  // Each step is between charms that touch, and two old charms that touch now also did before.
  spelling_follows_the_chain(after, word)

  // A route that avoids the new charm is a route on the old bracelet too.
  if after.route(word) is some(route) and not word.has(letter) {
    every_route_is_found(bracelet, word, route.map(place => old_place(place, gap)))
  }
}

// This is where a charm was before another was put in the gap.
spec fn old_place(place: Int, gap: Int) -> Int {
  if place <= gap { place } else { place - 1 }
}
