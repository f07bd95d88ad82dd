// Trying every word with every charm in every gap would stall the page, so this rules most out.
import ./bracelet { Bracelet, Letter }

// For each pair of bytes, this says whether the second can be tapped straight after the first.
pub type Links { pairs: List<Bool> } where pairs.size == 256 * 256

pub fn Links.new(bracelet: Bracelet) -> Links {
  var pairs = List.filled(256 * 256, false)
  for place, charm in bracelet.charms {
    neighbor = bracelet.charms[bracelet.place_after(place)]
    pairs[pair_index(charm.letter, charm.letter)] = true
    pairs[pair_index(charm.letter, neighbor.letter)] = true
    pairs[pair_index(neighbor.letter, charm.letter)] = true
  }

  Links { pairs }
}

fn pair_index(first: u8, second: u8) -> Int { Int(first) * 256 + second }

// A new charm only adds steps to and from itself, so a word's other steps must be there already.
pub fn Links.might_open(self, word: [u8], letter: Letter) -> Bool {
  for i in 1..word.size {
    (from, to) = (word[i - 1], word[i])
    if from != letter and to != letter and not @pairs[pair_index(from, to)] { return false }
  }

  word.has(letter)
}
