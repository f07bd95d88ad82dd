// The word that's being spelled, as the places that have been tapped so far.
import ./bracelet { Bracelet, are_touching, every_route_is_found, spelling_follows_the_chain }
import ./dictionary { longest_word }

pub type Trail { pub readonly bracelet: Bracelet, pub readonly places: List<Int> = [] }
  claim every place in @places { 0 <= place < @bracelet.size() }
  // Consecutive letters come from neighboring charms, or from a repeated tap on one.
  claim every i in 1..@places.size { are_touching(@bracelet.size(), @places[i - 1], @places[i]) }
  // The claims here say 9 and not `longest_word`, so that changing the constant breaks the proof.
  claim @places.size <= 9
  claim every method { @bracelet == old @bracelet }

pub type Step = taken | too_far | no_such_charm | too_long

pub fn Trail.new(bracelet: Bracelet) -> Trail { Trail { bracelet } }

pub spec fn Trail.letters(self) -> [u8] { @places.map(place => u8(@bracelet.charms[place].letter)) }

pub fn Trail.word(self) -> Text {
  claim result.bytes == @letters()

  // Nobody taps out a word only to be told that the bracelet can't spell it.
  claim result.is_empty() or @bracelet.can_spell(result)

  proof if not @places.is_empty() { every_route_is_found(@bracelet, @letters(), @places) }
  var word = ""
  for place in @places { word.push(@bracelet.charms[place].letter) }
  word
}

pub fn Trail.can_reach(self, place: Int) -> Bool {
  spec is_near = if @places.last() is some(last) {
    are_touching(@bracelet.size(), last, place)
  } else {
    true
  }

  claim result == (0 <= place < @bracelet.size() and is_near)

  if place < 0 or place >= @bracelet.size() { return false }
  @bracelet.can_step(@places.last() else place, place)
}

pub fn Trail.tap(edit self, place: Int) -> Step {
  claim @places == if result == :taken { old @places + [place] } else { old @places }
  claim (result == :taken) == old (@can_reach(place) and @places.size < longest_word)

  if @places.size >= longest_word { return :too_long }
  if not @can_reach(place) { return :too_far }
  @places.push(place)
  :taken
}

// A key doesn't say which of two matching charms is meant, so the word moves if it has to.
pub fn Trail.type_letter(edit self, letter: u8) -> Step {
  spec typed = old @letters() + [letter]

  // As in Trail's own claim, the 9 pins `longest_word`.
  claim (result == :taken) == (typed.size <= 9 and @bracelet.can_spell(typed))
  claim if result == :taken { @letters() == typed } else { identical(self, old self) }
  claim (result == :too_long) == (typed.size > 9)
  claim (result == :no_such_charm)
    == (typed.size <= 9 and every charm in @bracelet.charms { charm.letter != letter })

  // The earlier letters stay on their charms, if a tap could have added this one.
  spec is_near = any place, charm in (old @bracelet).charms {
    charm.letter == letter and (old self).can_reach(place)
  }

  claim if is_near { @places.starts_with(old @places) }

  proof spelling_follows_the_chain(@bracelet, typed)
  if @places.size >= longest_word { return :too_long }
  if not @bracelet.can_spell([letter]) { return :no_such_charm }

  var longer = @word().into_bytes()
  longer.push(letter)
  route = @bracelet.route(longer) else return :too_far
  if not route.starts_with(@places) {
    for place, charm in @bracelet.charms {
      if charm.letter == letter and @can_reach(place) { return @tap(place) }
    }
  }

  @places = route
  :taken
}

pub fn Trail.step_back(edit self) {
  claim @places == old @places[..max(@places.size - 1, 0)]

  _ = @places.pop()
}
