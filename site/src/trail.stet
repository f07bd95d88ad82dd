// The word that's being spelled, as the places that have been tapped so far.
import ./bracelet { Bracelet, are_touching }
import ./dictionary { longest_word }

pub type Trail { pub readonly bracelet: Bracelet, pub readonly places: List<Int> = [] }
  claim every place in @places { 0 <= place < @bracelet.size() }
  // Consecutive letters come from neighboring charms, or from a repeated tap on one.
  claim every i in 1..@places.size { are_touching(@bracelet.size(), @places[i - 1], @places[i]) }

pub type Step = taken | too_far | no_such_charm | too_long

pub fn Trail.new(bracelet: Bracelet) -> Trail { Trail { bracelet } }

pub fn Trail.word(self) -> Text {
  @places.map(place => "{Char(@bracelet.charms[place].letter)}").join("")
}

pub fn Trail.can_reach(self, place: Int) -> Bool {
  spec is_near = if @places.last() is some(last) {
    are_touching(@bracelet.size(), last, place)
  } else {
    true
  }

  claim result == (0 <= place < @bracelet.size() and is_near)

  if place < 0 or place >= @bracelet.size() { return false }
  @bracelet.can_step(@places.last() else place, place)
}

pub fn Trail.tap(edit self, place: Int) -> Step {
  claim @places == if result == :taken { old @places + [place] } else { old @places }
  claim (result == :taken) == old (@can_reach(place) and @places.size < longest_word)

  if @places.size >= longest_word { return :too_long }
  if not @can_reach(place) { return :too_far }
  @places.push(place)
  :taken
}

// A key doesn't say which of two matching charms is meant, so the earlier letters may move too.
pub fn Trail.type_letter(edit self, letter: u8) -> Step {
  if @places.size >= longest_word { return :too_long }
  if not @bracelet.can_spell([letter]) { return :no_such_charm }

  var longer = @word().into_bytes()
  longer.push(letter)
  @places = @bracelet.route(longer) else return :too_far
  :taken
}

pub fn Trail.step_back(edit self) { _ = @places.pop() }
