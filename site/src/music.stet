// Turns charms into chimes, words into tunes, and a childhood into a medley.
import ./bracelet { Bracelet, Serial, is_route }
import ./game { Find }

// The music is a lullaby in six-eight time, and a beat here is an eighth note.
pub const beat_length = 180ms
const beats_per_bar = 6

pub type Voice = music_box | bell | harp | knock

// The pitch is a MIDI note number, in which middle C is 60.
pub data Chime { pitch: Int, voice: Voice }

pub const refusal = Chime { pitch: 50, voice: :knock }

// These are all in C major pentatonic, so charms sound well together in any order.
const pitches = [72, 76, 79, 81, 74, 84, 67, 69, 86, 64, 88]

pub fn chime_of(serial: Serial) -> Chime {
  voice: Voice = if serial < pitches.size { :music_box } else { :bell }
  Chime { pitch: pitches[serial % pitches.size], voice }
}

pub proof fn each_charm_has_its_own_chime(one: Serial, other: Serial) {
  claim one == other or chime_of(one) != chime_of(other)
}

// This tells the page which letter of which word is sounding, and on which charm.
pub data Cue { word: Text, index: Int, serial: Serial }

// The accompaniment's notes have no cue.
pub data Note { beat: Int, chime: Chime, cue: Cue? = none }

// Each rhythm starts with its bar and ends on a strong beat.
table rhythm(letters: Int) -> List<Int> {
  3    => [0, 2, 3]
  5    => [0, 2, 3, 5, 6]
  6    => [0, 2, 3, 4, 5, 6]
  8    => [0, 2, 3, 5, 6, 7, 8, 9]
  9    => [0, 2, 3, 4, 5, 6, 7, 8, 9]
  else => List.filled_by(letters, beat => beat)
}

// Each note is the chime of the charm at that step of the route, and its cue names that charm.
pub spec fn rings_route(bracelet: Bracelet, word: Str, route: [Int], notes: [Note]) -> Bool {
  is_route(bracelet, word, route) and notes.size == route.size and every index, note in notes {
    serial = bracelet.charms[route[index]].serial
    note.chime == chime_of(serial) and note.cue == Cue { word, index, serial }
  }
}

// These notes are what you'd hear if you tapped the word out.
pub spec fn is_tune(bracelet: Bracelet, word: Str, notes: [Note]) -> Bool {
  any route: List<Int> { rings_route(bracelet, word, route, notes) }
}

pub spec fn are_one_at_a_time(notes: [Note]) -> Bool {
  every i in 1..notes.size { notes[i - 1].beat < notes[i].beat }
}

// A word that the bracelet can't spell has no notes.
pub fn tune(bracelet: Bracelet, word: Str, start: Int = 0) -> List<Note> {
  claim result.size == if bracelet.can_spell(word) { word.size } else { 0 }
  claim if bracelet.can_spell(word) { is_tune(bracelet, word, result) }
  claim are_one_at_a_time(result) and every note in result { note.beat >= start }

  // If there are several routes, it's the one that the medley lights up.
  claim if bracelet.route(word) is some(route) { rings_route(bracelet, word, route, result) }

  route = bracelet.route(word) else return []
  tune_along(bracelet, word, route, start: start)
}

pub fn tune_along(bracelet: Bracelet, word: Str, route: [Int], start: Int = 0) -> List<Note> {
  require route.size == word.size
  claim if is_route(bracelet, word, route) { rings_route(bracelet, word, route, result) }

  beats = rhythm(route.size)
  List.filled_by(route.size, index => {
    serial = bracelet.charms[route[index]].serial
    Note { beat: start + beats[index], chime: chime_of(serial), cue: Cue { word, index, serial } }
  })
}

// This is the last line of "Happy Birthday to You".
pub fn birthday_song() -> List<Note> {
  melody = [(0, 77), (1, 77), (2, 76), (4, 72), (6, 74), (8, 72)]
  melody.map(((beat, pitch)) => plucked(beat, pitch)) + [plucked(8, 48)]
}

pub spec fn melody_of(notes: [Note]) -> [Note] { notes.filter(note => note.cue is not none) }

// The notes are the tune of each of these words in turn, with nothing before, between or after.
pub spec fn are_tunes(bracelet: Bracelet, finds: [Find], notes: [Note]) -> Bool {
  last = finds.last() else return notes.is_empty()
  start = notes.size - last.word.size
  start >= 0
    and is_tune(bracelet, last.word, notes[start..])
    and are_tunes(bracelet, finds[..finds.size - 1], notes[..start])
}

// The finds that the bracelet can spell play in the order that they were found, over a harp.
pub fn medley(bracelet: Bracelet, finds: [Find]) -> List<Note> {
  // It plays exactly the found words that can still be spelled, each once and in order.
  spec lasting = finds.filter(find => bracelet.can_spell(find.word))
  claim are_tunes(bracelet, lasting, melody_of(result))

  // The notes sound in the order that they're listed, and no letter drowns out another.
  claim every i in 1..result.size { result[i - 1].beat <= result[i].beat }
  claim are_one_at_a_time(melody_of(result))

  // The accompaniment can't be mistaken for a charm.
  claim every note in result { (note.cue is none) == (note.chime.voice == :harp) }

  var notes = List<Note>(), bars = 2
  for at, find in finds.filter(find => bracelet.can_spell(find.word)) {
    invariant are_tunes(bracelet, lasting[..at], notes) and are_one_at_a_time(notes)
    invariant every note in notes { note.cue is not none and note.chime.voice != :harp }
    invariant if notes.last() is some(last) { last.beat < bars * beats_per_bar }

    notes.append(tune(bracelet, find.word, start: bars * beats_per_bar))
    if notes.last() is some(last) { bars = last.beat / beats_per_bar + 1 }
  }

  spec melody = notes
  for bar in 0..bars {
    invariant melody_of(notes) == melody

    notes.append(accompaniment(bar))
  }

  for i, pitch in closing_chord {
    invariant melody_of(notes) == melody

    notes.push(plucked(bars * beats_per_bar + i, pitch))
  }

  proof sorting_keeps_the_melody(notes, notes.sorted_by(note => note.beat))
  notes.sorted_by(note => note.beat)
}

proof fn sorting_keeps_the_melody(notes: [Note], score: [Note]) {
  require are_one_at_a_time(melody_of(notes)) and is_permutation(score, notes)
  require score.sorted((a, b) => a.beat < b.beat)
  claim melody_of(score) == melody_of(notes)

  permutation_sorted(melody_of(score), melody_of(notes), (a, b) => a.beat < b.beat)
}

// C, A minor, F and G last two bars each. The G has no third, which would clash with a charm's C.
const chords = [[48, 55, 64, 55], [45, 52, 60, 52], [41, 53, 57, 60], [43, 50, 55, 62]]
const closing_chord = [48, 55, 60, 64, 67, 72, 84]

fn accompaniment(bar: Int) -> List<Note> {
  chord = chords[bar / 2 % chords.size]
  (start, first) = (bar * beats_per_bar, bar % 2 * 2)
  [plucked(start, chord[first]), plucked(start + beats_per_bar / 2, chord[first + 1])]
}

fn plucked(beat: Int, pitch: Int) -> Note { Note { beat, chime: Chime { pitch, voice: :harp } } }
