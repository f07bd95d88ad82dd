// The built-in list of words.
import ./bracelet { Bracelet }

pub const shortest_word = 3
pub const longest_word = 9

const word_file: Str = embed "words.txt"

// These are in alphabetical order. Removing one would make any saved game that has it unreadable.
pub const words: List<Text> = word_file.words().list().map(word => Text(word))

fn are_in_order(list: [Text]) -> Bool {
  every i in 1..list.size { list[i - 1] < list[i] }
}

const is_in_order: Bool = are_in_order(words)

// Every find is looked up each time that a saved game is read, so this has to be quick.
pub fn is_word(text: Str) -> Bool {
  claim result == words.has(text)
  claim never panics
  claim terminates

  prove is_in_order
  look_up(words, text)
}

fn look_up(list: [Text], text: Str) -> Bool {
  proved require are_in_order(list)
  claim result == list.has(text)

  list.get(list.partition_point(word => word < text)) == text
}

pub fn words_on(bracelet: Bracelet) -> List<Text> { words.filter(word => bracelet.can_spell(word)) }
