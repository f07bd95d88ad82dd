// The built-in list of words.
import ./bracelet { Bracelet }

pub const shortest_word = 3
pub const longest_word = 9

const word_file: Str = embed "words.txt"

// These are in alphabetical order.
pub const words: List<Text> = word_file.words().list().map(word => Text(word))

pub fn is_word(text: Str) -> Bool { words.has(text) }

pub fn words_on(bracelet: Bracelet) -> List<Text> { words.filter(word => bracelet.can_spell(word)) }
