// What a finished bracelet is called.
import unicode
import ./bracelet { Bracelet }

pub const most_characters = 24

// One character can have any number of accents, and a name has to fit in a link.
const most_bytes = 30 * most_characters

// An empty name stands for the default.
pub type Name = Text
  where it.size <= most_bytes
    and unicode.grapheme_count(it) <= most_characters
    and unicode.trim(it) == it

// Returns none if the name is too long.
pub fn from_typed(typed: Str) -> Name? { Name.of(unicode.trim(typed)) }

pub fn title(name: Name, bracelet: Bracelet) -> Text {
  if not name.is_empty() { return name }

  var letters = ""
  for charm in bracelet.at_age(0).charms { letters.push(charm.letter) }
  "The {letters.upper_ascii()} bracelet"
}
