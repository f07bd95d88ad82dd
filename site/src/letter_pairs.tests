import ./dictionary
import ./helpers { strung }

test "the shortcut rules out no word that a charm would open" {
  set_time_limit(120s)
  bracelet = strung(each("tea", "banter", "streamdolinepastewob"))
  letter = Letter(each('a'..='z'))
  pairs = LetterPairs(bracelet)
  ruled_out = dictionary.words.filter(
    word => not pairs.might_open(word, letter) and not bracelet.can_spell(word)
  )
  for gap in 0..bracelet.size() {
    after = bracelet.with_charm(letter, gap)
    expect ruled_out.first_where(word => after.can_spell(word)) is none
  }
}

test "a word may cross the gap that closes a long bracelet, either way, or have its charm there" {
  pairs = LetterPairs(strung("atqqqqqqqqqqqqqqqqqc"))
  expect pairs.might_open("cats", 's') and pairs.might_open("tack", 'k')
  expect pairs.might_open("coat", 'o')
}

// The claim would allow a shortcut that ruled nothing out.
test "the shortcut rules out a word that lacks the letter, or needs another missing step" {
  expect not LetterPairs(strung("stare")).might_open(each("star", "toast"), 'o')
}
