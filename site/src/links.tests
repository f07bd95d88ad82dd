import ./dictionary
import ./helpers { strung }

test "the shortcut rules out no word that a charm would open" {
  set_time_limit(120s)
  strand = strung(each("tea", "banter", "streamdolinepastewob"))
  letter = Letter(each('e', 'l', 's', 'z'))
  links = Links(strand)
  for gap in 0..min(strand.size(), 6) {
    for word in dictionary.words_on(strand.with_charm(letter, gap)) {
      expect strand.can_spell(word) or links.might_open(word, letter)
    }
  }
}
