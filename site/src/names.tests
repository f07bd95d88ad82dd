import ./helpers { strung }

test "a bracelet is called after its first three charms, wherever they've got to" {
  bracelet = strung("tea").with_charm('x', 0)
  expect title("", bracelet) == "The TEA bracelet" and title("Gran's", bracelet) == "Gran's"
}

expect from_typed("  Zoë & 美咲 #1?  ") == "Zoë & 美咲 #1?"
expect from_typed(each("", "   ", "\u{3000}\u{a0}")) == ""

test "a name has up to 24 characters in any script, not counting the spaces around it" {
  character = each("a", "美", "𠮷", "e\u{308}", "कि", "ש", "🇳🇿", "👨‍👩‍👧‍👦")
  expect from_typed(" {character.repeat(24)} ") == character.repeat(24)
  expect from_typed(character.repeat(25)) is none
}

expect from_typed("e" + "\u{308}".repeat(360)) is none
