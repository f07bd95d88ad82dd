import ./helpers { strung }

test "the list is sorted, has no repeats, and has only words that charms could spell" {
  expect words.size > 9000
  for i in 1..words.size { expect words[i - 1] < words[i] }
  for word in words {
    expect shortest_word <= word.size <= longest_word
    expect word.bytes.all(letter => letter is 'a'..='z')
  }
}

expect words.all(word => is_word(word)) and not is_word(each("a", "zzzz"))
expect is_word("banana") and not is_word("banan") and not is_word("")
expect words_on(strung("tea")) == ["ate", "eat", "tat", "tea", "tee"]
expect words_on(strung("ban")) == ["baa", "ban", "banana", "naan", "nab", "nana"]
expect words_on(strung("xyz")).is_empty()
expect is_word(each("status", "toddle", "app", "apps", "natter", "oaten", "rater", "tsetse"))
