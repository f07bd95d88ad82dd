import ./bracelet { Bracelet }

// Returns a bracelet that has these letters, clockwise.
pub fn strung(letters: Str) -> Bracelet {
  var strand = Bracelet(letters[0], letters[1], letters[2])
  for place in 3..letters.size { strand = strand.with_charm(letters[place], place - 1) }
  strand
}
