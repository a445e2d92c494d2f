// The words of a line that the player types.

// What the claims mean by a typed line's words: the runs of letters, in lower case.
pub spec fn words_in(line: [u8]) -> [[u8]] {
  line.map(byte => letter_or_space(byte)).parts(' ').filter(word => word.size > 0)
}

spec fn letter_or_space(byte: u8) -> u8 {
  if byte is 'A'..='Z' { byte + 32 } else if byte is 'a'..='z' { byte } else { ' ' }
}
