// The words of a line that the player types.
import ./lexicon

// These words send her somewhere.
pub const orders: List<Text> = ["ask", "face", "go", "look", "turn"]

// What the claims mean by a typed line's words: the runs of letters, in lower case.
spec fn words_in(line: [u8]) -> [[u8]] {
  line.map(byte => letter_or_space(byte)).parts(' ').filter(word => word.size > 0)
}

spec fn letter_or_space(byte: u8) -> u8 {
  if byte is 'A'..='Z' { byte + 32 } else if byte is 'a'..='z' { byte } else { ' ' }
}

// In verse an apostrophe is part of its word. A typed one may be a quotation mark, so it parts
// words as any other mark does.
pub fn words(line: Str) -> List<Text> {
  claim result.map(word => word.bytes) == words_in(line)

  lexicon.split_words(line.replace("'", " "))
}

pub fn is_order(line: Str) -> Bool { words(line).any(word => orders.has(word)) }
