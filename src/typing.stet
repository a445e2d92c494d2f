// The words and marks that the player may type, and the forms that they make. Nothing here knows
// the barn or the night: command.stet says what a line means there.
import unicode
import ./lexicon

// These words send her somewhere.
const orders: List<Text> = ["ask", "face", "go", "look", "turn"]

// She overlooks these words, except in a `tell` or a `hint`, where she overlooks only "please".
const filler: List<Text> = orders + ["at", "please", "the", "to"]

const telling_marks: List<Char> = ['.', ',', ':', ';', '!', '-', '\'', '"', '‘', '’', '“', '”']

// A name has its words run together, as in "barnowl", and may be one that's in no barn.
pub type Form =
  | empty
  | left
  | right
  | behind
  | again
  | map
  | help
  | dawn
  | tell(Text?)  // with the name that follows, if any
  | hint(Text?)
  | name(Text)
  | malformed

table keyword(word: Str) -> Form? {
  "left"                                       => :left
  "right"                                      => :right
  "behind" or "back" or "round" or "around"    => :behind
  "again" or "ahead"                           => :again
  "map" or "m"                                 => :map
  "help" or "h"                                => :help
  "dawn" or "sleep" or "quit" or "q" or "exit" => :dawn
  else                                         => none
}

// Splitting a line into words drops all but its English letters, so the rest has to be meaningless.
// The left arrow key sends an escape and "[D", which isn't "d". U+FFFD is a byte that wasn't text.
pub fn is_plain(char: Char) -> Bool {
  char is 'a'..='z' | 'A'..='Z'
    or char.is_space()
    or (unicode.is_punctuation_or_symbol(char) and char != '\u{fffd}')
}

// Any other mark may be a question, or stand for another thing.
fn suits_telling(char: Char) -> Bool {
  char is 'a'..='z' | 'A'..='Z' or char.is_space() or telling_marks.has(char)
}

// What the claims mean by a typed line's words: the runs of letters, in lower case.
spec fn words_in(line: [u8]) -> [[u8]] {
  line.map(byte => letter_or_space(byte)).parts(' ').filter(word => word.size > 0)
}

spec fn letter_or_space(byte: u8) -> u8 {
  if byte is 'A'..='Z' { byte + 32 } else if byte is 'a'..='z' { byte } else { ' ' }
}

// In verse an apostrophe is part of its word. A typed one may be a quotation mark, so it parts
// words as any other mark does.
pub fn words(line: Str) -> List<Text> {
  claim result.map(word => word.bytes) == words_in(line)

  lexicon.split_words(line.replace("'", " "))
}

pub fn has_order(said: [Text]) -> Bool { said.any(word => orders.has(word)) }

// A line, read once for all that's asked of it. Its gist is the words that aren't filler, run
// together, so that "north east", "north-east" and "to the northeast" are all the same.
pub data Typed { text: Str, words: List<Text>, gist: Text }

pub fn Typed.new(text: Str) -> Typed {
  said = words(text)
  gist = said.filter(word => not filler.has(word)).join("")
  Typed { text, words: said, gist }
}

// No line has two forms, but any that has no other may be a name, so that comes last.
pub fn Typed.form(self) -> Form {
  if @text.is_blank() { return :empty }
  if @text.trim() == "?" { return :help }

  // These two don't go by the gist, since "tell her to go west" isn't about what's there.
  said = @words.filter(word => word != "please")
  if telling_form(said) is some(telling) {
    return if @text.chars.all(suits_telling) { telling } else { :malformed }
  }

  if hint_form(said) is some(hint) { return hint }

  keyword(@gist) else :name(@gist)
}

// Reads "tell [her] [SUBJECT]". The words are kept apart, so "tell here" isn't "tell her e".
fn telling_form(said: [Text]) -> Form? {
  if said is not ["tell", ..] { return none }

  subject = after_optional("her", said[1..])
  if subject.is_empty() { Form.tell(none) } else { Form.tell(try name_in(subject)) }
}

// Reads "hint [SUBJECT]".
fn hint_form(said: [Text]) -> Form? {
  // Alone, it may have spaces inside it as a keyword may, so "h int" counts. It isn't a keyword,
  // since those allow filler, and "go to hint" mustn't count.
  if said.join("") == "hint" { return Form.hint(none) }
  if said is ["hint", ..] { Form.hint(try name_in(said[1..])) } else { none }
}

// Reads a SUBJECT, which is "[about] [the] NAME".
fn name_in(subject: [Text]) -> Text? {
  name = after_optional("the", after_optional("about", subject))

  // Filler is refused, or running the words together would make "nor the ast" into "northeast".
  if name.any(word => filler.has(word)) { none } else { name.join("") }
}

fn after_optional(word: Str, said: [Text]) -> [Text] {
  if said.first() is some(first) and first == word { said[1..] } else { said }
}
