// Understands what the player types.
import unicode
import ./barn { Direction }
import ./night { Night }
import ./script { Echo }
import ./typing

pub type Command =
  | face(Direction)
  | tell(Direction)
  | nothing_to_tell
  | map
  | help
  | hint
  | hint_about(Direction)
  | dawn
  | missing_word(Echo)
  | unknown

const filler: List<Text> = typing.orders + ["at", "please", "the", "to"]

const telling_marks: List<Char> = ['.', ',', ':', ';', '!', '-', '\'', '"', '‘', '’', '“', '”']

const compass_points = 8

// Turns clockwise from the last compass point that she faced. She wakes facing north.
fn turned(night: Night, points: Int) -> Direction {
  bearing = night.faced.last_where(direction => direction.level == :wall) else Direction.north
  Direction.all[(Int(bearing) + points).floor_mod(compass_points)]
}

// She carries on round from where she is, so what she was too shy to ask comes last.
fn her_choice(night: Night) -> Direction? {
  last = night.faced.last().map(direction => Int(direction)) else -1
  choices = night.unasked().filter(direction => not night.is_shy_of(direction))
  choices.first_where(direction => Int(direction) > last) else choices.first()
}

// Joining the words makes "north east", "north-east" and "northeast" the same.
fn gist(line: Str) -> Text {
  typing.words(line).filter(each => not filler.has(each)).join("")
}

// Returns the direction that has this name, or whose thing has.
fn named(word: Str, night: Night) -> Direction? {
  for spot in night.barn.spots {
    names = [spot.direction.name, spot.direction.short, spot.thing.name.replace(" ", "")]
    if names.has(word) { return spot.direction }
  }

  match word {
    "above" => :up
    "below" => :down
    else => none
  }
}

// Returns the words that count in a `tell` or a `hint`. They're kept apart, so "tell here" isn't
// "tell her e". Other filler counts, since "tell her to go west" isn't about what's there.
fn request_words(line: Str) -> List<Text> { typing.words(line).filter(each => each != "please") }

fn after_optional(word: Str, said: [Text]) -> [Text] {
  if said.first() is some(first) and first == word { said[1..] } else { said }
}

// Returns the direction that these words name, after an optional "about" and an optional "the".
fn subject_direction(subject: [Text], night: Night) -> Direction? {
  name = after_optional("the", after_optional("about", subject))
  if name.any(each => filler.has(each)) { none } else { named(name.join(""), night) }
}

// `subject` is whatever follows "tell" or "tell her".
fn telling(subject: [Text], night: Night) -> Command {
  claim result is not :missing_word(_)
  claim if result is :tell(direction) { night.is_ready(direction) }

  // A thing that's named is told just if it's ready, and any other gets one and the same refusal.
  claim if not subject.is_empty() and subject_direction(subject, night) is some(direction) {
    result == if night.is_ready(direction) { Command.tell(direction) } else { :nothing_to_tell }
  }

  candidates: List<Direction> = if subject.is_empty() {
    night.answered.filter_map(blank => blank.source)
  } else {
    [subject_direction(subject, night) else return :unknown]
  }

  direction = candidates.last_where(each => night.is_ready(each)) else return :nothing_to_tell
  :tell(direction)
}

// Returns the blank that has stood for this word tonight, in any of its spellings.
fn blank_for(word: Str, night: Night) -> Echo? {
  claim every shown in night.script.lines {
    if shown is :echo(echo) and echo.is_blank() {
      every spelling in echo.pair.spellings() {
        if gist(spelling) == word { result is not none }
      }
    }
  }

  night.script.blanks().first_where(blank => blank.pair.spellings().any(each => gist(each) == word))
}

// Splitting a line into words drops all but its English letters, so the rest has to be meaningless.
// The left arrow key sends an escape and "[D", which isn't "d". U+FFFD is a byte that wasn't text.
fn is_plain(char: Char) -> Bool {
  char is 'a'..='z' | 'A'..='Z'
    or char.is_space()
    or (unicode.is_punctuation_or_symbol(char) and char != '\u{fffd}')
}

// Any other mark may be a question, or stand for another thing.
fn suits_telling(char: Char) -> Bool {
  char is 'a'..='z' | 'A'..='Z' or char.is_space() or telling_marks.has(char)
}

// Whether the line is these words, in any case, with any spaces and punctuation between them.
spec fn is_typing_of(line: Str, answer: Str) -> Bool {
  line.chars.all(is_plain) and typing.words(line) == typing.words(answer)
}

fn is_name_of(words: [Text], direction: Direction, night: Night) -> Bool {
  named(words.join(""), night) == direction
}

spec fn is_about(said: [Text], direction: Direction, night: Night) -> Bool {
  is_name_of(said, direction, night)
    or (said is ["about" | "the", ..] and is_name_of(said[1..], direction, night))
    or (said is ["about", "the", ..] and is_name_of(said[2..], direction, night))
}

// Whether these are just the words of a telling, which names this direction or none.
spec fn is_telling(words: [Text], direction: Direction, night: Night) -> Bool {
  said = words.filter(word => word != "please")
  match said {
    ["tell"] | ["tell", "her"] => true
    ["tell", "her", ..] => is_about(said[2..], direction, night)
    ["tell", ..] => is_about(said[1..], direction, night)
    else => false
  }
}

spec fn has_only_telling_marks(line: Str) -> Bool {
  line.chars.all(char => {
    char is 'a'..='z' | 'A'..='Z' | '.' | ',' | ':' | ';' | '!' | '-'
      or char is '\'' | '‘' | '’' | '"' | '“' | '”'
      or char.is_space()
  })
}

pub fn parse(line: Str, night: Night) -> Command {
  // Once a blank has been shown, each spelling of its word is an answer and nothing else.
  claim every shown in night.script.lines {
    if shown is :echo(echo) and echo.is_blank() {
      every spelling in echo.pair.spellings() {
        if is_typing_of(line, spelling) { result is :missing_word(_) }
      }
    }
  }

  // Nothing else is, and nor is that word any sooner.
  claim if result is :missing_word(blank) {
    night.script.echoes().has(blank)
      and blank.is_blank()
      and any spelling in blank.pair.spellings() { gist(line) == gist(spelling) }
  }

  // Trying to turn her never gives a word away.
  claim if typing.words(line).any(word => word is "ask" | "face" | "go" | "look" | "turn") {
    result is not :missing_word(_)
  }

  claim if result is :tell(direction) { night.is_ready(direction) }

  // Telling can't be undone, so it takes a line that can mean nothing else.
  claim if result is :tell(direction) { is_telling(typing.words(line), direction, night) }
  claim if result is :tell(_) | :nothing_to_tell { has_only_telling_marks(line) }

  if not line.chars.all(is_plain) { return :unknown }

  word = gist(line)
  if blank_for(word, night) is some(blank) and not typing.is_order(line) {
    return :missing_word(blank)
  }

  if line.is_blank() {
    return if her_choice(night) is some(next) { :face(next) } else { :dawn }
  }

  if line.trim() == "?" { return :help }
  if named(word, night) is some(direction) { return :face(direction) }

  said = request_words(line)
  if said is ["tell", ..] and line.chars.all(suits_telling) {
    return telling(after_optional("her", said[1..]), night)
  }

  if said.join("") == "hint" { return :hint }
  if said is ["hint", ..] and subject_direction(said[1..], night) is some(direction) {
    return :hint_about(direction)
  }

  match word {
    "left" => :face(turned(night, -1))
    "right" => :face(turned(night, 1))
    "behind" | "back" | "round" | "around" => :face(turned(night, compass_points / 2))
    "again" | "ahead" => :face(night.faced.last() else Direction.north)
    "map" | "m" => :map
    "help" | "h" => :help
    "dawn" | "sleep" | "quit" | "q" | "exit" => :dawn
    else => :unknown
  }
}
