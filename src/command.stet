// What a typed line asks for, in this barn and at this point in the night. Its words and forms are
// read by typing.stet.
import ./barn { Direction }
import ./night { Night }
import ./script { Echo }
import ./typing { Typed }

pub type Command =
  | face(Direction)
  | tell(Direction)
  | nothing_to_tell
  | map
  | help
  | hint
  | hint_about(Direction)
  | dawn
  | missing_word(Echo)
  | unknown

const compass_points = 8

// Turns clockwise from the last compass point that she faced. She wakes facing north.
fn turned(night: Night, points: Int) -> Direction {
  bearing = night.faced.last_where(direction => direction.level == :wall) else Direction.north
  Direction.all[(Int(bearing) + points).floor_mod(compass_points)]
}

// She carries on round from where she is, so what she was too shy to ask comes last.
fn her_choice(night: Night) -> Direction? {
  last = night.faced.last().map(direction => Int(direction)) else -1
  choices = night.unasked().filter(direction => not night.is_shy_of(direction))
  choices.first_where(direction => Int(direction) > last) else choices.first()
}

// With no name, a telling means the ready thing whose word was typed last.
fn telling(name: Text?, night: Night) -> Command {
  claim result is not :missing_word(_)
  claim if result is :tell(direction) { night.is_ready(direction) }

  // A thing that's named is told just if it's ready, and any other gets one and the same refusal.
  claim if name is some(given) and night.barn.direction_named(given) is some(direction) {
    result == if night.is_ready(direction) { Command.tell(direction) } else { :nothing_to_tell }
  }

  candidates: List<Direction> = if name is some(given) {
    [night.barn.direction_named(given) else return :unknown]
  } else {
    night.answered.filter_map(blank => blank.source)
  }

  direction = candidates.last_where(each => night.is_ready(each)) else return :nothing_to_tell
  :tell(direction)
}

// Returns the blank that has stood for this word tonight, in any of its spellings.
fn blank_for(word: Str, night: Night) -> Echo? {
  claim every shown in night.script.lines {
    if shown is :echo(echo) and echo.is_blank() {
      every spelling in echo.pair.spellings() {
        if Typed(spelling).gist == word { result is not none }
      }
    }
  }

  night.script.blanks()
    .first_where(blank => blank.pair.spellings().any(each => Typed(each).gist == word))
}

// Whether the line is these words, in any case, with any spaces and punctuation between them.
spec fn is_typing_of(line: Str, answer: Str) -> Bool {
  line.chars.all(typing.is_plain) and typing.words(line) == typing.words(answer)
}

fn is_name_of(words: [Text], direction: Direction, night: Night) -> Bool {
  night.barn.direction_named(words.join("")) == direction
}

spec fn is_about(said: [Text], direction: Direction, night: Night) -> Bool {
  is_name_of(said, direction, night)
    or (said is ["about" | "the", ..] and is_name_of(said[1..], direction, night))
    or (said is ["about", "the", ..] and is_name_of(said[2..], direction, night))
}

// Whether these are just the words of a telling, which names this direction or none.
spec fn is_telling(words: [Text], direction: Direction, night: Night) -> Bool {
  said = words.filter(word => word != "please")
  match said {
    ["tell"] | ["tell", "her"] => true
    ["tell", "her", ..] => is_about(said[2..], direction, night)
    ["tell", ..] => is_about(said[1..], direction, night)
    else => false
  }
}

spec fn has_only_telling_marks(line: Str) -> Bool {
  line.chars.all(char => {
    char is 'a'..='z' | 'A'..='Z' | '.' | ',' | ':' | ';' | '!' | '-'
      or char is '\'' | '‘' | '’' | '"' | '“' | '”'
      or char.is_space()
  })
}

pub fn parse(line: Str, night: Night) -> Command {
  // Once a blank has been shown, each spelling of its word is an answer and nothing else.
  claim every shown in night.script.lines {
    if shown is :echo(echo) and echo.is_blank() {
      every spelling in echo.pair.spellings() {
        if is_typing_of(line, spelling) { result is :missing_word(_) }
      }
    }
  }

  // Nothing else is, and nor is that word any sooner.
  claim if result is :missing_word(blank) {
    night.script.echoes().has(blank)
      and blank.is_blank()
      and any spelling in blank.pair.spellings() { Typed(line).gist == Typed(spelling).gist }
  }

  // Trying to turn her never gives a word away.
  claim if typing.words(line).any(word => word is "ask" | "face" | "go" | "look" | "turn") {
    result is not :missing_word(_)
  }

  claim if result is :tell(direction) { night.is_ready(direction) }

  // Telling can't be undone, so it takes a line that can mean nothing else.
  claim if result is :tell(direction) { is_telling(typing.words(line), direction, night) }
  claim if result is :tell(_) | :nothing_to_tell { has_only_telling_marks(line) }

  // This comes first, since the words would hide whatever isn't plain.
  if not line.chars.all(typing.is_plain) { return :unknown }

  // An answer comes before any command, so that a missing word can never turn her or end the night.
  typed = Typed(line)
  if blank_for(typed.gist, night) is some(blank) and not typing.has_order(typed.words) {
    return :missing_word(blank)
  }

  match typed.form() {
    :empty => if her_choice(night) is some(next) { :face(next) } else { :dawn }
    :name(name) => :face(night.barn.direction_named(name) else return :unknown)
    :left => :face(turned(night, -1))
    :right => :face(turned(night, 1))
    :behind => :face(turned(night, compass_points / 2))
    :again => :face(night.faced.last() else Direction.north)
    :tell(name) => telling(name, night)
    :hint(none) => :hint
    :hint(some(name)) => :hint_about(night.barn.direction_named(name) else return :unknown)
    :map => :map
    :help => :help
    :dawn => :dawn
    :malformed => :unknown
  }
}
