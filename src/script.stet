// Everything that's said in a night, in order. All verse is printed from here, so the rules about
// the night as a whole are claims on this one type.
import ./barn { Direction, Distance }
import ./grammar { Slots }
import ./stock { Pair }

// It takes this many echoes to learn the trick, and so to hear one that isn't there.
const echoes_before_blanks = 6

pub data Echo {
  pair: Pair,
  distance: Distance,
  source: Direction?,  // the thing that it comes from, or none for the barn itself
}

pub fn Echo.word(self) -> Str { @pair.echo }

pub fn Echo.letter_count(self) -> Int { @word().bytes.count(byte => byte.is_letter()) }

pub fn Echo.is_blank(self) -> Bool { @pair.mood == :missing }

pub type Line = heading(Text) | aside(Text) | verse(Text) | echo(Echo) | gap

pub type Script { pub readonly lines: List<Line> = [] }
  // Each echo comes straight after a line of verse, and its words are that line's closing sound.
  claim every at in 0..@lines.size {
    if @lines[at] is :echo(echo) {
      at > 0 and @lines[at - 1] is :verse(call) and stock.is_closing_sound(call, echo.word())
    }
  }

  // No echo comes twice, however it's spelled.
  claim every later in 0..@lines.size {
    every earlier in 0..later {
      if @lines[earlier] is :echo(first) and @lines[later] is :echo(second) {
        stock.sound_of(first.word()) != stock.sound_of(second.word())
      }
    }
  }

  // So `has_echoed` can go by the sound that's stored.
  claim every line in @lines {
    if line is :echo(echo) { echo.pair.rings_true() }
  }

  // No blank comes before six echoes have been heard.
  claim every at in 0..@lines.size {
    if @lines[at] is :echo(echo) and echo.is_blank() { @lines[..at].count(is_heard) >= 6 }
  }

  // She says good evening in her first call, or not at all.
  claim every later in 0..@lines.size {
    every earlier in 0..later {
      if @lines[earlier] is :echo(_) and @lines[later] is :echo(echo) {
        not echo.pair.is_greeting()
      }
    }
  }

fn is_heard(line: Line) -> Bool { line is :echo(echo) and not echo.is_blank() }

// All the echoes so far, in order, counting the blanks.
pub spec fn Script.echoes(self) -> [Echo] { @lines.filter_map(line => echo_in(line)) }

spec fn echo_in(line: Line) -> Echo? {
  if line is :echo(echo) { echo } else { none }
}

// Whether this is `before` with more lines after it, whose echoes are `added`.
pub spec fn Script.extends(self, before: Script, added: [Echo]) -> Bool {
  before.lines.is_prefix_of(@lines) and @echoes() == before.echoes() + added
}

// Whether this is what she made of an echo, or a blank, that's already in the script.
pub spec fn Script.has_led_to(self, mistake: Text) -> Bool {
  any echo in @echoes() { echo.pair.mistake == mistake }
}

// A mistake gets into a verse through one of these two slots.
pub spec fn Script.accounts_for(self, slots: Slots) -> Bool {
  (if slots.get("mistake") is some(mistake) { @has_led_to(mistake) })
    and (if slots.get("other") is some(other) { @has_led_to(other) })
}

pub fn Script.new() -> Script { Script {} }

pub fn Script.has_echoed(self, sound: Str) -> Bool {
  claim result == @echoes().any(echo => echo.pair.sound == sound)

  @lines.any(line => line is :echo(echo) and echo.pair.sound == sound)
}

// Returns the blanks so far, in the order in which they were shown.
pub fn Script.blanks(self) -> List<read Echo> {
  claim result == @echoes().filter(echo => echo.is_blank())
  claim every line in @lines {
    if line is :echo(echo) and echo.is_blank() { result.has(echo) }
  }

  var blanks = List<read Echo>()
  for line in @lines {
    if line is :echo(echo) and echo.is_blank() { blanks.push(echo) }
  }

  blanks
}

pub fn Script.has_blank(self) -> Bool { not @blanks().is_empty() }

pub fn Script.is_ready_for_blanks(self) -> Bool {
  claim result == (@echoes().count(echo => not echo.is_blank()) >= 6)

  proof heard_lines_are_heard_echoes(@lines)
  @lines.count(is_heard) >= echoes_before_blanks
}

proof fn heard_lines_are_heard_echoes(lines: [Line]) {
  claim lines.count(is_heard)
    == lines.filter_map(line => echo_in(line)).count(echo => not echo.is_blank())

  if lines.size > 0 { heard_lines_are_heard_echoes(lines[..lines.size - 1]) }
}

pub fn Script.allows(self, echo: Echo) -> Bool {
  not @has_echoed(echo.pair.sound)
    and (not echo.is_blank() or @is_ready_for_blanks())
    and (not echo.pair.is_greeting() or not @lines.any(line => line is :echo(_)))
}

// Sets a new verse apart from the one before.
pub fn Script.begin(edit self, heading: Str) {
  claim @extends(old self, [])
  claim @lines[(old @lines).size..] is [:gap, :heading(text)] and text == heading

  @lines.push(:gap)
  @lines.push(:heading(heading))
}

pub fn Script.break_stanza(edit self) {
  claim @extends(old self, [])
  claim @lines[(old @lines).size..] is [:gap]

  @lines.push(:gap)
}

pub fn Script.remark(edit self, aside: Str) {
  claim @extends(old self, [])
  claim @lines[(old @lines).size..] is [:aside(text)] and text == aside

  @lines.push(:aside(aside))
}

pub fn Script.say(edit self, verse: [Text]) {
  claim @extends(old self, [])
  claim @lines[(old @lines).size..] == verse.map(line => Line.verse(line))

  for line in verse { @lines.push(:verse(line)) }
}

// Adds a pair's call, and then its echo.
pub fn Script.call(edit self, take echo: Echo, slots: Slots) {
  proved require @allows(echo) and @accounts_for(slots)
  claim @extends(old self, [old echo])
  claim @lines.last() is some(:echo(last)) and last == old echo

  // The build has checked every pair, but the stock is too large for a proof to look inside.
  if not echo.pair.has_true_echo() { panic("the build refuses a false echo") }
  @lines.push(:verse(echo.pair.line(slots)))
  @lines.push(:echo(echo))
}
