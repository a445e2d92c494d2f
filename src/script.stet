// Everything that's said in a night, in order. All verse is printed from here, so the rules about
// the night as a whole are claims on this one type.
import ./barn { Distance }
import ./lexicon { Sound }

pub data Echo { word: Text, sound: Sound, distance: Distance }

pub type Line = heading(Text) | verse(Text) | echo(Echo) | gap

pub type Script { pub readonly lines: List<Line> = [] }
  // No echo comes twice, however it's spelled.
  claim every later in 0..@lines.size {
    every earlier in 0..later {
      if @lines[earlier] is :echo(first) and @lines[later] is :echo(second) {
        first.sound != second.sound
      }
    }
  }

pub fn Script.new() -> Script { Script {} }

pub fn Script.has_echoed(self, sound: Str) -> Bool {
  @lines.any(line => line is :echo(echo) and echo.sound == sound)
}

// Sets a new verse apart from the one before.
pub fn Script.begin(edit self, heading: Str) {
  @lines.push(:gap)
  @lines.push(:heading(heading))
}

pub fn Script.say(edit self, verse: [Text]) {
  for line in verse { @lines.push(:verse(line)) }
}

// An echo can only be added straight after its call.
pub fn Script.call(edit self, call: Str, take echo: Echo) {
  proved require not @has_echoed(echo.sound)

  @lines.push(:verse(call))
  @lines.push(:echo(echo))
}
