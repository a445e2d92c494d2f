// How the script looks and sounds on a terminal. Distance shows twice, as time and as space.
import ./barn { Distance }
import ./script { Echo, Line }

const margin = "  "

// One of these leads up to an echo for each wingbeat that it travels.
const wingbeat = "     ."

fn trail(distance: Distance) -> Text {
  claim result.size == wingbeat.size * distance
  claim every byte in result.bytes { is_trail(byte) }

  wingbeat.repeat(distance)
}

spec fn is_trail(byte: u8) -> Bool { byte is ' ' | '.' }

// How far across a printed line its first mark is, not counting dots.
spec fn column(line: [u8]) -> Int { line.find_where(byte => not is_trail(byte)) else line.size }

// A blank is as long as the missing word, and keeps its full stop.
fn echo_text(echo: Echo) -> Text {
  claim result.size > 0 and not is_trail(result[0])

  if echo.is_blank() { "_".repeat(echo.letter_count()) + "." } else { echo.word() }
}

pub fn text(line: Line) -> Text {
  claim if line is :verse(verse) { result == margin + verse }
  claim if line is :echo(echo) { column(result) == wingbeat.size * echo.distance + 2 }

  // An echo is printed as its own words and no others, and a blank gives no letter away.
  claim if line is :echo(echo) and not echo.is_blank() {
    result.bytes[column(result)..] == echo.word().bytes
  }

  claim if line is :echo(echo) and echo.is_blank() {
    result.bytes[column(result)] == '_'
      and every byte in result.bytes { byte == '_' or is_trail(byte) }
  }

  match line {
    :heading(heading) => heading
    :aside(aside) => "({aside})"
    :verse(verse) => margin + verse
    :echo(echo) => "{trail(echo.distance)}  {echo_text(echo)}"
    :gap => ""
  }
}

pub fn pause_before(line: Line) -> Duration {
  match line {
    :echo(echo) => 200ms + 180ms * echo.distance
    :verse(_) => 250ms
    :heading(_) | :aside(_) | :gap => 0s
  }
}

pub proof fn farther_answers_later_and_farther_across(near: Echo, far: Echo) {
  require near.distance < far.distance
  claim pause_before(:echo(near)) < pause_before(:echo(far))
  claim column(text(:echo(near))) < column(text(:echo(far)))
}
