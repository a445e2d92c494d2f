// How the script looks and sounds on a terminal. Distance shows twice, as time and as space.
import ./barn { Distance }
import ./script { Echo, Line }

const margin = "  "

// One of these leads up to an echo for each wingbeat that it travels.
const wingbeat = "     ."

fn trail(distance: Distance) -> Text {
  claim result.size == wingbeat.size * distance

  wingbeat.repeat(distance)
}

// A blank is as long as the missing word, and keeps its full stop.
fn answer(echo: Echo) -> Text {
  if echo.is_blank() {
    "_".repeat(echo.word().bytes.count(byte => byte.is_letter())) + "."
  } else {
    echo.word()
  }
}

pub fn text(line: Line) -> Text {
  match line {
    :heading(heading) => heading
    :aside(aside) => "({aside})"
    :verse(verse) => margin + verse
    :echo(echo) => "{trail(echo.distance)}  {answer(echo)}"
    :gap => ""
  }
}

pub fn pause_before(line: Line) -> Duration {
  match line {
    :echo(echo) => 200ms + 180ms * echo.distance
    :verse(_) => 250ms
    :heading(_) | :aside(_) | :gap => 0s
  }
}

pub proof fn farther_answers_later_and_farther_across(near: Echo, far: Echo) {
  require near.distance < far.distance
  claim pause_before(:echo(near)) < pause_before(:echo(far))
  claim trail(near.distance).size < trail(far.distance).size
}
