// The verse, as it reaches the page.
import server/scenarios
import ../barn { Barn, Direction }
import ../command
import ../main { transcript, with_barn }
import ../night { Night }
import ../samples
import ../stage
import ../stock
import ./page { check_page }

// Any mix of lines that turn her and lines that don't. Answers and tellings are in moves.tests.
type Typed = direction(Direction) | enter | again | map | help | nonsense

type Session = List<Typed> where it.size <= 16

fn check_night(seed: Int, typed: [Typed]) {
  var night = Night(seed), input = ""
  for each in typed {
    line = match each {
      :direction(direction) => direction.short
      :enter => ""
      :again => "again"
      :map => "map"
      :help => "help"
      :nonsense => "xyzzy"
    }

    input.add("{line}\n")
    match command.parse(line, night) {
      :face(direction) => if not night.is_over() { night.face(direction) }
      :dawn => break
      else => {}
    }
  }

  night.end()
  page = transcript("--quick --seed={seed}", input)
  check_page(page, Barn(seed))

  // Whatever came between them, the script's lines were each printed once, and in order.
  written = night.script.lines.map(line => stage.text(line)).filter(line => not line.is_empty())
  expect page.lines().filter(line => written.has(line)).map(line => Text(line)) == written
}

test "what's printed keeps the rules, whatever is typed" (seed: Int, typed: Session)
    with scenarios {
  with_barn(() => check_night(seed, typed))
}

test "what's printed keeps the rules through the longest night" with scenarios {
  rounds = samples.round_the_barn(45).map(direction => Typed.direction(direction))
  with_barn(() => {
    for seed in -5..5 { check_night(seed, rounds) }
  })
}

// Returns the calls that she makes at dusk.
fn dusk_calls(page: Str) -> List<Text> {
  lines = page.cut_text("\nThe barn, as").0.lines()
  stock_calls = stock.dusk.map(pair => pair.call)
  lines.map(line => Text(line.trim())).filter(line => stock_calls.has(line))
}

test "she says good evening first, or not at all" with scenarios {
  asleep = "What did you do, with me asleep inside?"
  with_barn(() => {
    calls = dusk_calls(transcript("--seed 4 --quick", "dawn\n"))
    expect calls[0] == asleep and calls.size == 2 and not calls[1].starts_with("Good evening")
    expect dusk_calls(transcript("--seed 5 --quick", "dawn\n")) == [
      "Good evening, barn! It's only me. Don't scold.",
      "And how's the farm, dear barn? Is business growing?",
    ]
  })
}

// The check of scansion can't hear this, since it lets "has" take any beat.
test "a mistake that comes back in a verse scans with no special emphasis" with scenarios {
  with_barn(() => {
    page = transcript("--seed 77 --quick", "n\ndawn\n")
    expect page.contains("\n  The lantern's painted red, and none too soon.\n")
  })
}
