// These run the real main on a simulated machine, with a simulated clock.
import server/scenarios { run_command, start_command }

fn with_barn(scene: fn()) { scenarios.run(main, autostart: false, scene) }

fn transcript(arguments: Str, input: [u8]) -> Text {
  result = run_command(arguments, input: input)
  expect result.exit_code == 0 and result.stderr == ""
  result.stdout
}

test "the seed that a night prints plays it again" with scenarios {
  with_barn(() => {
    first = transcript("--quick", "n\nup\n")
    seed = (first.lines()[0].words().last() else "").trim_suffix(")")
    expect transcript("--quick --seed {seed}", "n\nup\n") == first
  })
}

test "an echo is held back for as long as its distance takes" with scenarios {
  with_barn(() => {
    process = start_command("--seed 1")
    _ = tasks.sleep(1m)
    for spot in Night(1).barn.spots.sorted_by(spot => spot.is_gone) {
      seen = process.stdout().size
      process.type_text("{spot.direction.short}\n")

      // Three lines of verse come before the first echo.
      _ = tasks.sleep(750ms + 200ms + 180ms * spot.distance - 50ms)
      waiting = process.stdout()[seen..].lines().size
      _ = tasks.sleep(100ms)
      lines = Text(process.stdout()[seen..])
      expect waiting == 5 and lines.lines().size == 6
      expect lines.lines()[5].starts_with("     .".repeat(spot.distance))
      _ = tasks.sleep(1m)
    }
  })
}

test "she asks pardon for nonsense, and carries on" with scenarios {
  with_barn(() => {
    text = transcript("-q -s 1", concat(["xyzzy\n", [255, 0], "\nwest"]))
    expect text.count("She begs your pardon") == 2 and text.contains("\nWest: the ")
  })
}

test "the map loses a question mark for each thing that she asks" with scenarios {
  with_barn(() => {
    name = Night(1).barn.spot(:down).thing.name
    text = transcript("-q -s 1", "d\nmap\n")
    expect text.count("down {name}?\n") == 1 and text.count("down {name}\n") == 1
    expect text.contains("(Still to ask: n ne e se s sw w nw up)")
  })
}

test "a seed has to be a number" with scenarios {
  with_barn(() => { expect run_command("--seed hay").exit_code == 2 })
}

test "dawn comes once, whether it's asked for, input ends or the hours run out" with scenarios {
  endings: List<(Text, Int)> = [
    ("dawn\nd\n", 0),
    ("d", 1),
    ("\n".repeat(11) + "d\n", 1),
    ("d\n".repeat(50), 40),
  ]
  with_barn(() => {
    for (input, visits_down) in endings {
      text = transcript("-q -s 1", input)
      expect text.count("\nDawn: her map\n") == 1 and text.count("\nDown: ") == visits_down
      expect (text.lines().last() else "").starts_with("     .")
    }
  })
}
