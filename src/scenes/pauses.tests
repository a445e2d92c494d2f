// How long the program waits before it prints.
import tasks
import server/scenarios { run_command, start_command }
import ../main { with_barn }
import ../night { Night }

test "an echo is held back for as long as its distance takes" with scenarios {
  with_barn(() => {
    process = start_command("--seed 1")
    _ = tasks.sleep(1m)
    for spot in Night(1).barn.spots.sorted_by(spot => spot.is_gone) {
      seen = process.stdout().size
      process.type_text("{spot.direction.short}\n")

      // Three lines of verse come before the first echo.
      _ = tasks.sleep(750ms + 200ms + 180ms * spot.distance - 50ms)
      waiting = process.stdout()[seen..].lines().size
      _ = tasks.sleep(100ms)
      lines = Text(process.stdout()[seen..])
      expect waiting == 5 and lines.lines().size == 6
      expect lines.lines()[5].starts_with("     .".repeat(spot.distance))
      _ = tasks.sleep(1m)
    }
  })
}

test "dusk and dawn wait for their echoes too" with scenarios {
  with_barn(() => {
    start = Clock.monotonic()
    expect run_command("--seed 1", input: "dawn\n").exit_code == 0

    // There are 30 lines of verse, and three echoes from five wingbeats off.
    expected = 250ms * 30 + 1100ms * 3
    expect expected <= Clock.monotonic() - start < expected + 200ms
  })
}

test "a hint has no pause" with scenarios {
  with_barn(() => {
    process = start_command("--seed 2")
    process.type_text("ne\ne\nw\n")
    _ = tasks.sleep(1m)
    process.type_text("hint w\n")
    _ = tasks.sleep(50ms)
    expect process.stdout().contains("(Face the woodpile for a new blank.)\n\nIt's 8:45.")
  })
}
