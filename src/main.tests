// Runs the real main on a simulated machine, with a simulated clock. The options are tested here,
// and the rules in scenes/, which has a file for each subject.
import server/scenarios { run_command }

pub fn with_barn(scene: fn()) { scenarios.run(main, autostart: false, scene) }

pub fn transcript(arguments: Str, input: [u8]) -> Text {
  result = run_command(arguments, input: input)
  expect result.exit_code == 0 and result.stderr == ""
  result.stdout
}

test "the seed that a night prints plays it again" with scenarios {
  with_barn(() => {
    first = transcript("--quick", "n\nup\n")
    seed = (first.lines()[0].words().last() else "").trim_suffix(")")
    expect transcript("--quick --seed {seed}", "n\nup\n") == first
  })
}

test "a seed has to be a number" with scenarios {
  with_barn(() => {
    result = run_command("--seed hay")
    expect result.exit_code == 2 and result.stdout == "" and result.stderr.contains("integer")
  })
}
