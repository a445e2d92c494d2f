// Reads the player's lines, and performs the night's script as it grows.
import cli
import io
import tasks
import ./chart
import ./command
import ./grammar
import ./night { Night }
import ./script { Line, Script }
import ./stage

// Each of these functions is proved to be given only mistakes that she has made.
claim never uses grammar.Composer.compose except [Night.compose]
claim never uses grammar.fill except [Night.say_filled, Script.call]

// No line is read into memory unless it's short enough to have been typed.
claim before io.Reader.read_line(_, max_bytes) { max_bytes <= 4096 }
claim never uses Stdin except [io.stdin, io.Reader.read_line]

// A horseshoe bat questions an old barn, and the barn answers with the ends of her own words.
data Options {
  seed: Int?,   // visit the barn that this number makes
  quick: Bool,  // don't wait for the echoes
}

Options is cli.Cli { seed as "-s --seed N", quick as "-q --quick" }

// A fresh seed is short, so that it's easy to type again.
const fresh_seeds = 100_000

fn perform(lines: [Line], is_quick: Bool) {
  // Each line is printed once, in order, and nothing else is.
  claim io.printed() == lines.flat_map(line => "{stage.text(line)}\n".bytes)

  for line in lines {
    if not is_quick { _ = tasks.sleep(stage.pause_before(line)) }
    Console.print(stage.text(line))
  }
}

fn play(seed: Int, is_quick: Bool) {
  var night = Night(seed), input = io.stdin()
  Console.print("WHAT THE BARN SAID BACK (seed {seed})")
  perform(night.script.lines, is_quick)
  Console.print("\nThe barn, as she left it last autumn:\n\n{chart.draw(night)}\n\n{command.help}")

  while not night.is_over() {
    Console.print("\n{chart.prompt(night)}")
    line = input.read_line() else break
    performed = night.script.lines.size
    match command.parse(line.utf8_lossy(), night) {
      :face(direction) => night.face(direction)
      :map => Console.print("\n{chart.draw(night)}")
      :help => Console.print("\n{command.help}")
      :unknown =>
        Console.print("She begs your pardon. Try a direction, such as north, or \"help\".")
      :missing_word => Console.print("You heard it too. Best not to tell her.")
      :dawn => break
    }

    perform(night.script.lines[performed..], is_quick)
  }

  performed = night.script.lines.size
  night.end()
  perform(night.script.lines[performed..], is_quick)
}

fn main() -> u8 {
  options = cli.read<Options>("barn") catch e { return cli.report(e) }
  seed = options.seed else Random.below(fresh_seeds)
  play(seed, options.quick) catch e { return io.report(1, "barn: {e}") }
  0
}
