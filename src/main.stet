// Reads the player's lines, and performs the night's script as it grows.
import cli
import io
import ./chart
import ./command { Command }
import ./grammar
import ./messages
import ./night { Night }
import ./script { Line, Script }
import ./stage

// Each of these functions is proved to be given only mistakes that she has made and not dropped.
claim never uses grammar.Composer.compose except [Night.compose]
claim never uses grammar.fill except [Night.say_filled, Script.call]
claim never uses Script.call except [Night.ask, Night.end]

// She's told about a thing only if the last line that was parsed asked for that.
claim before Night.tell(_, direction) {
  last command.parse(_, _) returned :tell(asked) and asked == direction
}

// Each line is read straight after a prompt, and each turn has had a prompt at its own time. So the
// night can't run out without the last turn's warning.
claim never uses io.Reader.read_line except [read_command]

claim before read_command(_, night) {
  last Console.print(text) returned _ and text == "\n{messages.prompt(night)}"
}

claim before Night.face(night, _) { was_prompted(night) }
claim before Night.tell(night, _) { was_prompted(night) }

spec fn was_prompted(night: Night) -> Bool {
  last read_command(_, prompted) returned _ and prompted.turns() == night.turns()
}

// No line is read into memory unless it's short enough to have been typed.
claim before io.Reader.read_line(_, max_bytes) { max_bytes <= 4096 }
claim never uses Stdin except [io.stdin, io.Reader.read_line, skip_line]

// A horseshoe bat questions an old barn, and the barn answers with the ends of her own words.
data Options {
  seed: Int?,   // visit the barn that this number makes
  quick: Bool,  // don't wait for the echoes
}

Options is cli.Cli { seed as "-s --seed N", quick as "-q --quick" }

// A fresh seed is short, so that it's easy to type again.
const fresh_seeds = 100_000

// A terminal takes no more than this, counting the newline.
const max_line_bytes = 4096

// Throws the rest of a line away, a buffer at a time.
fn skip_line(edit input: io.Reader) {
  while input.fill(1) > 0 {
    newline = input.buffered().find('\n')
    input.skip(newline.map(at => at + 1) else input.buffered().size)
    if newline is not none { return }
  }
}

fn read_command(edit input: io.Reader, night: Night) -> Command {
  line = input.read_line(max_line_bytes) catch io.Error { reason: :too_large, .. } {
    skip_line(edit input)
    return :unknown
  }

  if line is some(typed) { command.parse(typed.utf8_lossy(), night) } else { :dawn }
}

fn perform_line(line: Line, is_quick: Bool) {
  claim io.printed() == "{stage.text(line)}\n".bytes
  claim before Console.print(_) { is_quick or Timer.sleep(stage.pause_before(line)) called }

  if not is_quick { _ = Timer.sleep(stage.pause_before(line)) }
  Console.print(stage.text(line))
}

fn perform(lines: [Line], is_quick: Bool) {
  // Each line is printed once, in order, and nothing else is.
  claim io.printed() == lines.flat_map(line => "{stage.text(line)}\n".bytes)

  // Each comes after its pause.
  claim never uses Console except [perform_line]
  claim before perform_line(_, is_hurried) { is_hurried == is_quick }

  for line in lines { perform_line(line, is_quick) }
}

fn play(seed: Int, is_quick: Bool) {
  // No part of the night skips its pauses, unless all of it does.
  claim before perform(_, is_hurried) { is_hurried == is_quick }

  var night = Night(seed), input = io.stdin()
  Console.print(messages.title(seed))
  perform(night.script.lines, is_quick)
  Console.print("\n{messages.introduction(night)}")

  while not night.is_over() {
    Console.print("\n{messages.prompt(night)}")
    performed = night.script.lines.size
    match read_command(edit input, night) {
      :face(direction) => night.face(direction)
      :tell(direction) => night.tell(direction)
      :nothing_to_tell => Console.print(messages.nothing_to_tell)
      :map => Console.print("\n{chart.draw(night)}")
      :help => Console.print("\n{messages.help(night)}")
      :hint => Console.print(messages.hint(night))
      :hint_about(direction) => Console.print(messages.hint_about(night, direction))
      :unknown => Console.print(messages.pardon(night))
      :missing_word(blank) => {
        night.answer(blank)
        Console.print(messages.acknowledgement(night, blank))
      }
      :dawn => break
    }

    verse = night.script.lines[performed..]
    perform(verse, is_quick)
    if messages.invitation_after(verse, night) is some(invitation) { Console.print(invitation) }
  }

  if messages.tally(night) is some(tally) { Console.print("\n{tally}") }
  performed = night.script.lines.size
  night.end()
  perform(night.script.lines[performed..], is_quick)
}

fn main() -> u8 {
  options = cli.read<Options>("barn") catch e { return cli.report(e) }
  seed = options.seed else Random.below(fresh_seeds)
  play(seed, options.quick) catch e { return io.report(1, "barn: {e}") }
  0
}
