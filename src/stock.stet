// The hand-written verse in verse/. It's read while the program is built, so a false echo, a bad
// rhyme or a line that doesn't scan stops the build.
import ./lexicon { Lexicon, Sound }
import ./prosody

const sounds_file: Str = embed "../verse/sounds.txt"
const stresses_file: Str = embed "../verse/stresses.txt"
const weights_file: Str = embed "../verse/weights.txt"
const dusk_file: Str = embed "../verse/dusk.txt"
const gossip_file: Str = embed "../verse/gossip.txt"
const dawn_file: Str = embed "../verse/dawn.txt"
const thing_files: [(Str, Str)] = embed "../verse/things/"

pub const words = Lexicon(sounds_file, stresses_file, weights_file)
pub const dusk: List<Pair> = paragraphs(dusk_file).map(parse_pair)
pub const gossip: List<Pair> = paragraphs(gossip_file).map(parse_pair)
pub const dawn: List<Pair> = paragraphs(dawn_file).map(parse_pair)
pub const things: List<Thing> = thing_files.map(((_, text)) => parse_thing(text))

// A `missing` echo belongs to a thing that has gone, and is left for the reader to hear.
pub type Mood = contradict | confess | complain | missing

// A call and its echo, with what the bat makes of them. Only `parse_pair` builds one.
pub type Pair {
  pub readonly call: Text,  // in gossip, this begins with the slot {Mistake}
  pub readonly mood: Mood,
  pub readonly echo: Text,
  pub readonly sound: Sound,    // the echo's
  pub readonly hope: Text,      // her misunderstanding, which rhymes with the call
  pub readonly mistake: Text?,  // what she believes from then on, as a clause of three beats
}

pub type Level = wall | roof | floor

pub data Thing {
  name: Text,  // two syllables, with the stress on the first
  level: Level,
  was: Text,           // what it did last autumn, in three beats
  map: List<Text>,     // its couplet in the dawn poem, with the slots {Where} and {Mistake}
  pairs: List<Pair>,   // empty if it's never there
  blanks: List<Pair>,  // empty if it's never gone
}

pub fn Thing.all_pairs(self) -> List<Pair> { @pairs + @blanks }

// Each holds the line, or the paragraph's first line, that's at fault.
pub type StockError = malformed(Text) | false_echo(Text) | false_rhyme(Text) | stumbles(Text)

// A data file is paragraphs, and each line of one is a key and its text.
type Paragraph = List<(Text, Text)>

fn paragraphs(text: Str) -> List<Paragraph> {
  text.split_text("\n\n")
    .map(block => lexicon.entries(block).map(line => {
      (key, rest) = line.cut(' ')
      (Text(key), Text((rest else "").trim()))
    }))
    .filter(paragraph => not paragraph.is_empty())
}

fn malformed(paragraph: Paragraph) -> StockError {
  :malformed(paragraph.first().map(((key, text)) => "{key} {text}") else "")
}

fn parse_pair(paragraph: Paragraph) -> Pair {
  [("call", call), (verb, echo), ("hope", hope), ..] = paragraph else fail malformed(paragraph)
  mood = Mood.from_name(verb) else fail malformed(paragraph)
  mistake: Text? = match paragraph[3..] {
    [] => none
    [("mistake", clause)] => clause
    else => fail malformed(paragraph)
  }

  // Anything before its first letter would make it look farther away.
  if not (echo.get(0) is some(first) and first.is_letter()) { fail StockError.false_echo(call) }

  spoken = call.replace("\{Mistake}", "The tractor is a tsar")
  {
    if not prosody.is_echo(words, spoken, echo) { fail StockError.false_echo(call) }
    if not prosody.rhymes(words, spoken, hope) { fail StockError.false_rhyme(hope) }
  } catch prosody.Stumble(why) {
    fail StockError.stumbles("{call} / {hope}: {why}")
  }

  Pair { call, mood, echo, sound: words.sound(echo), hope, mistake }
}

fn parse_thing(text: Str) -> Thing {
  blocks = paragraphs(text)
  head = blocks.first() else fail StockError.malformed("")
  [("thing", name), ("level", level), ("was", was), ..] = head else fail malformed(head)
  pairs = blocks[1..].map(parse_pair)
  Thing {
    name,
    level: Level.from_name(level) else fail malformed(head),
    was,
    map: head[3..].map(((key, line)) => if key == "map" { line } else { fail malformed(head) }),
    pairs: pairs.filter(pair => pair.mood != :missing),
    blanks: pairs.filter(pair => pair.mood == :missing),
  }
}
