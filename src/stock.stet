// The hand-written verse in verse/. It's read while the program is built, so a false echo, a bad
// rhyme or a line that doesn't scan stops the build.
import ./grammar { Slots }
import ./lexicon { Lexicon, Sound }
import ./prosody
import ./typing

const sounds_file: Str = embed "../verse/sounds.txt"
const stresses_file: Str = embed "../verse/stresses.txt"
const weights_file: Str = embed "../verse/weights.txt"
const dusk_file: Str = embed "../verse/dusk.txt"
const gossip_file: Str = embed "../verse/gossip.txt"
const dawn_file: Str = embed "../verse/dawn.txt"
const dawn_told_file: Str = embed "../verse/dawn-told.txt"
const spellings_file: Str = embed "../verse/spellings.txt"
const thing_files: [(Str, Str)] = embed "../verse/things/"

pub const words = Lexicon(sounds_file, stresses_file, weights_file)
pub const dusk: HeardPairs = parse_pairs(dusk_file, is_gossip: false)
pub const gossip: HeardPairs = parse_pairs(gossip_file, is_gossip: true)
pub const dawn: HeardPairs = parse_pairs(dawn_file, is_gossip: false)
pub const dawn_told: HeardPairs = parse_pairs(dawn_told_file, is_gossip: false)
pub const things: List<Thing> = thing_files.map(((_, text)) => parse_thing(text))
const other_spellings = parse_spellings(spellings_file)

// A `missing` echo belongs to a thing that has gone, and is left for the reader to hear.
pub type Mood = contradict | confess | complain | missing

// The sound that a text ends with, as far back as verse/sounds.txt can say it.
pub spec fn sound_of(text: [u8]) -> [u8] {
  opaque
  words.sound_of(lexicon.words_in(text))
}

// Whether all of `echo`, said aloud, is how `line` ends.
pub spec fn is_closing_sound(line: [u8], echo: [u8]) -> Bool {
  opaque
  words.can_say(lexicon.words_in(echo))
    and sound_of(echo).size > 0
    and sound_of(line).ends_with(sound_of(echo))
}

// In verse/gossip.txt, and nowhere else, each call begins with this.
const mistake_slot = "\{Mistake}"

// Anything before its first letter would make an echo look farther away.
pub type EchoText = Text where it.size > 0 and it[0].is_letter()

// A call and its echo, with what the bat makes of them. Only `parse_pair` builds one.
pub type Pair {
  pub readonly call: Text,  // in gossip, this is what follows the mistake
  pub readonly is_gossip: Bool,
  pub readonly mood: Mood,
  pub readonly echo: EchoText,
  pub readonly sound: Sound,    // the echo's
  pub readonly hope: Text,      // her misunderstanding, which rhymes with the call
  pub readonly mistake: Text?,  // what she believes from then on, as a clause of three beats
}

pub spec fn Pair.rings_true(self) -> Bool {
  @sound.bytes == sound_of(@echo)
    and is_closing_sound(@call, @echo)
    and (not @is_gossip or starts_with_pause(@call))
}

// In gossip the mistake changes, so the echo can't reach back into it.
pub fn Pair.has_true_echo(self) -> Bool {
  claim if result { @rings_true() }

  said = words.sound(@echo) catch lexicon.LexiconError(_) { return false }
  said == @sound
    and not said.is_empty()
    and words.closing_sound(@call).ends_with(said)
    and (not @is_gossip or starts_with_pause(@call))
}

fn starts_with_pause(text: Str) -> Bool { text.get(0) is some('.' | ',' | ';' | '!') }

// Returns the whole line that she calls.
pub fn Pair.line(self, slots: Slots) -> Text {
  // Whatever mistake she passes on, the echo is still true.
  claim if @rings_true() { is_closing_sound(result, @echo) }

  if not @is_gossip { return @call }
  lead = grammar.fill(mistake_slot, slots)
  proof if @rings_true() { words.lead_keeps_ending(lead, @call) }
  lead + @call
}

// This is how she greets the barn when she wakes.
pub fn Pair.is_greeting(self) -> Bool { @call.starts_with("Good evening") }

// An order is never taken as an answer, so a blank spelled "look out" could never be filled.
pub type Spelling = Text where not typing.has_order(typing.words(it))

// Returns each way in which a player who has only heard the echo may write it.
pub fn Pair.spellings(self) -> List<Spelling> {
  claim result.has(@echo)

  [Spelling(@echo)] + (other_spellings.get(@sound) else [])
}

// Pairs whose echoes are heard, and never left blank.
pub type HeardPairs = List<Pair> where it.all(pair => pair.mood != :missing)

// A thing is called after dusk, when it's too late for the greeting.
pub type Replies = List<Pair> where it.all(pair => pair.mood != :missing and not pair.is_greeting())
pub type Blanks = List<Pair> where it.all(pair => pair.mood == :missing and not pair.is_greeting())

pub type Level = wall | roof | floor

pub data Thing {
  name: Text,  // two syllables, with the stress on the first
  level: Level,
  was: Text,          // what it did last autumn, in three beats
  map: List<Text>,    // its couplet in the dawn poem, with the slots {Where} and {Mistake}
  told: List<Text>,   // the four lines in which she takes the news that it has gone
  truth: List<Text>,  // its couplet in the dawn poem once she knows, with the slot {Where}
  pairs: Replies,     // empty if it's never there
  blanks: Blanks,     // empty if it's never gone
}

pub fn Thing.all_pairs(self) -> List<Pair> { @pairs + @blanks }

// Each holds the line, or the paragraph's first line, that's at fault.
pub type StockError =
  | malformed(Text)
  | false_echo(Text)
  | false_rhyme(Text)
  | stumbles(Text)
  | misplaced(Text)

// A data file is paragraphs, and each line of one is a key and its text.
type Paragraph = List<(Text, Text)>

fn paragraphs(text: Str) -> List<Paragraph> {
  text.split_text("\n\n")
    .map(block => lexicon.entries(block).map(line => {
      (key, rest) = line.cut(' ')
      (Text(key), Text((rest else "").trim()))
    }))
    .filter(paragraph => not paragraph.is_empty())
}

fn malformed(paragraph: Paragraph) -> StockError {
  :malformed(paragraph.first().map(((key, text)) => "{key} {text}") else "")
}

fn parse_pair(paragraph: Paragraph, is_gossip: Bool = false) -> Pair {
  claim if succeeds { result.rings_true() }

  [("call", line), (verb, answer), ("hope", hope), ..] = paragraph else fail malformed(paragraph)
  mood = Mood.from_name(verb) else fail malformed(paragraph)
  mistake: Text? = match paragraph[3..] {
    [] => none
    [("mistake", clause)] => clause
    else => fail malformed(paragraph)
  }

  if line.starts_with(mistake_slot) != is_gossip { fail StockError.misplaced(line) }
  call = line.trim_prefix(mistake_slot)
  if is_gossip and not starts_with_pause(call) { fail malformed(paragraph) }

  echo = EchoText.of(answer) else fail StockError.false_echo(line)
  spoken = if is_gossip { "The tractor is a tsar{call}" } else { call }
  {
    if not prosody.is_echo(words, spoken, echo) { fail StockError.false_echo(line) }
    if not prosody.rhymes(words, spoken, hope) { fail StockError.false_rhyme(hope) }
  } catch prosody.Stumble(why) {
    fail StockError.stumbles("{line} / {hope}: {why}")
  }

  pair = Pair { call, is_gossip, mood, echo, sound: words.sound(echo), hope, mistake }
  if not pair.has_true_echo() { fail StockError.false_echo(line) }
  pair
}

// Reads what the barn itself says, or any thing that is there, so none of it can be a blank.
fn parse_pairs(text: Str, is_gossip: Bool) -> HeardPairs {
  pairs = paragraphs(text).map(paragraph => parse_pair(paragraph, is_gossip))
  if pairs.first_where(pair => pair.mood == :missing) is some(blank) {
    fail StockError.misplaced(blank.call)
  }

  pairs
}

// Reads lines such as "flue: flew, flu", and files the other spellings under their sound.
fn parse_spellings(text: Str) -> Map<Sound, List<Spelling>> {
  var by_sound = Map<Sound, List<Spelling>>()
  for line in lexicon.entries(text) {
    (word, some(others)) = line.cut(':') else fail StockError.malformed(line)
    sound = words.sound(word)
    for other in others.split(',') {
      if words.sound(other) != sound { fail StockError.false_echo(line) }
      by_sound.get_or_insert(sound, []).push(other.trim())
    }
  }

  by_sound
}

fn lines_under(wanted: Str, paragraph: Paragraph) -> List<Text> {
  paragraph.filter_map(((key, line)) => if key == wanted { line } else { none })
}

fn parse_thing(text: Str) -> Thing {
  blocks = paragraphs(text)
  head = blocks.first() else fail StockError.malformed("")
  [("thing", name), ("level", level), ("was", was), ..] = head else fail malformed(head)
  if not head[3..].all(((key, _)) => key is "map" | "told" | "truth") { fail malformed(head) }
  pairs = blocks[1..].map(paragraph => parse_pair(paragraph))
  Thing {
    name,
    level: Level.from_name(level) else fail malformed(head),
    was,
    map: lines_under("map", head),
    told: lines_under("told", head),
    truth: lines_under("truth", head),
    pairs: pairs.filter(pair => pair.mood != :missing),
    blanks: pairs.filter(pair => pair.mood == :missing),
  }
}
