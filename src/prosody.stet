// The ear of the program: whether a line scans, whether two lines rhyme, and whether an echo is
// really how a line ends. Every line is an iambic pentameter.
import ./lexicon { Lexicon, Sound, Weight }

const syllables_per_line = 10

// A light syllable can pass for a beat, but most of the five in a line have to be real.
const least_real_beats = 3

const pauses = ascii_set(",.;:!?()")

// Anything else, such as a digit, would be printed without being heard.
const speech = ascii_set_where(byte => byte.is_letter() or pauses.has(byte) or " '\"-".has(byte))

fn is_speech(text: Str) -> Bool { text.bytes.all(byte => speech.has(byte)) }

pub type Stumble =
  | not_speech
  | wrong_length(Int)
  | off_the_beat(Text)
  | too_few_beats(Int)
  | ending_has_no_sound

pub data Syllable {
  spelling: Text,  // of its word
  weight: Weight,
  is_in_long_word: Bool,
  ends_phrase: Bool,
}

pub fn syllables_of(words: Lexicon, line: Str) -> List<Syllable> {
  var syllables = List<Syllable>()
  for phrase in line.split_in(pauses) {
    for spelling in lexicon.split_words(phrase) {
      word = words.word(spelling)
      for index in 0..word.syllables {
        weight = if index == word.stressed { word.weight } else { :light }
        is_in_long_word = word.syllables > 1
        syllables.push(Syllable { spelling, weight, is_in_long_word, ends_phrase: false })
      }
    }

    if edit syllables.last() is some(last) { last.ends_phrase = true }
  }

  syllables
}

// The voice can rest on a light word that comes before a pause, as in "For me?"
fn Syllable.can_be_stressed(self) -> Bool { @weight is :either | :heavy or @ends_phrase }

// An article can't take a beat, and a long word's stress has to. A heavy short word can fall off
// the beat, as in "dear old friend", unless that leaves the beat to a light word beside it, as in
// "my old friend". Any stress may fall on the very first syllable.
fn is_misplaced(syllables: [Syllable], at: Int) -> Bool {
  syllable = syllables[at]
  if at % 2 == 1 { return syllable.weight == :article }
  if at == 0 or syllable.weight != :heavy { return false }

  steals_from_next = not syllable.ends_phrase and not syllables[at + 1].can_be_stressed()
  syllable.is_in_long_word or not syllables[at - 1].can_be_stressed() or steals_from_next
}

// The first foot may be turned round, so either of its syllables will do.
fn count_real_beats(syllables: [Syllable]) -> Int {
  first = if syllables[..2].any(syllable => syllable.can_be_stressed()) { 1 } else { 0 }
  first + [3, 5, 7, 9].count(at => syllables[at].can_be_stressed())
}

// Returns the number of syllables, or fails if the line doesn't scan. It allows the two usual
// liberties: a stress on the very first syllable, and a weak eleventh one.
pub fn scan(words: Lexicon, line: Str) -> Int {
  if not is_speech(line) { fail Stumble.not_speech }

  syllables = syllables_of(words, line)
  ends_weakly = syllables.last() is some(last)
    and last.weight != :heavy
    and (last.is_in_long_word or last.spelling == "it")
  size = syllables.size
  if size != syllables_per_line and not (size == syllables_per_line + 1 and ends_weakly) {
    fail Stumble.wrong_length(size)
  }

  for at, syllable in syllables {
    if is_misplaced(syllables, at) { fail Stumble.off_the_beat(syllable.spelling) }
  }

  beats = count_real_beats(syllables)
  if beats < least_real_beats { fail Stumble.too_few_beats(beats) }
  size
}

// Returns a line's sound from the vowel of its last beat. Two lines rhyme if these are equal.
pub fn rhyme_sound(words: Lexicon, line: Str) -> Sound {
  wanted = scan(words, line) - syllables_per_line + 1
  var tail = ""
  for phoneme in reverse words.closing_sound(line).char_list() {
    tail = "{phoneme}{tail}"
    if lexicon.count_syllables(tail) == wanted { return tail }
  }

  fail Stumble.ending_has_no_sound
}

// Returns the word that takes the last beat of a line that scans. Only a weak "it" can follow it.
fn rhyme_word(words: Lexicon, line: Str) -> Text {
  syllables_of(words, line)[syllables_per_line - 1].spelling
}

// A word doesn't rhyme with itself.
pub fn rhymes(words: Lexicon, first: Str, second: Str) -> Bool {
  rhyme_sound(words, first) == rhyme_sound(words, second)
    and rhyme_word(words, first) != rhyme_word(words, second)
}

// An echo is the end of the line's sound, and reaches back at least to the line's last beat.
pub fn is_echo(words: Lexicon, line: Str, echo: Str) -> Bool {
  if not is_speech(echo) { return false }

  sound = words.sound(echo)
  words.closing_sound(line).ends_with(sound) and sound.ends_with(rhyme_sound(words, line))
}
