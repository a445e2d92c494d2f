// The ear of the program: whether a line scans, whether two lines rhyme, and whether an echo is
// really how a line ends. Every line is an iambic pentameter.
import ./lexicon { Lexicon, Sound }

const syllables_per_line = 10

pub type Stumble = wrong_length(Int) | off_the_beat(Text) | ending_has_no_sound

// Returns the number of syllables, or fails if the line doesn't scan. It allows the two usual
// liberties: a stress on the very first syllable, and a weak eleventh one.
pub fn scan(words: Lexicon, line: Str) -> Int {
  var syllables = 0, ends_weakly = false
  for spelling in lexicon.spellings(line) {
    word = words.word(spelling)
    stress_at = syllables + word.stressed
    is_on_beat = stress_at % 2 == 1
    fits = if word.syllables > 1 {
      is_on_beat or stress_at == 0
    } else {
      not (is_on_beat and word.weight == :article)
    }

    if not fits { fail Stumble.off_the_beat(spelling) }
    syllables += word.syllables
    ends_weakly = word.stressed < word.syllables - 1 or spelling == "it"
  }

  if syllables != syllables_per_line and not (syllables == syllables_per_line + 1 and ends_weakly) {
    fail Stumble.wrong_length(syllables)
  }

  syllables
}

// Returns a line's sound from the vowel of its last beat. Two lines rhyme if these are equal.
pub fn rhyme_sound(words: Lexicon, line: Str) -> Sound {
  wanted = scan(words, line) - syllables_per_line + 1
  var tail = ""
  for phoneme in reverse words.closing_sound(line).char_list() {
    tail = "{phoneme}{tail}"
    if lexicon.count_syllables(tail) == wanted { return tail }
  }

  fail Stumble.ending_has_no_sound
}

// Returns the word that takes the last beat of a line that scans. Only a weak "it" can follow it.
fn rhyme_word(words: Lexicon, line: Str) -> Text {
  var syllables = 0
  for spelling in lexicon.spellings(line) {
    syllables += words.word(spelling).syllables
    if syllables >= syllables_per_line { return spelling }
  }

  fail Stumble.wrong_length(syllables)
}

// A word doesn't rhyme with itself.
pub fn rhymes(words: Lexicon, first: Str, second: Str) -> Bool {
  rhyme_sound(words, first) == rhyme_sound(words, second)
    and rhyme_word(words, first) != rhyme_word(words, second)
}

// An echo is the end of the line's sound, and reaches back at least to the line's last beat.
pub fn is_echo(words: Lexicon, line: Str, echo: Str) -> Bool {
  sound = words.sound(echo)
  words.closing_sound(line).ends_with(sound) and sound.ends_with(rhyme_sound(words, line))
}
