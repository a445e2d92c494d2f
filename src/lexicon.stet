// How words are said. Spelling is no guide to an echo ("wrecked" closes "correct", and "now"
// doesn't close "know"), so every judgement about sound or stress goes through this hand-written
// list.

// A run of speech, with one character for each phoneme.
pub type Sound = Text

// How much stress a syllable has. `either` is for one that's stressed or not, as its line needs.
pub type Weight = article | light | either | heavy

// `stressed` counts syllables from 0. Only the words that end a line or an echo need a sound.
pub data Word {
  syllables: Int,
  stressed: Int,
  weight: Weight = :heavy,  // of the stressed syllable. Any other is light
  sound: Sound? = none,
}

pub type Lexicon { words: Map<Text, Word> }

pub type LexiconError = unknown_word(Text) | listed_twice(Text) | bad_entry(Text)

// IPA writes these phonemes with two letters. Each gets one here, so that no echo can begin halfway
// through it.
const digraphs: List<(Text, Text)> = [
  ("eɪ", "A"),
  ("aɪ", "I"),
  ("oʊ", "O"),
  ("aʊ", "W"),
  ("ɔɪ", "Y"),
  ("tʃ", "C"),
  ("dʒ", "J"),
]

const vowels = "iɪɛæɑɒɔʊuʌɜəAIOWY"
const consonants = "pbtdkgfvθðszʃʒhmnŋlrwjCJ"

pub fn is_vowel(phoneme: Char) -> Bool { vowels.char_list().has(phoneme) }

pub fn count_syllables(sound: Str) -> Int { sound.char_list().count(is_vowel) }

fn from_ipa(ipa: Str) -> Word {
  var marked: Text = ipa
  for (letters, phoneme) in digraphs { marked = marked.replace(letters, phoneme) }

  sound = marked.replace("ˈ", "")
  syllables = count_syllables(sound)
  (before_stress, after_stress) = marked.cut_text("ˈ")
  is_speech = sound.char_list().all(each => is_vowel(each) or consonants.char_list().has(each))
  if not is_speech or syllables == 0 or (syllables > 1) != (after_stress is not none) {
    fail LexiconError.bad_entry(ipa)
  }

  Word {
    syllables,
    stressed: if syllables == 1 { 0 } else { count_syllables(before_stress) },
    sound,
  }
}

// Reads a shape such as "x/x", which is three syllables with the stress on the second.
fn from_shape(shape: Str) -> Word {
  stressed = shape.find('/') else fail LexiconError.bad_entry(shape)
  if shape.replace("x", "") != "/" { fail LexiconError.bad_entry(shape) }
  Word { syllables: shape.size, stressed }
}

// Returns the lines of a data file that aren't blank or comments.
pub fn entries(text: Str) -> List<Str> {
  text.lines().filter(line => not line.is_blank() and not line.starts_with("#"))
}

// `sounds` has entries such as "trust=trʌst". Each line of `stresses` is a shape and its words,
// and each line of `weights` is a weight and its words.
pub fn Lexicon.new(sounds: Str, stresses: Str, weights: Str) -> Lexicon {
  var lexicon = Lexicon { words: Map() }
  for line in entries(sounds) {
    for entry in line.words() {
      (spelling, some(ipa)) = entry.cut('=') else fail LexiconError.bad_entry(entry)
      lexicon.add(spelling, from_ipa(ipa))
    }
  }

  for line in entries(stresses) {
    (shape, some(spellings)) = line.cut(' ') else fail LexiconError.bad_entry(line)
    for spelling in spellings.words() { lexicon.add(spelling, from_shape(shape)) }
  }

  for line in entries(weights) {
    (name, some(spellings)) = line.cut(' ') else fail LexiconError.bad_entry(line)
    weight = Weight.from_name(name) else fail LexiconError.bad_entry(line)
    for spelling in spellings.words() { lexicon.lighten(spelling, weight) }
  }

  lexicon
}

fn Lexicon.lighten(edit self, spelling: Str, weight: Weight) {
  edit word = @words.get(spelling) else fail LexiconError.unknown_word(spelling)
  if word.syllables > 1 { fail LexiconError.bad_entry(spelling) }
  if word.weight != :heavy { fail LexiconError.listed_twice(spelling) }
  word.weight = weight
}

fn Lexicon.add(edit self, spelling: Str, take word: Word) {
  if @words.has(spelling) { fail LexiconError.listed_twice(spelling) }
  @words[spelling] = word
}

// Returns a line's words in lower case, without punctuation. A hyphen parts two words.
pub fn spellings(line: Str) -> List<Text> {
  var letters = ""
  for byte in line.bytes {
    letters.push(if byte.is_letter() or byte == '\'' { byte.lower_ascii() } else { ' ' })
  }

  letters.words().map(word => Text(word))
}

pub fn Lexicon.word(self, spelling: Str) -> Word {
  @words.get(spelling) else fail LexiconError.unknown_word(spelling)
}

// Returns the sound of a line's last words, going back as far as their sounds are listed.
pub fn Lexicon.closing_sound(self, line: Str) -> Sound {
  var closing = ""
  for spelling in reverse spellings(line) {
    sound = @words.get(spelling)?.sound else break
    closing = sound + closing
  }

  closing
}

// Returns the sound of a whole phrase.
pub fn Lexicon.sound(self, phrase: Str) -> Sound {
  var whole = ""
  for spelling in spellings(phrase) {
    whole += @word(spelling).sound else fail LexiconError.unknown_word(spelling)
  }

  whole
}
