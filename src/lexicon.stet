// How words are said. Spelling is no guide to an echo ("wrecked" closes "correct", and "now"
// doesn't close "know"), so every judgement about sound or stress goes through this hand-written
// list.

// A run of speech, with one character for each phoneme.
pub type Sound = Text

// How much stress a syllable has. `either` is for one that's stressed or not, as its line needs.
pub type Weight = article | light | either | heavy

// `stressed` counts syllables from 0. Only the words that end a line or an echo need a sound.
pub data Word {
  syllables: Int,
  stressed: Int,
  weight: Weight = :heavy,  // of the stressed syllable. Any other is light
  sound: Sound? = none,
}

pub type Lexicon { words: Map<Text, Word> }

pub type LexiconError = unknown_word(Text) | listed_twice(Text) | bad_entry(Text)

// IPA writes these phonemes with two letters. Each gets one here, so that no echo can begin halfway
// through it.
const digraphs: List<(Text, Text)> = [
  ("eɪ", "A"),
  ("aɪ", "I"),
  ("oʊ", "O"),
  ("aʊ", "W"),
  ("ɔɪ", "Y"),
  ("tʃ", "C"),
  ("dʒ", "J"),
]

const vowels = "iɪɛæɑɒɔʊuʌɜəAIOWY"
const consonants = "pbtdkgfvθðszʃʒhmnŋlrwjCJ"

pub fn is_vowel(phoneme: Char) -> Bool { vowels.char_list().has(phoneme) }

pub fn count_syllables(sound: Str) -> Int { sound.char_list().count(is_vowel) }

fn from_ipa(ipa: Str) -> Word {
  var marked: Text = ipa
  for (letters, phoneme) in digraphs { marked = marked.replace(letters, phoneme) }

  sound = marked.replace("ˈ", "")
  syllables = count_syllables(sound)
  (before_stress, after_stress) = marked.cut_text("ˈ")
  is_speech = sound.char_list().all(each => is_vowel(each) or consonants.char_list().has(each))
  if not is_speech or syllables == 0 or (syllables > 1) != (after_stress is not none) {
    fail LexiconError.bad_entry(ipa)
  }

  Word {
    syllables,
    stressed: if syllables == 1 { 0 } else { count_syllables(before_stress) },
    sound,
  }
}

// Reads a shape such as "x/x", which is three syllables with the stress on the second.
fn from_shape(shape: Str) -> Word {
  stressed = shape.find('/') else fail LexiconError.bad_entry(shape)
  if shape.replace("x", "") != "/" { fail LexiconError.bad_entry(shape) }
  Word { syllables: shape.size, stressed }
}

// Returns the lines of a data file that aren't blank or comments.
pub fn entries(text: Str) -> List<Str> {
  text.lines().filter(line => not line.is_blank() and not line.starts_with("#"))
}

// `sounds` has entries such as "trust=trʌst". Each line of `stresses` is a shape and its words,
// and each line of `weights` is a weight and its words.
pub fn Lexicon.new(sounds: Str, stresses: Str, weights: Str) -> Lexicon {
  var lexicon = Lexicon { words: Map() }
  for line in entries(sounds) {
    for entry in line.words() {
      (spelling, some(ipa)) = entry.cut('=') else fail LexiconError.bad_entry(entry)
      lexicon.add(spelling, from_ipa(ipa))
    }
  }

  for line in entries(stresses) {
    (shape, some(spellings)) = line.cut(' ') else fail LexiconError.bad_entry(line)
    for spelling in spellings.words() { lexicon.add(spelling, from_shape(shape)) }
  }

  for line in entries(weights) {
    (name, some(spellings)) = line.cut(' ') else fail LexiconError.bad_entry(line)
    weight = Weight.from_name(name) else fail LexiconError.bad_entry(line)
    for spelling in spellings.words() { lexicon.lighten(spelling, weight) }
  }

  lexicon
}

fn Lexicon.lighten(edit self, spelling: Str, weight: Weight) {
  edit word = @words.get(spelling) else fail LexiconError.unknown_word(spelling)
  if word.syllables > 1 { fail LexiconError.bad_entry(spelling) }
  if word.weight != :heavy { fail LexiconError.listed_twice(spelling) }
  word.weight = weight
}

fn Lexicon.add(edit self, spelling: Str, take word: Word) {
  if @words.has(spelling) { fail LexiconError.listed_twice(spelling) }
  @words[spelling] = word
}

// What the claims mean by a line's words: the runs of letters and apostrophes, in lower case.
pub spec fn words_in(line: [u8]) -> [[u8]] {
  line.map(byte => plain_byte(byte)).parts(' ').filter(word => word.size > 0)
}

spec fn plain_byte(byte: u8) -> u8 {
  if byte is 'A'..='Z' { byte + 32 } else if byte is 'a'..='z' | '\'' { byte } else { ' ' }
}

// Returns a line's words in lower case, without punctuation. A hyphen parts two words.
pub fn split_words(line: Str) -> List<Text> {
  claim result.map(word => word.bytes) == words_in(line)

  var letters = ""
  for byte in line.bytes {
    letters.push(if byte.is_letter() or byte == '\'' { byte.lower_ascii() } else { ' ' })
  }

  letters.split(' ').filter(word => word.size > 0).map(word => Text(word))
}

pub fn Lexicon.word(self, spelling: Str) -> Word {
  @words.get(spelling) else fail LexiconError.unknown_word(spelling)
}

spec fn Lexicon.listed_sound(self, word: [u8]) -> Sound? {
  if is_utf8(word) { @words.get(word)?.sound } else { none }
}

// The sound of these words, going back from the last for as long as their sounds are listed.
pub spec fn Lexicon.sound_of(self, words: [[u8]]) -> [u8] {
  last = words.last() else return []
  sound = @listed_sound(last) else return []
  @sound_of(words[..words.size - 1]) + sound.bytes
}

pub spec fn Lexicon.can_say(self, words: [[u8]]) -> Bool {
  every word in words { @listed_sound(word) is not none }
}

// Returns the sound of a line's last words, going back as far as their sounds are listed.
pub fn Lexicon.closing_sound(self, line: Str) -> Sound {
  claim result.bytes == @sound_of(words_in(line))

  var closing = ""
  for at, spelling in reverse split_words(line) {
    invariant @sound_of(words_in(line)) == @sound_of(words_in(line)[..at]) + closing.bytes

    sound = @words.get(spelling)?.sound else break
    closing = sound + closing
  }

  closing
}

// Returns the sound of a whole phrase.
pub fn Lexicon.sound(self, phrase: Str) -> Sound {
  claim if succeeds {
    @can_say(words_in(phrase)) and result.bytes == @sound_of(words_in(phrase))
  }

  var whole = ""
  for at, spelling in split_words(phrase) {
    invariant @can_say(words_in(phrase)[..at]) and whole.bytes == @sound_of(words_in(phrase)[..at])

    whole += @word(spelling).sound else fail LexiconError.unknown_word(spelling)
  }

  whole
}

pub spec fn parts_words(byte: u8) -> Bool { plain_byte(byte) == ' ' }

// Words that are put in front of a line don't change how it ends.
pub proof fn Lexicon.lead_keeps_ending(self, lead: [u8], line: [u8]) {
  require line.size > 0 and parts_words(line[0])
  claim @sound_of(words_in(lead + line)).ends_with(@sound_of(words_in(line)))

  spec before = lead.map(byte => plain_byte(byte))
  spec after = line[1..].map(byte => plain_byte(byte))
  prove line.map(byte => plain_byte(byte)) == line[..0] + [' '] + after
  prove (lead + line).map(byte => plain_byte(byte)) == before + [' '] + after
  @earlier_words_keep_ending(words_in(lead), words_in(line))
}

proof fn Lexicon.earlier_words_keep_ending(self, earlier: [[u8]], words: [[u8]]) {
  claim @sound_of(earlier + words).ends_with(@sound_of(words))

  if words.size > 0 { @earlier_words_keep_ending(earlier, words[..words.size - 1]) }
}
