import ./stock

const sample = Lexicon(
  """
    trust=trʌst rust=rʌst must=mʌst crust=krʌst correct=kəˈrɛkt wrecked=rɛkt know=noʊ no=noʊ now=naʊ
    seem=sim old=oʊld mould=moʊld slumber=ˈslʌmbər lumber=ˈlʌmbər er=ər coin=kɔɪn in=ɪn
    it=ɪt itch=ɪtʃ twitch=twɪtʃ
    """,
  "/ dear are you i can a the is make friend\n/x tractor something",
  "article a the\nlight are can i in is it must you\neither dear no now",
)

const call = "Dear tractor, are you something I can trust?"

// Returns a line that scans, given an ending whose first syllable is the ninth.
fn ending(last_words: Str) -> Text { "Dear tractor, are you something I {last_words}" }

test "a pentameter scans, even with a stressed start or a weak end" {
  expect scan(sample, call) == 10
  expect scan(sample, "Tractor, dear, are you something I can trust?") == 10
  expect scan(sample, ending(each("can slumber", "can trust it"))) == 11
}

test "a line stumbles if it's the wrong length, or a stress is off the beat" {
  expect scan(sample, "") fails Stumble.wrong_length(0)
  expect scan(sample, ending("trust")) fails Stumble.wrong_length(9)
  expect scan(sample, ending("can trust, dear")) fails Stumble.wrong_length(11)
  expect scan(sample, ending("slumber")) fails Stumble.off_the_beat("slumber")
  expect scan(sample, "Dear, dear tractor, you are something I trust") fails Stumble.off_the_beat(
    "tractor"
  )
  expect scan(sample, "Dear tractor, a dear something I can trust") fails Stumble.off_the_beat("a")
}

test "a heavy short word can't steal the beat from a light one" {
  for (line, thief) in [
    ("Old big wheels of gold and tin are quite strong.", "wheels"),
    ("And what is that, where you stand, big and square?", "stand"),
    ("Dear scarecrow, on the Fifth, did your sides split?", "sides"),
    ("Amen! How very pious, my old friend.", "old"),
    ("The ladder is a good friend of the barn.", "friend"),
  ] {
    expect scan(stock.words, line) fails Stumble.off_the_beat(Text(thief))
  }
}

test "a line that needs special emphasis on a short word stumbles" {
  line = each(
    "Due north of me, the tractor, like last year.",
    "To give the poor old tractor some more thought.",
    "Due north of me, the tractor. I'm too shy.",
    "What are you hiding in, that I can't spy?",
  )
  expect scan(stock.words, line) fails Stumble.off_the_beat(_)
}

test "a heavy short word can fall between two real beats, or beside a pause" {
  line = each(
    "Amen! How very pious, dear old friend.",
    "Wild oats! Dear me! Do mind the petticoats.",
    "And hail to you, good fellow! Have some ale.",
    "One lump, and milk, please. Shall I work the pump?",
  )
  expect scan(stock.words, line) == 10
}

test "a line of light words has too few beats" {
  expect scan(stock.words, "And if it is to be as it is old") fails Stumble.too_few_beats(1)
  expect scan(stock.words, "And if it is to be as good as old") fails Stumble.too_few_beats(2)
  expect scan(stock.words, "And if it is as big as it is old") fails Stumble.too_few_beats(2)
  expect scan(stock.words, "And if a king is big as he is old") == 10
  expect scan(stock.words, "Old as it is, the king is as a friend") == 10
}

test "rhyme goes by sound" {
  expect rhymes(sample, call, ending("can must"))
  expect rhymes(sample, ending("can slumber"), ending("can lumber"))
  expect not rhymes(sample, ending("can know"), ending("can now"))
  expect not rhymes(sample, call, call)
  expect rhymes(sample, call, ending("can, dear")) fails Stumble.ending_has_no_sound
}

test "a word doesn't rhyme with itself, whatever it begins with or is followed by" {
  expect not rhymes(sample, ending("can itch"), "Dear something, are you tractor, are you itch?")
  expect not rhymes(sample, ending("can trust it"), ending(each("can trust It", "can trust-it")))
  expect rhymes(sample, ending("can trust it"), ending("can rust it"))
  expect rhymes(sample, ending("can itch"), ending("can twitch"))
}

test "an echo goes by sound, and may begin in an earlier word" {
  expect is_echo(sample, call, "Rust.")
  expect is_echo(sample, ending("correct"), "Wrecked.")
  expect is_echo(sample, ending("can know"), "No.")
  expect is_echo(sample, "Dear tractor, rust can make a friend seem old.", "Mould.")
}

test "a rhyme, a spelling, half a vowel or a weak syllable is no echo" {
  expect not is_echo(sample, call, each("Must.", "Crust.", ""))
  expect not is_echo(sample, ending("can know"), "Now.")
  expect not is_echo(sample, ending("can coin"), "In.")
  expect not is_echo(sample, ending("can slumber"), "Er.")
}
