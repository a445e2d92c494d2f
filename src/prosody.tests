const sample = Lexicon(
  """
    trust=trʌst rust=rʌst must=mʌst crust=krʌst correct=kəˈrɛkt wrecked=rɛkt know=noʊ no=noʊ now=naʊ
    seem=sim old=oʊld mould=moʊld slumber=ˈslʌmbər lumber=ˈlʌmbər er=ər coin=kɔɪn in=ɪn
    it=ɪt itch=ɪtʃ twitch=twɪtʃ
    """,
  "/ dear are you i can a the is\n/x tractor something",
  "article a the\nlight are can i in is it must you\neither dear no now",
)

const call = "Dear tractor, are you something I can trust?"

// Returns a line that scans, given an ending whose first syllable is the ninth.
fn ending(last_words: Str) -> Text { "Dear tractor, are you something I {last_words}" }

test "a pentameter scans, even with a stressed start or a weak end" {
  expect scan(sample, call) == 10
  expect scan(sample, "Tractor, dear, are you something I can trust?") == 10
  expect scan(sample, ending(each("can slumber", "can trust it"))) == 11
}

test "a line stumbles if it's the wrong length, or a stress is off the beat" {
  expect scan(sample, "") fails Stumble.wrong_length(0)
  expect scan(sample, ending("trust")) fails Stumble.wrong_length(9)
  expect scan(sample, ending("can trust, dear")) fails Stumble.wrong_length(11)
  expect scan(sample, ending("slumber")) fails Stumble.off_the_beat("slumber")
  expect scan(sample, "Dear, dear tractor, you are something I trust") fails Stumble.off_the_beat(
    "tractor"
  )
  expect scan(sample, "Dear tractor, a dear something I can trust") fails Stumble.off_the_beat("a")
}

test "rhyme goes by sound" {
  expect rhymes(sample, call, ending("can must"))
  expect rhymes(sample, ending("can slumber"), ending("can lumber"))
  expect not rhymes(sample, ending("can know"), ending("can now"))
  expect not rhymes(sample, call, call)
  expect rhymes(sample, call, ending("can, dear")) fails Stumble.ending_has_no_sound
}

test "a word doesn't rhyme with itself, whatever it begins with or is followed by" {
  expect not rhymes(sample, ending("can itch"), "Dear something, are you tractor, are you itch?")
  expect not rhymes(sample, ending("can trust it"), ending(each("can trust It", "can trust-it")))
  expect rhymes(sample, ending("can trust it"), ending("can rust it"))
  expect rhymes(sample, ending("can itch"), ending("can twitch"))
}

test "an echo goes by sound, and may begin in an earlier word" {
  expect is_echo(sample, call, "Rust.")
  expect is_echo(sample, ending("correct"), "Wrecked.")
  expect is_echo(sample, ending("can know"), "No.")
  expect is_echo(sample, ending("seem old"), "Mould.")
}

test "a rhyme, a spelling, half a vowel or a weak syllable is no echo" {
  expect not is_echo(sample, call, each("Must.", "Crust.", ""))
  expect not is_echo(sample, ending("can know"), "Now.")
  expect not is_echo(sample, ending("can coin"), "In.")
  expect not is_echo(sample, ending("can slumber"), "Er.")
}
