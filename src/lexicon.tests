fn sample() -> Lexicon {
  Lexicon(
    "# A comment.\ntrust=trʌst correct=kəˈrɛkt\nseem=sim old=oʊld",
    "/ i can\n/x tractor",
    "light i\neither old",
  )
}

expect split_words("\"Dear tractor,\" I'm north-east!")
  == ["dear", "tractor", "i'm", "north", "east"]

test "a word's syllables and stress come from its sound or its shape" {
  expect sample().word("correct") == Word { syllables: 2, stressed: 1, sound: "kərɛkt" }
  expect sample().word("old") == Word { syllables: 1, stressed: 0, weight: :either, sound: "Old" }
  expect sample().word("tractor") == Word { syllables: 2, stressed: 0 }
  expect sample().word("plough") fails :unknown_word("plough")
}

test "a short word is heavy unless it's listed as lighter" {
  expect sample().word("i").weight == :light and sample().word("can").weight == :heavy
}

test "a closing sound runs across words, as far back as they have sounds" {
  expect sample().closing_sound("Trust, I can seem old.") == "simOld"
  expect sample().closing_sound("Old tractor") == ""
  expect sample().sound("Seem old!") == "simOld"
  expect sample().sound("I seem old") fails :unknown_word("i")
}

test "a slip in the lists is refused" {
  expect Lexicon("trust=trʌst", "/ trust", "") fails :listed_twice("trust")
  expect Lexicon(each("trust", "trust=trʌct", "hm=hm", "correct=kərɛkt"), "", "") fails :bad_entry(
    _
  )
  expect Lexicon("", each("xx tractor", "// tractor", "/x"), "") fails :bad_entry(_)
  expect Lexicon(
    "",
    "/x tractor",
    each("light tractor", "slight tractor", "light"),
  ) fails :bad_entry(_)
  expect Lexicon("", "/ of", "light off") fails :unknown_word("off")
  expect Lexicon("", "/ of", "light of\neither of") fails :listed_twice("of")
}
