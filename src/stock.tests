import ./samples { all_blanks, all_mistakes, all_pairs }

const trust = "Dear tractor, are you something I can trust?"
const robust = "A Russian! So polite, and so robust."

fn pair(call: Str, echo: Str, hope: Str) -> Pair {
  parse_pair(paragraphs("call {call}\nconfess {echo}\nhope {hope}")[0])
}

test "the tractor answers as the spec says" {
  tractor = things.first_where(thing => thing.name == "tractor") else panic("no tractor")
  expect tractor.pairs.any(pair => pair.call == trust and pair.echo == "Rust.")
}

test "a false echo, a false rhyme or a limping line is refused" {
  expect pair(trust, "Rust.", robust).sound == "rʌst"
  expect pair(trust, each("Robust.", "Wrecked.", ""), robust) fails StockError.false_echo(trust)
  expect pair(trust, "Rust.", "A Russian! So polite, and so correct.") fails StockError.false_rhyme(
    _
  )
  expect pair(trust, "Rust.", "A Russian! So robust.") fails StockError.stumbles(_)
  expect pair("Dear tractor, can I trust?", "Rust.", robust) fails StockError.stumbles(_)
  expect parse_thing("thing tractor\nlevel wall") fails StockError.malformed("thing tractor")
  expect parse_thing("thing tractor\nlevel wall\nwas here\ntolled Oh.") fails StockError.malformed(
    _
  )
}

test "a reply that ends on the call's own word is refused" {
  hope = "To travel! Paris? Venice? What an itch!"
  expect pair(
    "What comes of tossing hay? A little itch?",
    "Itch.",
    hope,
  ) fails StockError.false_rhyme(hope)
}

test "what the ear would skip over, such as a digit, is refused" {
  call = each(
    "Dear tractor, are you something I can trust 2?",
    "Dear tractor & are you something I can trust?",
    "Dear tractor, are you something I can trusté?",
  )
  expect pair(call, "Rust.", robust) fails StockError.stumbles(_)
  expect pair(trust, each("Rust 2.", ". . . Rust.", "_Rust."), robust) fails StockError.false_echo(
    trust
  )
}

test "only gossip begins with a mistake, and a pause follows it" {
  text = "call \{Mistake}. Is that not so?\ncontradict Not so.\nhope That is, I have to say, so good to know."
  expect parse_pairs(text, is_gossip: true)[0].call == ". Is that not so?"
  expect parse_pairs(text, is_gossip: false) fails StockError.misplaced(_)
  expect parse_pairs(text.replace(". Is", " is"), is_gossip: true) fails StockError.malformed(_)
  expect parse_pairs(
    "call {trust}\nconfess Rust.\nhope {robust}",
    is_gossip: true,
  ) fails StockError.misplaced(trust)
}

test "only a thing can leave a blank" {
  expect parse_pairs(
    "call {trust}\nmissing Rust.\nhope {robust}",
    is_gossip: false,
  ) fails StockError.misplaced(trust)
}

test "a blank has at least the other spellings that the owner asked for" {
  wanted = """
    Air: heir, ere, e'er; Away: aweigh; Born: borne; Bye: by, buy; Eaten: Eton; Fair: fare;
    Flue: flew, flu; Lent: leant; Loan: lone; Market: mark it; Missed: mist; None: nun; Pie: pi;
    Sold: soled; Towed: toad, toed
    """

  blanks = all_blanks()
  for entry in wanted.split(';') {
    (word, some(others)) = entry.trim().cut_text(": ") else panic("each entry has a colon")
    blank = blanks.first_where(pair => pair.echo == "{word}.") else panic("{word} is a blank")
    expect others.split_text(", ").filter(other => not blank.spellings().has(other)) == []
  }
}

test "another spelling is refused unless it has just the same sound" {
  line = each("ember: remember", "towed: toad, tow", "flue:", "flue: flew,")
  expect parse_spellings(line) fails StockError.false_echo(Text(line))
  expect parse_spellings("flue flew") fails StockError.malformed(_)
  expect parse_spellings("flue: phlue") fails lexicon.LexiconError.unknown_word("phlue")
}

test "gossip scans, rhymes and is echoed, whichever mistake it passes on" {
  for mistake in all_mistakes() {
    for pair in gossip {
      line = pair.line(Map.of_pairs([("mistake", mistake)]))
      expect line == "T{mistake[1..]}{pair.call}"
      expect prosody.is_echo(words, line, pair.echo) and prosody.rhymes(words, line, pair.hope)
    }
  }
}

// So one thing can never use up the echoes of another.
test "no two pairs in the stock have the same echo" {
  pairs = all_pairs()
  for pair in pairs {
    expect pairs.filter(other => other.sound == pair.sound).map(other => other.call) == [pair.call]
  }
}

// The lexicon keeps apart what either accent does, so it takes "raw" and "roar" for two sounds.
fn in_southern_england(sound: Str) -> Text {
  phonemes = sound.char_list()
  var heard = ""
  for at, phoneme in phonemes {
    is_before_vowel = phonemes.get(at + 1) is some(next) and lexicon.is_vowel(next)
    if phoneme != 'r' or is_before_vowel {
      heard.push_char(phoneme)
    } else if at > 0 and phonemes[at - 1] is not 'ɑ' | 'ɔ' | 'ɜ' | 'ə' {
      heard.push_char('ə')
    }
  }

  heard
}

// There, "last" has the vowel of "cat", "cot" is "caught", "latter" is "ladder" and "new" is "noo".
fn in_america(sound: Str) -> Text {
  var heard: Text = sound
  for (from, to) in [
    ("ɑ", "æ"),
    ("ær", "ɑr"),
    ("ɒ", "ɔ"),
    ("tə", "də"),
    ("ti", "di"),
    ("nj", "n"),
  ] {
    heard = heard.replace(from, to)
  }

  heard
}

expect in_southern_england("rɔr") == "rɔ" and in_southern_england("bɛr") != "bɛ"
expect in_america("lætər") == in_america("lædər") and in_america("lɑst") != in_america("lɒst")

test "nor do two echoes sound the same in just one of the accents" {
  pairs = all_pairs()
  heard = pairs.map(pair => (in_southern_england(pair.sound), in_america(pair.sound), pair.call))
  for (english, american, call) in heard {
    alike = heard.filter(other => other.0 == english or other.1 == american)
    expect alike.map(other => other.2) == [call]
  }
}

test "a thing that can be gone has two blanks, and she never says the missing word" {
  for thing in things {
    expect thing.blanks.size >= 2 or (thing.blanks.is_empty() and not thing.pairs.is_empty())
    for pair in thing.blanks {
      said = lexicon.split_words("{pair.hope} {pair.mistake else ""}")
      expect not said.has(lexicon.split_words(pair.echo).join(" "))
    }
  }
}

test "each of the thirteen things that can go has its own news and its own true couplet" {
  can_go = things.filter(thing => not thing.blanks.is_empty())
  expect can_go.size == 13
  expect Set.of(can_go.flat_map(thing => thing.told + thing.truth)).size == 13 * 6
  for thing in can_go {
    expect thing.told[0].contains(thing.name) and thing.truth[1].contains(thing.name)
  }
}

// Two answers are enough to tell her, so a third blank may still be waiting when she speaks.
test "her lines about a thing with a third blank give none of its words away" {
  for thing in things.filter(thing => thing.blanks.size > 2) {
    said = " {lexicon.split_words((thing.told + thing.truth).join(" ")).join(" ")} "
    answers = thing.blanks.flat_map(blank => blank.spellings())
    expect answers.filter(word => said.contains(" {lexicon.split_words(word).join(" ")} ")) == []
  }
}

test "a thing that can be there has enough to say for three visits, in more than one mood" {
  for thing in things {
    if thing.pairs.is_empty() { continue }
    expect thing.pairs.size >= 6
    expect thing.pairs.any(pair => pair.mood != thing.pairs[0].mood)
  }
}

test "each answer leads to a mistake of its own, about that thing" {
  mistakes = all_mistakes()
  expect Set.of(mistakes).size == mistakes.size
  for thing in things {
    for pair in thing.all_pairs() {
      expect (pair.mistake else "").starts_with("the {thing.name}")
    }
  }
}

// Southern English and General American put the stress, or a syllable, in different places here.
const stressed_differently = """
  address adult advertisement aluminium aristocrat ballet baton beret brochure buffet cafe
  caffeine chalet chauffeur cigarette cliche controversy croissant debris debut detour dictate donate
  duvet fiance frustrate garage gateau gourmet harass laboratory locate magazine massage migrate
  moustache narrate perfume premier research rotate sachet salon sorbet translate vaccine vibrate
  weekend
  """

// And here they differ in a sound, in a way that the lexicon has no letter for.
const said_differently = """
  amok anti ate basil been buoy clerk depot derby docile dynasty either fertile figure fillet fragile
  from futile herb hostile leisure lever lieutenant missile mobile neither niche of pasta privacy
  process progress route schedule shone sloth sterile tomato vase vitamin was what
  wrath yoghurt zebra
  """

fn with_plurals(stems: Str) -> List<Text> {
  stems.words().list().flat_map(stem => ["{stem}", "{stem}s"])
}

fn is_listed(spelling: Str) -> Bool {
  _ = words.word(spelling) catch lexicon.LexiconError(_) { return false }
  true
}

// The lexicon has one entry for each word, so verse can only rely on what the two accents share.
test "no line's beat or echo depends on a word that the two accents say differently" {
  unsafe = with_plurals(stressed_differently).filter(is_listed)
    + with_plurals(said_differently).filter(word => not words.closing_sound(word).is_empty())
  expect unsafe == []
}

// The ear lets "has" take a beat anywhere, but plain speech gives it to a heavy word that follows.
fn leans_on_has(clause: Str) -> Bool {
  syllables = prosody.syllables_of(words, clause)
  syllables.size > 4 and syllables[3].spelling == "has" and syllables[4].weight == :heavy
}

test "no mistake takes the beat from a heavy word and gives it to has" {
  expect all_mistakes().filter(leans_on_has) == []
}

// These two were judged by ear.
test "a mistake is worded so that it scans with no special emphasis" {
  mistakes = Map.of(all_pairs(), pair => (Text(pair.echo), pair.mistake))
  expect mistakes["Tired."] == "the tractor's newly shod"
  expect mistakes["Nine."] == "the mirror's like a cat"
}
