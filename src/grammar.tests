import ./barn { Direction }
import ./prosody
import ./samples { all_mistakes, all_pairs }
import ./stock

// Returns all that a template can become, with its slots still to fill.
fn expansions(template: Str) -> List<Text> {
  var texts: List<Text> = [""]
  for piece in pieces(template) {
    endings: List<Text> = match piece {
      :plain(words) => [words]
      :named(name, is_capital) => if rules.get(name) is some(choices) {
        choices.flat_map(choice => expansions(choice)).map(text => with_case(text, is_capital))
      } else {
        ["\{{with_case(name, is_capital)}}"]
      }
    }

    texts = texts.flat_map(text => endings.map(ending => text + ending))
  }

  texts
}

const sentence_ends = ascii_set(".!?/")

// `rhythms` has one of the texts for each way in which they're stressed.
data Fillings { texts: List<Text>, rhythms: List<Text> }

fn with_rhythms(texts: [Text]) -> Fillings {
  by_rhythm = Map.of(texts, text => {
    syllables = prosody.syllables_of(stock.words, text)
    (syllables.map(each => (each.weight, each.is_in_long_word, each.ends_phrase)), text)
  })

  Fillings { texts, rhythms: by_rhythm.values() }
}

fn fillings() -> Map<Text, Fillings> {
  Map.of_pairs([
    ("mistake", with_rhythms(all_mistakes())),
    ("other", with_rhythms(all_mistakes())),
    ("name", with_rhythms(stock.things.map(thing => thing.name))),
    ("was", with_rhythms(stock.things.map(thing => thing.was))),
    ("where", with_rhythms(Direction.all.map(direction => Text(direction.phrase)))),
  ])
}

fn with_slot(take slots: Slots, name: Str, text: Str) -> Slots {
  slots[name] = text
  slots
}

// Whether each line, and each sentence, begins with a capital.
fn has_capitals(couplet: Str) -> Bool {
  couplet.split_in(sentence_ends).all(part => part.trim().get(0) is not some('a'..='z'))
}

// Tries each text in each slot. Whether a word scans depends on the stress of its neighbours, so it
// also tries every combination of rhythms.
fn check_couplet(template: Str, all_fillings: Map<Text, Fillings>) {
  usual: Slots = Map.of_pairs(all_fillings.map((name, slot) => (name, slot.texts[0])))
  var singles = List<Slots>(), combinations: List<Slots> = [usual]
  for name, slot in all_fillings {
    if not template.lower_ascii().contains("\{{name}}") { continue }
    singles += slot.texts.map(text => with_slot(usual, name, text))
    combinations =
      combinations.flat_map(slots => slot.rhythms.map(text => with_slot(slots, name, text)))
  }

  for slots in singles + combinations {
    couplet = fill(template, slots)
    (first, second) = couplet.cut_text(" / ")
    verdict = { "{prosody.rhymes(stock.words, first, second else "")}" } catch e { "{e}" }
    expect (couplet, verdict) == (couplet, "true")
    expect (couplet, has_capitals(couplet)) == (couplet, true)
  }
}

test "every couplet that the grammar can compose scans and rhymes" {
  set_time_limit(120s)
  all_fillings = fillings()
  for name, _ in rules {
    // The other rules are fragments, which are checked inside the couplets that use them.
    for text in expansions("\{{name}}") {
      if text.contains(" / ") { check_couplet(text, all_fillings) }
    }
  }
}

test "each thing's couplet in the map scans and rhymes" {
  set_time_limit(120s)
  all_fillings = fillings()
  for thing in stock.things {
    if not thing.pairs.is_empty() { check_couplet(thing.map.join(" / "), all_fillings) }
  }
}

test "the news of each thing that can go, and its true couplet, scan and rhyme in any direction" {
  all_fillings = fillings()
  for thing in stock.things {
    sizes = if thing.blanks.is_empty() { (0, 0) } else { (4, 2) }
    expect (thing.name, (thing.told.size, thing.truth.size)) == (thing.name, sizes)
    if thing.blanks.is_empty() { continue }

    expect slots_in(thing.told.join(" ")) == [] and slots_in(thing.truth.join(" ")) == ["where"]
    for couplet in (thing.told + thing.truth).chunks(2) {
      check_couplet(couplet.join(" / "), all_fillings)
    }
  }
}

fn slots_in(template: Str) -> List<Text> {
  names =
    pieces(template).filter_map(piece => if piece is :named(name, _) { Text(name) } else { none })
  Set.of(names).keys().sorted()
}

// For each rule that a night composes: the slots that it has to use, and the others that it's
// given.
const verse_rules: List<(Text, List<Text>, List<Text>)> = [
  ("dusk", [], []),
  ("near", ["name", "was", "where"], []),
  ("far", ["name", "was", "where"], []),
  ("memory", ["name", "was", "where"], []),
  ("news", ["mistake", "name"], ["was", "where"]),
  ("tangle", ["mistake", "other"], ["name", "was", "where"]),
  ("again", ["mistake"], ["name", "was", "where"]),
  ("spent", ["mistake"], ["name", "was", "where"]),
  ("shy", ["name", "where"], ["was"]),
  ("again-gone", ["mistake"], ["name", "was", "where"]),
  ("spent-gone", ["mistake"], ["name", "was", "where"]),
  ("known-gone", ["name", "where"], ["was"]),
  ("dawn", [], []),
  ("map-gone", ["mistake", "where"], ["name", "was"]),
  ("map-unasked", ["name", "where"], ["was"]),
]

// A night only meets a few of the choices, and the test above skips whatever isn't a couplet.
test "every choice of a verse's rule is a couplet, and brings back the mistakes that it's given" {
  for (name, needed, spare) in verse_rules {
    for text in rules[name].flat_map(choice => expansions(choice)) {
      expect (text, text.count(" / ")) == (text, 1)
      expect (text, slots_in(text).filter(slot => not spare.has(slot))) == (text, needed)
    }
  }

  for thing in stock.things {
    if not thing.pairs.is_empty() { expect slots_in(thing.map.join(" ")) == ["mistake", "where"] }
  }
}

test "every other rule is a fragment that some rule uses" {
  used = rules.values().flat_map(choices => choices.flat_map(choice => slots_in(choice)))
  for name, _ in rules {
    expect (name, used.has(name)) == (name, not verse_rules.any(rule => rule.0 == name))
  }
}

// The proof that she only repeats her own mistakes is about the slots.
test "no mistake is written into the verse itself" {
  lines = rules.keys().flat_map(name => expansions("\{{name}}"))
    + all_pairs().flat_map(pair => [pair.call, pair.hope])
    + stock.things.flat_map(thing => thing.map + ["the {thing.name} {thing.was}"])
    + stock.things.flat_map(thing => thing.told + thing.truth)
  text = lines.join("\n").lower_ascii()
  expect all_mistakes().filter(mistake => text.contains(mistake.lower_ascii())) == []
}

test "a slot takes a capital where it's written with one" {
  slots: Slots = Map.of_pairs([("where", "due north"), ("name", "tractor")])
  expect fill("\{Where}, the \{name}.", slots) == "Due north, the tractor."
}

// The tests above read the rules for themselves. This ties them to what a night is really given.
test "a composed verse is one of its rule's choices, with each slot's own text in it" (seed: Int) {
  slots: Slots =
    Map.of(["mistake", "other", "name", "was", "where"][..], name => (Text(name), "a-{name}"))
  var composer = Composer(random.new(seed))
  for (name, _, _) in verse_rules {
    choices = expansions("\{{name}}").map(template => fill(template, slots))
    expect choices.has(composer.compose(name, slots).join(" / "))
  }
}

test "she uses every choice before she repeats one" (seed: Int) {
  var composer = Composer(random.new(seed))
  openings = List.filled_by(rules["dusk"].size, _ => composer.compose("dusk", Map())[0])
  expect Set.of(openings).size == openings.size
}
