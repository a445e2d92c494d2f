import ./barn { Direction }
import ./prosody
import ./stock

// Returns all that a template can become, with its slots still to fill.
fn expansions(template: Str) -> List<Text> {
  var texts: List<Text> = [""]
  for piece in pieces(template) {
    endings: List<Text> = match piece {
      :plain(words) => [words]
      :named(name, is_capital) => if rules.get(name) is some(choices) {
        choices.flat_map(choice => expansions(choice)).map(text => with_case(text, is_capital))
      } else {
        ["\{{name}}"]
      }
    }

    texts = texts.flat_map(text => endings.map(ending => text + ending))
  }

  texts
}

fn fillings() -> Map<Text, List<Text>> {
  mistakes = stock.things.flat_map(thing => thing.all_pairs().filter_map(pair => pair.mistake))
  Map.of_pairs([
    ("mistake", mistakes),
    ("other", mistakes),
    ("name", stock.things.map(thing => thing.name)),
    ("was", stock.things.map(thing => thing.was)),
    ("where", Direction.all.map(direction => Text(direction.phrase))),
  ])
}

// A line is scanned a word at a time, so it's enough to vary one slot at a time.
fn check_couplet(template: Str, all_fillings: Map<Text, List<Text>>) {
  usual: Slots = Map.of_pairs(all_fillings.map((name, texts) => (name, texts[0])))
  var couplets: List<Text> = [fill(template, usual)]
  for name, texts in all_fillings {
    if not template.lower_ascii().contains("\{{name}}") { continue }
    var slots = copy usual
    for text in texts {
      slots[name] = text
      couplets.push(fill(template, slots))
    }
  }

  for couplet in couplets {
    (first, second) = couplet.cut_text(" / ")
    verdict = { "{prosody.rhymes(stock.words, first, second else "")}" } catch e { "{e}" }
    expect (couplet, verdict) == (couplet, "true")
  }
}

test "every couplet that the grammar can compose scans and rhymes" {
  all_fillings = fillings()
  for name, _ in rules {
    // The other rules are fragments, which are checked inside the couplets that use them.
    for text in expansions("\{{name}}") {
      if text.contains(" / ") { check_couplet(text, all_fillings) }
    }
  }
}

test "each thing's couplet in the map scans and rhymes" {
  all_fillings = fillings()
  for thing in stock.things {
    if not thing.pairs.is_empty() { check_couplet(thing.map.join(" / "), all_fillings) }
  }
}

test "a slot takes a capital where it's written with one" {
  slots: Slots = Map.of_pairs([("where", "due north"), ("name", "tractor")])
  expect fill("\{Where}, the \{name}.", slots) == "Due north, the tractor."
}

test "she uses every choice before she repeats one" (seed: Int) {
  var composer = Composer(random.new(seed))
  openings = List.filled_by(rules["dusk"].size, _ => composer.compose("dusk", Map())[0])
  expect Set.of(openings).size == openings.size
}
