// Composes the couplets around the echoes, from the rules in verse/grammar.txt.
import random
import ./lexicon

const grammar_file: Str = embed "../verse/grammar.txt"
const rules = parse_rules(grammar_file)

// The text for each slot, by its name.
pub type Slots = Map<Text, Text>

fn parse_rules(text: Str) -> Map<Text, List<Text>> {
  var parsed = Map<Text, List<Text>>(), name = ""
  for line in lexicon.entries(text) {
    if line.starts_with(" ") {
      parsed.get_or_insert(name, []).push(line.trim())
    } else {
      name = line
    }
  }

  parsed
}

type Piece = plain(Text) | named(name: Text, is_capital: Bool)

fn pieces(template: Str) -> List<Piece> {
  // Templates come only from verse/, and the tests read each of them.
  require template.cut_last('{').1 is not some(last) or last.has('}')

  (before, some(rest)) = template.cut('{') else return [:plain(template)]
  (word, some(after)) = rest.cut('}') else panic("each brace in verse/ is closed")
  name = word.lower_ascii()
  first: List<Piece> = [:plain(before), :named(name, name != word)]
  first + pieces(after)
}

fn with_case(text: Str, is_capital: Bool) -> Text {
  if is_capital { text[..1].upper_ascii() + text[1..] } else { text }
}

fn slot(slots: Slots, name: Str) -> Text {
  slots.get(name) else panic("a verse is given each slot that it names")
}

// Fills the slots of a line that names no rules.
pub fn fill(template: Str, slots: Slots) -> Text {
  pieces(template)
    .map(piece => match piece {
      :plain(words) => words
      :named(name, is_capital) => with_case(slot(slots, name), is_capital)
    })
    .join("")
}

pub type Composer { rng: random.Rng, uses: Map<Text, Int> = Map() }

pub fn Composer.new(take rng: random.Rng) -> Composer { Composer { rng } }

// Picks among the least used choices, so that she goes through them all before she repeats one.
pub fn Composer.pick(edit self, choices: [Text]) -> Text {
  require not choices.is_empty()
  claim choices.has(result)

  var shuffled = copy choices
  @rng.shuffle(edit shuffled)
  choice = shuffled.min_by(each => @uses.get(each) else 0) else panic("there's a choice")
  @uses.increment(choice)
  choice
}

fn Composer.expand(edit self, name: Str, slots: Slots) -> Text {
  choices = rules.get(name) else return slot(slots, name)
  var text = ""
  for piece in pieces(@pick(choices)) {
    text += match piece {
      :plain(words) => words
      :named(inner, is_capital) => with_case(@expand(inner, slots), is_capital)
    }
  }

  text
}

// Returns the lines that a rule composes.
pub fn Composer.compose(edit self, rule: Str, slots: Slots) -> List<Text> {
  @expand(rule, slots).split_text(" / ").map(line => Text(line))
}

// Makes the choices that composing would, so that later verses come out the same, but has no lines.
pub fn Composer.pass_over(edit self, rule: Str, slots: Slots) { _ = @expand(rule, slots) }
