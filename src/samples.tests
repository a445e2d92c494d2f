// Nights, and lists from the stock, for the tests of other modules.
import ./barn { Barn, Direction, Distance }
import ./command
import ./night { Night }
import ./script { Echo }
import ./stock { Pair }

pub fn all_pairs() -> List<Pair> {
  of_things = stock.things.flat_map(thing => thing.all_pairs())
  stock.dusk + stock.gossip + stock.dawn + stock.dawn_told + of_things
}

pub fn all_blanks() -> List<Pair> { stock.things.flat_map(thing => thing.blanks) }

pub fn all_mistakes() -> List<Text> { all_pairs().filter_map(pair => pair.mistake) }

pub fn echo(word: Str, distance: Distance) -> Echo {
  pair = all_pairs().first_where(each => each.echo == word) else panic("the stock has this echo")
  Echo { pair, source: none, distance }
}

pub fn played(seed: Int, turns: [Direction]) -> Night {
  var night = Night(seed)
  for direction in turns { night.face(direction) }
  night
}

// Goes round and round from north. Three rounds are enough to show all of a barn's blanks.
pub fn round_the_barn(turns: Size = 30) -> List<Direction> {
  List.filled_by(turns, turn => Direction.all[turn % 10])
}

pub fn type_words(edit night: Night, words: [Str]) {
  for word in words {
    :missing_word(blank) = command.parse(word, night) else panic("its blank has been shown")
    night.answer(blank)
  }
}

// Returns seeds whose barns have every thing between them, and every blank.
pub fn seeds_with_everything() -> List<Int> {
  var seeds = List<Int>(), unmet = Set.of(stock.things.flat_map(thing => thing.all_pairs()))
  for seed in 0..1000 {
    pairs = Barn(seed).spots.flat_map(spot => copy spot.pairs())
    if not pairs.any(pair => unmet.has(pair)) { continue }
    unmet.retain(pair => not pairs.has(pair))
    seeds.push(seed)
    if unmet.is_empty() { return seeds }
  }

  panic("each pair comes up in some barn")
}
