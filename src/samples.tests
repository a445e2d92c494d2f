// Echoes from the stock, for the tests of other modules.
import ./barn { Distance }
import ./script { Echo }
import ./stock

pub fn echo(word: Str, distance: Distance) -> Echo {
  pairs = stock.things.flat_map(thing => thing.all_pairs())
  pair = pairs.first_where(each => each.echo == word) else panic("the stock has this echo")
  Echo { pair, distance }
}
