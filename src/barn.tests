fn names(barn: Barn) -> List<Text> { barn.spots.map(spot => spot.thing.name) }

test "each direction has its own thing, at its own distance and a fitting height" (seed: Int) {
  barn = Barn(seed)
  expect Set.of(names(barn)).size == 10
  expect barn.spots.map(spot => Int(spot.distance)).sorted() == [1, 2, 3, 4, 5, 6, 7, 8, 9, 10]
  for direction in Direction.all {
    expect barn.spot(direction).direction == direction
    expect barn.spot(direction).thing.level == direction.level
  }
}

test "a seed always makes the same barn" (seed: Int) { expect Barn(seed) == Barn(seed) }

test "seeds differ, and between them use the whole stock" {
  layouts = List.filled_by(200, seed => names(Barn(seed)))
  expect Set.of(layouts).size >= 195
  expect stock.things.all(thing => layouts.any(layout => layout.has(thing.name)))
}

test "three things have gone, and only they leave blanks" (seed: Int) {
  barn = Barn(seed)
  expect barn.spots.count(spot => spot.is_gone) == 3
  for spot in barn.spots {
    expect spot.pairs().size >= 2
    expect spot.pairs().all(pair => (pair.mood == :missing) == spot.is_gone)
  }
}

test "verse calls each direction by its own name" {
  for direction in Direction.all {
    word = match direction {
      :up => "above"
      :down => "below"
      else => direction.title.lower_ascii()
    }

    expect direction.phrase.words().has(word)
    expect direction.title.lower_ascii().replace("-", "") == direction.name
  }
}
