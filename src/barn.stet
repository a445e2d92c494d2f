// Where everything is. A seed decides that once, and nothing can change a Barn afterwards.
import random
import ./stock { Level, Pair, Thing }

// `phrase` is two beats of verse. She hangs by her feet, which explains the last two.
pub table Direction | short: Str | title: Str   | phrase: Str          | level: Level {
  north             | "n"        | "North"      | "due north of me"    | :wall
  northeast         | "ne"       | "North-east" | "north-east of me"   | :wall
  east              | "e"        | "East"       | "towards the east"   | :wall
  southeast         | "se"       | "South-east" | "south-east of here" | :wall
  south             | "s"        | "South"      | "away down south"    | :wall
  southwest         | "sw"       | "South-west" | "south-west of me"   | :wall
  west              | "w"        | "West"       | "a little west"      | :wall
  northwest         | "nw"       | "North-west" | "north-west of here" | :wall
  up                | "u"        | "Up"         | "above my feet"      | :roof
  down              | "d"        | "Down"       | "below my ears"      | :floor
}

const spot_count = 10
pub const gone_count = 3

// In wingbeats. No two things are equally far, so each has its own pause and column.
pub type Distance = Int where 1 <= it <= spot_count

pub data Spot { direction: Direction, thing: Thing, distance: Distance, is_gone: Bool }

fn repertoire(thing: Thing, is_gone: Bool) -> [Pair] {
  if is_gone { thing.blanks } else { thing.pairs }
}

// Returns what she can call here.
pub fn Spot.pairs(self) -> [Pair] { repertoire(@thing, @is_gone) }

pub type Barn { pub readonly spots: List<Spot> } where spots.size == spot_count
  // Each spot is at its own direction's index.
  claim every at in 0..@spots.size { Int(@spots[at].direction) == at }

  // No two things are equally far.
  claim every far: Int { @spots.count(spot => spot.distance == far) <= 1 }

  // Three have gone, and the floor's isn't one of them.
  claim @spots.count(spot => spot.is_gone) == 3
  claim every spot in @spots { not (spot.is_gone and spot.direction == :down) }

pub fn Barn.new(seed: Int) -> Barn {
  var rng = random.stream(seed, 0)
  var unplaced = List.filled_by(stock.things.size, index => index)
  var distances = List.filled_by(spot_count, index => Distance(index + 1))
  var directions = copy Direction.all[..]
  prove distances == [1, 2, 3, 4, 5, 6, 7, 8, 9, 10]
  prove every far: Int { distances.count(each => each == far) <= 1 }
  prove directions.count(each => each.level != :floor) == 9
  prove every at in 0..spot_count { directions.count(each => Int(each) == at) == 1 }
  rng.shuffle(edit unplaced)
  rng.shuffle(edit distances)
  rng.shuffle(edit directions)

  var spots = List<Spot>()
  for index, direction in directions {
    invariant every at in 0..spot_count {
      spots.count(spot => Int(spot.direction) == at)
        == directions[..index].count(each => Int(each) == at)
    }

    invariant every far: Int {
      spots.count(spot => spot.distance == far) == distances[..index].count(each => each == far)
    }

    invariant spots.count(spot => spot.is_gone)
      == min(gone_count, directions[..index].count(each => each.level != :floor))

    // Nothing on the floor is ever gone, so the next direction takes that turn.
    is_gone = direction.level != :floor and spots.count(spot => spot.is_gone) < gone_count
    found = unplaced.find_where(each => fits(stock.things[each], direction, is_gone))
      else panic("the stock has enough things for each level")
    thing = stock.things[unplaced.remove(found)]
    spots.push(Spot { direction, thing, distance: distances[index], is_gone })
  }

  sorted = spots.sorted_by(spot => Int(spot.direction))
  proof each_is_at_its_index(sorted)
  Barn { spots: sorted }
}

proof fn each_is_at_its_index(spots: [Spot]) {
  require spots.size == spot_count
  require every at in 1..spots.size { Int(spots[at - 1].direction) <= Int(spots[at].direction) }
  require every at in 0..spot_count { spots.count(spot => Int(spot.direction) == at) == 1 }
  claim every at in 0..spots.size { Int(spots[at].direction) == at }
}

fn fits(thing: Thing, direction: Direction, is_gone: Bool) -> Bool {
  thing.level == direction.level and not repertoire(thing, is_gone).is_empty()
}

pub fn Barn.spot(self, direction: Direction) -> read Spot { @spots[Int(direction)] }

// Returns the direction that has this name, or whose thing has. The name has no spaces.
pub fn Barn.direction_named(self, name: Str) -> Direction? {
  for spot in @spots {
    names = [spot.direction.name, spot.direction.short, spot.thing.name.replace(" ", "")]
    if names.has(name) { return spot.direction }
  }

  match name {
    "above" => :up
    "below" => :down
    else => none
  }
}

pub spec fn Barn.has(self, spot: Spot) -> Bool { identical(@spots[Int(spot.direction)], spot) }
