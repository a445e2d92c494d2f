// Where everything is. A seed decides that once, and nothing can change a Barn afterwards.
import random
import ./stock { Level, Thing }

// `phrase` is two beats of verse. She hangs by her feet, which explains the last two.
pub table Direction | short: Str | title: Str   | phrase: Str          | level: Level {
  north             | "n"        | "North"      | "due north of me"    | :wall
  northeast         | "ne"       | "North-east" | "north-east of me"   | :wall
  east              | "e"        | "East"       | "towards the east"   | :wall
  southeast         | "se"       | "South-east" | "south-east of here" | :wall
  south             | "s"        | "South"      | "away down south"    | :wall
  southwest         | "sw"       | "South-west" | "south-west of me"   | :wall
  west              | "w"        | "West"       | "a little west"      | :wall
  northwest         | "nw"       | "North-west" | "north-west of here" | :wall
  up                | "u"        | "Up"         | "above my feet"      | :roof
  down              | "d"        | "Down"       | "below my ears"      | :floor
}

const spot_count = 10

// In wingbeats. No two things are equally far, so each has its own pause and column.
pub type Distance = Int where 1 <= it <= spot_count

pub data Spot { direction: Direction, thing: Thing, distance: Distance }

pub type Barn { pub readonly spots: List<Spot> } where spots.size == spot_count

pub fn Barn.new(seed: Int) -> Barn {
  var rng = random.stream(seed, 0)
  var unplaced = copy stock.things
  rng.shuffle(edit unplaced)
  var distances = List.filled_by(spot_count, index => Distance(index + 1))
  rng.shuffle(edit distances)

  var spots = List<Spot>()
  for index, direction in Direction.all {
    found = unplaced.find_where(thing => thing.level == direction.level)
      else panic("the stock has enough things for each level")
    spots.push(Spot { direction, thing: unplaced.remove(found), distance: distances[index] })
  }

  Barn { spots }
}

pub fn Barn.spot(self, direction: Direction) -> read Spot { @spots[Int(direction)] }
