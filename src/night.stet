// One night's survey. Each turn adds a verse to the script. Nothing here reads or prints.
import random
import ./barn { Barn, Direction, Distance, Spot }
import ./grammar { Composer, Slots }
import ./script { Echo, Script }
import ./stock { Mood, Pair }

// The barn itself is all around her, and answers from the middle distance.
const barn_distance: Distance = 5

pub type Night {
  pub readonly barn: Barn,
  pub readonly script: Script,
  pub readonly faced: List<Direction> = [],  // one for each turn
  composer: Composer,
  rng: random.Rng,
}

// She wakes, and greets the barn.
pub fn Night.new(seed: Int) -> Night {
  var night = Night {
    barn: Barn(seed),
    script: Script(),
    composer: Composer(random.stream(seed, 1)),
    rng: random.stream(seed, 2),
  }

  night.script.begin("Dusk")
  night.compose("dusk", Map())
  night.ask_twice(stock.dusk, barn_distance)
  night
}

pub fn Night.face(edit self, direction: Direction) {
  // Things stay put.
  claim @barn == old @barn

  spot = copy @barn.spot(direction)
  @faced.push(direction)
  @script.begin(heading(spot))
  if spot.thing.pairs.all(pair => @script.has_echoed(pair.sound)) {
    @compose("spent", slots(spot))
    return
  }

  @compose(if spot.distance <= barn_distance { "near" } else { "far" }, slots(spot))
  @ask_twice(spot.thing.pairs, spot.distance)
}

pub fn Night.unasked(self) -> List<Direction> {
  Direction.all.filter(direction => not @faced.has(direction))
}

fn heading(spot: Spot) -> Text {
  wingbeats = Int(spot.distance).with_noun("wingbeat", "wingbeats")
  "{spot.direction.title}: the {spot.thing.name}, {wingbeats} off"
}

fn slots(spot: Spot) -> Slots {
  Map.of_pairs([
    ("name", spot.thing.name),
    ("was", spot.thing.was),
    ("where", spot.direction.phrase),
  ])
}

fn Night.compose(edit self, rule: Str, slots: Slots) { @script.say(@composer.compose(rule, slots)) }

// Makes one of these calls whose echo hasn't been heard, if there's one left. She avoids the mood
// of the last answer where she can.
fn Night.ask(edit self, pairs: [Pair], distance: Distance, last_mood: Mood? = none) -> Pair? {
  var shuffled = copy pairs
  @rng.shuffle(edit shuffled)
  shuffled.sort_by(pair => pair.mood == last_mood)
  pair = try shuffled.first_where(pair => not @script.has_echoed(pair.sound))
  @script.call(pair.call, Echo { word: pair.echo, sound: pair.sound, distance })
  @script.say([pair.hope])
  pair
}

fn Night.ask_twice(edit self, pairs: [Pair], distance: Distance) {
  first = @ask(pairs, distance)
  _ = @ask(pairs, distance, first?.mood)
}
