// One night's survey. Each turn adds a verse to the script. Nothing here reads or prints.
// This file has the night's state and its rules, and the ways to add verse that the parts share.
part night/blanks, night/clock, night/dawn, night/turns

import random
import ./barn { Barn, Direction, Distance, Spot }
import ./grammar { Composer, Slots }
import ./script { Echo, Script }
import ./stock { Pair }

// The barn itself is all around her, and answers from the middle distance.
const barn_distance: Distance = 5

data Mistake { about: Direction, clause: Text }

pub type Night {
  pub readonly barn: Barn,
  pub readonly script: Script,
  pub readonly faced: List<Direction> = [],  // one for each turn that isn't a telling
  pub readonly answered: List<Echo> = [],  // each blank once, with the latest to be typed last
  pub readonly told: List<Direction> = [],  // the things that she knows have gone
  mistakes: List<Mistake> = [],  // all that she has made, even those that she has since dropped
  composer: Composer,
  rng: random.Rng,
}
  // She believes nothing that she hasn't got from an echo tonight.
  claim every mistake in @mistakes { @script.has_led_to(mistake.clause) }

  // Only a blank that has been shown is answered, and it counts once.
  claim every blank in @answered { blank.is_blank() and @script.echoes().has(blank) }
  claim every blank: Echo { @answered.count(each => each == blank) <= 1 }

  // She's told about a thing only once, and only after two of its blanks have been answered.
  claim every direction: Direction { @told.count(each => each == direction) <= 1 }
  claim every direction in @told { @answers_about(direction) >= 2 }

  // Blanks come only from what has gone, so she's never told that of a thing that's there.
  claim every echo in @script.echoes() {
    if echo.is_blank() {
      echo.source is some(direction)
        and @barn.spots[Int(direction)].is_gone
        and @barn.spots[Int(direction)].distance == echo.distance
    }
  }
  claim every direction in @told { @barn.spots[Int(direction)].is_gone }

spec fn Night.answers_about(self, direction: Direction) -> Int {
  @answered.count(blank => blank.source == direction)
}

// Whether she has made this mistake about a thing that she hasn't been told about.
spec fn Night.believes(self, clause: Text) -> Bool {
  any mistake in @mistakes { mistake.clause == clause and not @told.has(mistake.about) }
}

spec fn Night.stands_by(self, slots: Slots) -> Bool {
  (if slots.get("mistake") is some(mistake) { @believes(mistake) })
    and (if slots.get("other") is some(other) { @believes(other) })
}

// Whether this is `before` with more verse after it, whose echoes all come from this source and
// this far away, and are all blanks or all heard.
spec fn Night.follows(
  self,
  before: Night,
  source: Direction?,
  distance: Int,
  is_blank: Bool,
) -> Bool {
  identical(@barn, before.barn)
    and before.script.lines.is_prefix_of(@script.lines)
    and before.script.echoes().is_prefix_of(@script.echoes())
    and every at in before.script.echoes().size..@script.echoes().size {
      @script.echoes()[at].source == source
        and @script.echoes()[at].distance == distance
        and @script.echoes()[at].is_blank() == is_blank
    }
}

// She wakes, and greets the barn.
pub fn Night.new(seed: Int) -> Night {
  claim result.barn == Barn(seed)
  claim result.answered == [] and result.told == []
  claim every echo in result.script.echoes() { not echo.is_blank() }

  var night = Night {
    barn: Barn(seed),
    script: Script(),
    composer: Composer(random.stream(seed, 1)),
    rng: random.stream(seed, 2),
  }

  night.script.begin("Dusk")
  night.compose("dusk", Map())
  prove night.script.echoes() == []
  first = night.ask(stock.dusk, source: none, previous: none)
  _ = night.ask(stock.dusk, source: none, previous: first)
  night
}

// She never asks a thing without getting it wrong.
pub fn Night.unasked(self) -> List<Direction> {
  Direction.all.filter(direction => not @mistakes.any(mistake => mistake.about == direction))
}

fn slots_for(spot: Spot) -> Slots {
  Map.of_pairs([
    ("name", spot.thing.name),
    ("was", spot.thing.was),
    ("where", spot.direction.phrase),
  ])
}

// She only repeats mistakes that she has made and not dropped. This, `say_filled` and `Script.call`
// are the only ways to fill a slot, as main.stet claims.
fn Night.compose(edit self, rule: Str, slots: Slots) {
  proved require @script.accounts_for(slots) and @stands_by(slots)
  claim @script.extends(old @script, [])

  @script.say(@composer.compose(rule, slots))
}

fn Night.say_filled(edit self, templates: [Text], slots: Slots) {
  proved require @script.accounts_for(slots) and @stands_by(slots)

  @script.say(templates.map(line => grammar.fill(line, slots)))
}

// Returns the mistakes that she hasn't dropped, oldest first.
fn Night.beliefs(self) -> List<Mistake> {
  @mistakes.filter(mistake => not @told.has(mistake.about))
}

// Returns all the mistakes that she has made about the thing in this direction, oldest first.
fn Night.mistakes_about(self, direction: Direction) -> List<Text> {
  @mistakes.filter(mistake => mistake.about == direction).map(mistake => mistake.clause)
}

fn Night.echo_from(self, source: Direction?, pair: Pair) -> Echo {
  distance = if source is some(direction) { @barn.spot(direction).distance } else { barn_distance }
  Echo { pair, source, distance }
}

// Makes one of these calls whose echo hasn't been heard, if there's one left. `previous` is the
// call before it in the same verse.
fn Night.ask(
  edit self,
  pairs: [Pair],
  source: Direction?,
  previous: Pair?,
  slots: Slots = Map(),
) -> Pair? {
  proved require (source is some(direction) and @barn.spots[Int(direction)].is_gone)
    or every pair in pairs { pair.mood != :missing }
  proved require @script.accounts_for(slots) and @stands_by(slots)
  claim @barn == old @barn and @mistakes == old @mistakes
  claim if result is some(pair) {
    pairs.has(pair) and @script.extends(old @script, [@echo_from(source, pair)])
  } else {
    @script == old @script and every pair in pairs { not @script.allows(@echo_from(source, pair)) }
  }

  var shuffled = copy pairs
  @rng.shuffle(edit shuffled)
  shuffled.sort_by(pair => awkwardness(pair, previous))
  for pair in shuffled {
    echo = @echo_from(source, pair)
    if not @script.allows(echo) { continue }
    @script.call(echo, slots)
    @script.say([pair.hope])
    return pair
  }

  none
}

// A verse reads best if its greeting comes first, its "And" comes second, and its mood changes.
fn awkwardness(pair: Pair, previous: Pair?) -> Int {
  before = previous else return if pair.call.starts_with("And ") { 1 } else { 0 }
  if pair.call.starts_with("Dear ") { 2 } else if pair.mood == before.mood { 1 } else { 0 }
}
