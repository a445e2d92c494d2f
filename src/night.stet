// One night's survey. Each turn adds a verse to the script. Nothing here reads or prints.
import random
import ./barn { Barn, Direction, Distance, Spot }
import ./grammar { Composer, Slots }
import ./script { Echo, Script }
import ./stock { Pair }

// The barn itself is all around her, and answers from the middle distance.
const barn_distance: Distance = 5

// With this many mistakes about other things in her head, she starts to explain one by another.
const mistakes_to_tangle = 6

// It takes this many of a thing's missing words to earn the choice of telling her.
const answers_to_tell = 2

// A March night runs from eight to six, and each turn takes a quarter of an hour.
const dusk_hour = 20
const turns_per_hour = 4
const turns_per_night = 10 * turns_per_hour

data Mistake { about: Direction, clause: Text }

pub type Night {
  pub readonly barn: Barn,
  pub readonly script: Script,
  pub readonly faced: List<Direction> = [],  // one for each turn that isn't a telling
  pub readonly answered: List<Echo> = [],  // each blank once, with the latest to be typed last
  pub readonly told: List<Direction> = [],  // the things that she knows have gone
  mistakes: List<Mistake> = [],  // all that she has made, even those that she has since dropped
  composer: Composer,
  rng: random.Rng,
}
  // She believes nothing that she hasn't got from an echo tonight.
  claim every mistake in @mistakes { @script.has_led_to(mistake.clause) }

  // Only a blank that has been shown is answered, and it counts once.
  claim every blank in @answered { blank.is_blank() and @script.echoes().has(blank) }
  claim every blank: Echo { @answered.count(each => each == blank) <= 1 }

  // She's told about a thing only once, and only after two of its blanks have been answered.
  claim every direction: Direction { @told.count(each => each == direction) <= 1 }
  claim every direction in @told { @answers_about(direction) >= 2 }

  // Blanks come only from what has gone, so she's never told that of a thing that's there.
  claim every echo in @script.echoes() {
    if echo.is_blank() {
      echo.source is some(direction)
        and @barn.spots[Int(direction)].is_gone
        and @barn.spots[Int(direction)].distance == echo.distance
    }
  }
  claim every direction in @told { @barn.spots[Int(direction)].is_gone }

spec fn Night.answers_about(self, direction: Direction) -> Int {
  @answered.count(blank => blank.source == direction)
}

// Whether she has made this mistake about a thing that she hasn't been told about.
spec fn Night.believes(self, clause: Text) -> Bool {
  any mistake in @mistakes { mistake.clause == clause and not @told.has(mistake.about) }
}

spec fn Night.stands_by(self, slots: Slots) -> Bool {
  (if slots.get("mistake") is some(mistake) { @believes(mistake) })
    and (if slots.get("other") is some(other) { @believes(other) })
}

// Whether this is `before` with more verse after it, whose echoes all come from this source and
// this far away, and are all blanks or all heard.
spec fn Night.follows(
  self,
  before: Night,
  source: Direction?,
  distance: Int,
  is_blank: Bool,
) -> Bool {
  identical(@barn, before.barn)
    and before.script.lines.is_prefix_of(@script.lines)
    and before.script.echoes().is_prefix_of(@script.echoes())
    and every at in before.script.echoes().size..@script.echoes().size {
      @script.echoes()[at].source == source
        and @script.echoes()[at].distance == distance
        and @script.echoes()[at].is_blank() == is_blank
    }
}

// Whether the thing at this spot has an echo left that she's ready for.
spec fn Night.can_hear(self, spot: Spot) -> Bool {
  (not spot.is_gone or @script.is_ready_for_blanks())
    and any pair in spot.pairs() { not @script.has_echoed(pair.sound) }
}

// A thing that has gone never answers, and one that's there never leaves a blank. Either way, the
// echo comes from where the thing belongs, and there's one at least if it has any left. It's one of
// the thing's own, or gossip, and never another thing's.
spec fn Night.has_called_to(self, spot: Spot, before: Night) -> Bool {
  @follows(before, spot.direction, spot.distance, is_blank: spot.is_gone)
    and (not before.can_hear(spot) or @script.echoes().size > before.script.echoes().size)
    and every echo in @script.echoes()[before.script.echoes().size..] {
      spot.pairs().has(echo.pair) or stock.gossip.has(echo.pair)
    }
}

// She wakes, and greets the barn.
pub fn Night.new(seed: Int) -> Night {
  claim result.barn == Barn(seed)
  claim result.answered == [] and result.told == []
  claim every echo in result.script.echoes() { not echo.is_blank() }

  var night = Night {
    barn: Barn(seed),
    script: Script(),
    composer: Composer(random.stream(seed, 1)),
    rng: random.stream(seed, 2),
  }

  night.script.begin("Dusk")
  night.compose("dusk", Map())
  prove night.script.echoes() == []
  first = night.ask(stock.dusk, source: none, previous: none)
  _ = night.ask(stock.dusk, source: none, previous: first)
  night
}

pub fn Night.face(edit self, direction: Direction) {
  // Things stay put.
  claim @barn == old @barn
  claim @told == old @told and @answered == old @answered
  claim @faced == old @faced + [direction]

  // She never calls to a thing that she knows has gone.
  claim if @told.has(direction) {
    @script.extends(old @script, [])
  } else {
    @has_called_to((old @barn).spots[Int(direction)], old self)
  }

  spot = copy @barn.spot(direction)
  @faced.push(direction)
  @script.begin(heading(spot))
  if @told.has(direction) {
    @compose("known-gone", slots_for(spot))
  } else if @is_shy_of(direction) {
    @compose("shy", slots_for(spot))
    @script.remark("She wants to hear a few more echoes before she calls there.")
  } else if @mistakes_about(direction).last() is some(mistake) {
    @revisit(spot, mistake)
  } else {
    @visit(spot)
  }
}

// Once she has made a mistake, a first visit brings one in: before her questions, or as one. But
// she doesn't gossip where a thing has gone, since that verse needs her memory of it and its
// silence.
fn Night.visit(edit self, spot: Spot) {
  proved require @barn.has(spot)
  claim @has_called_to(spot, old self)

  var slots = slots_for(spot)
  memory = memory_rule(spot.distance)
  beliefs = @beliefs()
  rumours = beliefs.map(mistake => mistake.clause)
  if rumours.is_empty() or spot.is_gone {
    @compose(memory, slots)
    @question_twice(spot)
    return
  }

  rumour = @composer.pick(rumours)
  slots["mistake"] = rumour
  if @composer.pick(["gossip", "news"]) == "gossip" {
    @compose(memory, slots)
    first = @question(spot)
    _ = @ask(stock.gossip, spot.direction, first, slots)
    return
  }

  subject = beliefs.first_where(mistake => mistake.clause == rumour)?.about
  unrelated = beliefs.filter(mistake => mistake.about != subject).map(mistake => mistake.clause)
  is_tangled = unrelated.size >= mistakes_to_tangle and @rng.chance(0.5)
  if is_tangled { slots["other"] = @composer.pick(unrelated) }
  @compose(if is_tangled { "tangle" } else { "news" }, slots)
  @question_twice(spot)
}

table memory_rule(distance: Distance) -> Str {
  1..=2  => "near"
  9..=10 => "far"
  else   => "memory"
}

fn Night.revisit(edit self, spot: Spot, mistake: Str) {
  proved require @barn.has(spot)
  proved require @script.has_led_to(mistake) and @believes(mistake)
  claim @has_called_to(spot, old self)

  var slots = slots_for(spot)
  slots["mistake"] = mistake
  rule = if @is_spent(spot) { "spent" } else { "again" }
  @compose(if spot.is_gone { "{rule}-gone" } else { rule }, slots)
  @question_twice(spot)
}

// Whether the thing in this direction has shown a blank, and facing it would show another. To say
// that it has one any sooner would give away that it has gone.
pub fn Night.has_another_blank(self, direction: Direction) -> Bool {
  // The player isn't sent to waste a turn, since `face` claims that these bring a new blank.
  spec there = @barn.spots[Int(direction)]
  claim if result {
    there.is_gone and not @told.has(direction) and @can_hear(there)
  }

  @script.blanks().any(blank => blank.source == direction)
    and not @told.has(direction)
    and not @is_spent(@barn.spot(direction))
}

fn Night.is_spent(self, spot: Spot) -> Bool {
  spot.pairs().all(pair => @script.has_echoed(pair.sound))
}

// The player has typed the word of a blank that was shown.
pub fn Night.answer(edit self, blank: Echo) {
  proved require blank.is_blank() and @script.echoes().has(blank)

  // It takes no time, and she hears nothing of it.
  claim identical(self, Night { ..old self, answered: @answered })
  claim @answered == (old @answered).filter(earlier => earlier != blank) + [blank]

  @answered.retain(earlier => earlier != blank)
  @answered.push(blank)

  // Typing a word again only moves it to the end, so no thing loses an answer.
  prove if (old @answered).has(blank) { is_permutation(@answered, old @answered) }
  prove if not (old @answered).has(blank) { @answered == old @answered + [blank] }
}

// Whether the player could tell her about the thing in this direction.
pub fn Night.is_ready(self, direction: Direction) -> Bool {
  claim result == (@answers_about(direction) >= 2 and not @told.has(direction))

  @answered.count(blank => blank.source == direction) >= answers_to_tell
    and not @told.has(direction)
}

// She takes the news that the thing has gone. It makes no random choice, so that the dawn poem is
// otherwise what it would have been.
pub fn Night.tell(edit self, direction: Direction) {
  proved require @is_ready(direction)
  claim @told == old @told + [direction]

  // It adds verse but no echo, and changes nothing else.
  claim @script.extends(old @script, [])
  claim identical(self, Night { ..old self, told: @told, script: @script })

  thing = copy @barn.spot(direction).thing
  @told.push(direction)
  @script.begin("You tell her about the {thing.name}")
  @script.say(thing.told)
}

pub fn Night.turns(self) -> Int { @faced.size + @told.size }

pub fn Night.is_over(self) -> Bool {
  // The prompt claims that it warns of this, one turn before.
  claim result == (@turns() >= 40)

  @turns() >= turns_per_night
}

pub fn Night.is_last_turn(self) -> Bool { @turns() == turns_per_night - 1 }

// Returns the time on a twelve-hour clock, such as "8:15".
pub fn Night.time(self) -> Text {
  hour = (dusk_hour + @turns() / turns_per_hour - 1) % 12 + 1
  "{hour}:{(@turns() % turns_per_hour * 60 / turns_per_hour).zero_pad(2)}"
}

pub fn Night.is_shy_of(self, direction: Direction) -> Bool {
  @barn.spot(direction).is_gone and not @script.is_ready_for_blanks()
}

// She never asks a thing without getting it wrong.
pub fn Night.unasked(self) -> List<Direction> {
  Direction.all.filter(direction => @mistakes_about(direction).is_empty())
}

fn heading(spot: Spot) -> Text {
  wingbeats = Int(spot.distance).with_noun("wingbeat", "wingbeats")
  "{spot.direction.title}: the {spot.thing.name}, {wingbeats} off"
}

fn slots_for(spot: Spot) -> Slots {
  Map.of_pairs([
    ("name", spot.thing.name),
    ("was", spot.thing.was),
    ("where", spot.direction.phrase),
  ])
}

// She only repeats mistakes that she has made and not dropped. This, `say_filled` and `Script.call`
// are the only ways to fill a slot, as main.stet claims.
fn Night.compose(edit self, rule: Str, slots: Slots) {
  proved require @script.accounts_for(slots) and @stands_by(slots)
  claim @script.extends(old @script, [])

  @script.say(@composer.compose(rule, slots))
}

fn Night.say_filled(edit self, templates: [Text], slots: Slots) {
  proved require @script.accounts_for(slots) and @stands_by(slots)

  @script.say(templates.map(line => grammar.fill(line, slots)))
}

// Returns the mistakes that she hasn't dropped, oldest first.
fn Night.beliefs(self) -> List<Mistake> {
  @mistakes.filter(mistake => not @told.has(mistake.about))
}

// Returns all the mistakes that she has made about the thing in this direction, oldest first.
fn Night.mistakes_about(self, direction: Direction) -> List<Text> {
  @mistakes.filter(mistake => mistake.about == direction).map(mistake => mistake.clause)
}

fn Night.echo_from(self, source: Direction?, pair: Pair) -> Echo {
  distance = if source is some(direction) { @barn.spot(direction).distance } else { barn_distance }
  Echo { pair, source, distance }
}

// Makes one of these calls whose echo hasn't been heard, if there's one left. `previous` is the
// call before it in the same verse.
fn Night.ask(
  edit self,
  pairs: [Pair],
  source: Direction?,
  previous: Pair?,
  slots: Slots = Map(),
) -> Pair? {
  proved require (source is some(direction) and @barn.spots[Int(direction)].is_gone)
    or every pair in pairs { pair.mood != :missing }
  proved require @script.accounts_for(slots) and @stands_by(slots)
  claim @barn == old @barn and @mistakes == old @mistakes
  claim if result is some(pair) {
    pairs.has(pair) and @script.extends(old @script, [@echo_from(source, pair)])
  } else {
    @script == old @script and every pair in pairs { not @script.allows(@echo_from(source, pair)) }
  }

  var shuffled = copy pairs
  @rng.shuffle(edit shuffled)
  shuffled.sort_by(pair => awkwardness(pair, previous))
  for pair in shuffled {
    echo = @echo_from(source, pair)
    if not @script.allows(echo) { continue }
    @script.call(echo, slots)
    @script.say([pair.hope])
    return pair
  }

  none
}

// A verse reads best if its greeting comes first, its "And" comes second, and its mood changes.
fn awkwardness(pair: Pair, previous: Pair?) -> Int {
  before = previous else return if pair.call.starts_with("And ") { 1 } else { 0 }
  if pair.call.starts_with("Dear ") { 2 } else if pair.mood == before.mood { 1 } else { 0 }
}

// Asks a thing about itself, and believes what she makes of the answer.
fn Night.question(edit self, spot: Spot, previous: Pair? = none) -> Pair? {
  proved require @barn.has(spot)
  claim (old @mistakes).is_prefix_of(@mistakes)
  claim @has_called_to(spot, old self)

  pair = try @ask(spot.pairs(), spot.direction, previous)
  if pair.mistake is some(clause) { @mistakes.push(Mistake { about: spot.direction, clause }) }
  pair
}

fn Night.question_twice(edit self, spot: Spot) {
  proved require @barn.has(spot)
  claim @has_called_to(spot, old self)

  first = @question(spot)
  _ = @question(spot, first)
}

// She recites her map, with a couplet for each direction, and the barn has the last word.
pub fn Night.end(edit self) {
  claim @barn == old @barn and @told == old @told
  claim @follows(old self, none, barn_distance, is_blank: false)

  // There's one more echo, the barn's own, and nothing comes after it.
  claim @script.echoes().size == (old @script).echoes().size + 1

  // It's the one for a true map just if she has been told about all three things.
  claim @script.lines.last() is some(:echo(last))
    and if @told.size == 3 { stock.dawn_told.has(last.pair) } else { stock.dawn.has(last.pair) }

  @script.begin("Dawn: her map")
  @compose("dawn", Map())
  for index, direction in Direction.all {
    if index % 2 == 0 { @script.break_stanza() }
    @recite(copy @barn.spot(direction))
  }

  @script.break_stanza()
  farewells = if @told.size == barn.gone_count { stock.dawn_told } else { stock.dawn }
  farewell = @rng.choice(farewells) else panic("neither of dawn's files is empty")
  echo = @echo_from(none, farewell)
  @script.say([farewell.hope])
  if not @script.allows(echo) { panic("dawn's echoes are nobody else's") }
  @script.call(echo, Map())
}

fn Night.recite(edit self, spot: Spot) {
  claim @barn == old @barn and @script.extends(old @script, [])

  var slots = slots_for(spot)
  mistakes = @mistakes_about(spot.direction)
  if mistakes.is_empty() {
    @compose("map-unasked", slots)
    return
  }

  slots["mistake"] = @composer.pick(mistakes)
  if @told.has(spot.direction) {
    // The hopeful couplet still takes its turn, or telling her would reshuffle the rest of the
    // poem.
    @composer.pass_over("map-gone", slots)
    @say_filled(spot.thing.truth, slots_for(spot))
  } else if spot.is_gone {
    @compose("map-gone", slots)
  } else {
    @say_filled(spot.thing.map, slots)
  }
}
