// The verse for a turn in which she faces a thing.
part of night

// With this many mistakes about other things in her head, she starts to explain one by another.
const mistakes_to_tangle = 6

// Whether the thing at this spot has an echo left that she's ready for.
spec fn Night.can_hear(self, spot: Spot) -> Bool {
  (not spot.is_gone or @script.is_ready_for_blanks())
    and any pair in spot.pairs() { not @script.has_echoed(pair.sound) }
}

// A thing that has gone never answers, and one that's there never leaves a blank. Either way, the
// echo comes from where the thing belongs, and there's one at least if it has any left. It's one of
// the thing's own, or gossip, and never another thing's.
spec fn Night.has_called_to(self, spot: Spot, before: Night) -> Bool {
  @follows(before, spot.direction, spot.distance, is_blank: spot.is_gone)
    and (not before.can_hear(spot) or @script.echoes().size > before.script.echoes().size)
    and every echo in @script.echoes()[before.script.echoes().size..] {
      spot.pairs().has(echo.pair) or stock.gossip.has(echo.pair)
    }
}

pub fn Night.face(edit self, direction: Direction) {
  // Things stay put.
  claim @barn == old @barn
  claim @told == old @told and @answered == old @answered
  claim @faced == old @faced + [direction]

  // She never calls to a thing that she knows has gone.
  claim if @told.has(direction) {
    @script.extends(old @script, [])
  } else {
    @has_called_to((old @barn).spots[Int(direction)], old self)
  }

  spot = copy @barn.spot(direction)
  @faced.push(direction)
  @script.begin(heading(spot))
  if @told.has(direction) {
    @compose("known-gone", slots_for(spot))
  } else if @is_shy_of(direction) {
    @compose("shy", slots_for(spot))
    @script.remark("She wants to hear a few more echoes before she calls there.")
  } else if @mistakes_about(direction).last() is some(mistake) {
    @revisit(spot, mistake)
  } else {
    @visit(spot)
  }
}

fn heading(spot: Spot) -> Text {
  wingbeats = Int(spot.distance).with_noun("wingbeat", "wingbeats")
  "{spot.direction.title}: the {spot.thing.name}, {wingbeats} off"
}

pub fn Night.is_shy_of(self, direction: Direction) -> Bool {
  @barn.spot(direction).is_gone and not @script.is_ready_for_blanks()
}

// Once she has made a mistake, a first visit brings one in: before her questions, or as one. But
// she doesn't gossip where a thing has gone, since that verse needs her memory of it and its
// silence.
fn Night.visit(edit self, spot: Spot) {
  proved require @barn.has(spot)
  claim @has_called_to(spot, old self)

  var slots = slots_for(spot)
  memory = memory_rule(spot.distance)
  beliefs = @beliefs()
  rumours = beliefs.map(mistake => mistake.clause)
  if rumours.is_empty() or spot.is_gone {
    @compose(memory, slots)
    @question_twice(spot)
    return
  }

  rumour = @composer.pick(rumours)
  slots["mistake"] = rumour
  if @composer.pick(["gossip", "news"]) == "gossip" {
    @compose(memory, slots)
    first = @question(spot)
    _ = @ask(stock.gossip, spot.direction, first, slots)
    return
  }

  subject = beliefs.first_where(mistake => mistake.clause == rumour)?.about
  unrelated = beliefs.filter(mistake => mistake.about != subject).map(mistake => mistake.clause)
  is_tangled = unrelated.size >= mistakes_to_tangle and @rng.chance(0.5)
  if is_tangled { slots["other"] = @composer.pick(unrelated) }
  @compose(if is_tangled { "tangle" } else { "news" }, slots)
  @question_twice(spot)
}

table memory_rule(distance: Distance) -> Str {
  1..=2  => "near"
  9..=10 => "far"
  else   => "memory"
}

fn Night.revisit(edit self, spot: Spot, mistake: Str) {
  proved require @barn.has(spot)
  proved require @script.has_led_to(mistake) and @believes(mistake)
  claim @has_called_to(spot, old self)

  var slots = slots_for(spot)
  slots["mistake"] = mistake
  rule = if @is_spent(spot) { "spent" } else { "again" }
  @compose(if spot.is_gone { "{rule}-gone" } else { rule }, slots)
  @question_twice(spot)
}

fn Night.is_spent(self, spot: Spot) -> Bool {
  spot.pairs().all(pair => @script.has_echoed(pair.sound))
}

// Asks a thing about itself, and believes what she makes of the answer.
fn Night.question(edit self, spot: Spot, previous: Pair? = none) -> Pair? {
  proved require @barn.has(spot)
  claim (old @mistakes).is_prefix_of(@mistakes)
  claim @has_called_to(spot, old self)

  pair = try @ask(spot.pairs(), spot.direction, previous)
  if pair.mistake is some(clause) { @mistakes.push(Mistake { about: spot.direction, clause }) }
  pair
}

fn Night.question_twice(edit self, spot: Spot) {
  proved require @barn.has(spot)
  claim @has_called_to(spot, old self)

  first = @question(spot)
  _ = @question(spot, first)
}
