// The poem that ends the night.
part of night

// She recites her map, with a couplet for each direction, and the barn has the last word.
pub fn Night.end(edit self) {
  claim @barn == old @barn and @told == old @told
  claim @follows(old self, none, barn_distance, is_blank: false)

  // There's one more echo, the barn's own, and nothing comes after it.
  claim @script.echoes().size == (old @script).echoes().size + 1

  // It's the one for a true map just if she has been told about all three things.
  claim @script.lines.last() is some(:echo(last))
    and if @told.size == 3 { stock.dawn_told.has(last.pair) } else { stock.dawn.has(last.pair) }

  @script.begin("Dawn: her map")
  @compose("dawn", Map())
  for index, direction in Direction.all {
    if index % 2 == 0 { @script.break_stanza() }
    @recite(copy @barn.spot(direction))
  }

  @script.break_stanza()
  farewells = if @told.size == barn.gone_count { stock.dawn_told } else { stock.dawn }
  farewell = @rng.choice(farewells) else panic("neither of dawn's files is empty")
  echo = @echo_from(none, farewell)
  @script.say([farewell.hope])
  if not @script.allows(echo) { panic("dawn's echoes are nobody else's") }
  @script.call(echo, Map())
}

fn Night.recite(edit self, spot: Spot) {
  claim @barn == old @barn and @script.extends(old @script, [])

  var slots = slots_for(spot)
  mistakes = @mistakes_about(spot.direction)
  if mistakes.is_empty() {
    @compose("map-unasked", slots)
    return
  }

  slots["mistake"] = @composer.pick(mistakes)
  if @told.has(spot.direction) {
    // The hopeful couplet still takes its turn, or telling her would reshuffle the rest of the
    // poem.
    @composer.pass_over("map-gone", slots)
    @say_filled(spot.thing.truth, slots_for(spot))
  } else if spot.is_gone {
    @compose("map-gone", slots)
  } else {
    @say_filled(spot.thing.map, slots)
  }
}
