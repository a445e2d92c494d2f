import ./prosody
import ./samples { all_mistakes, all_pairs, played, round_the_barn }
import ./script { Line }

// Returns the lines that one more turn adds.
fn next_verse(edit night: Night, direction: Direction) -> List<Line> {
  start = night.script.lines.size
  night.face(direction)
  copy night.script.lines[start..]
}

fn spoken(lines: [Line]) -> List<Text> {
  lines.filter_map(line => if line is :verse(text) { text } else { none })
}

fn echoes(lines: [Line]) -> List<Echo> {
  lines.filter_map(line => if line is :echo(echo) { echo } else { none })
}

// Listens to the finished lines, whichever rule or pair they came from.
fn check_by_ear(lines: [Line]) {
  for couplet in spoken(lines).chunks(2) {
    expect prosody.rhymes(stock.words, couplet[0], couplet[1])
  }

  for index, line in lines {
    :echo(echo) = line else continue
    expect lines[index - 1] is :verse(call) and prosody.is_echo(stock.words, call, echo.word())
  }

  sounds = echoes(lines).map(echo => stock.words.sound(echo.word()))
  expect Set.of(sounds).size == sounds.size
}

test "a night is rhyming pentameters, with true echoes that never repeat" (
  seed: Int,
  turns: List<Direction>,
) {
  check_by_ear(played(seed, turns).script.lines)
}

test "she makes two calls at dusk, and only the first can be good evening" {
  var greetings = 0
  for seed in 0..2000 {
    lines = Night(seed).script.lines
    expect (seed, echoes(lines).size) == (seed, 2)

    // A couplet comes before her first call.
    found = spoken(lines).find_last_where(line => line.lower_ascii().contains("good evening"))
    expect "{seed}: line {found else 2}" == "{seed}: line 2"
    if found is not none { greetings += 1 }
  }

  expect greetings > 0
}

test "a verse is to the thing that the seed put there, whatever came before" (
  seed: Int,
  turns: List<Direction>,
  direction: Direction,
) {
  barn = Barn(seed)
  spot = barn.spot(direction)
  var night = played(seed, turns)
  verse = next_verse(edit night, direction)
  expect verse[1] is :heading(text) and text.contains("{direction.title}: the {spot.thing.name}")
  expect echoes(verse).all(echo => echo.source == direction and echo.distance == spot.distance)
}

test "a thing answers until it has said all that it can, and then she lets it be" {
  var night = Night(1)
  stock_size = night.barn.spot(:down).thing.pairs.size
  counts = List.filled_by(6, _ => echoes(next_verse(edit night, :down)).size)
  expect counts[0] == 2 and counts.sum() == stock_size and counts[5] == 0
  check_by_ear(night.script.lines)
}

// Returns the mistakes, out of the whole stock, that these lines repeat.
fn mistakes_in(lines: [Line]) -> List<Text> {
  text = spoken(lines).join("\n").lower_ascii()
  all_mistakes().filter(mistake => text.contains(mistake.lower_ascii()))
}

// Returns the mistakes that the calls in these lines lead to.
fn mistakes_made(lines: [Line]) -> List<Text> {
  calls = spoken(lines)
  all_pairs().filter(pair => calls.has(pair.call)).filter_map(pair => pair.mistake)
}

test "each verse after the first repeats a mistake, and only one that she has made" (
  seed: Int,
  turns: List<Direction>,
) {
  var night = Night(seed)
  for direction in turns {
    was_unasked = night.unasked().has(direction)
    made = mistakes_made(night.script.lines)
    repeated = mistakes_in(next_verse(edit night, direction))
    is_first_silence = night.barn.spot(direction).is_gone and was_unasked
    expect repeated.is_empty() == (made.is_empty() or is_first_silence)
    expect repeated.all(mistake => made.has(mistake))
  }
}

test "what has gone leaves blanks, once six echoes have been heard" (
  seed: Int,
  turns: List<Direction>,
  direction: Direction,
) {
  var night = played(seed, turns)
  heard = echoes(night.script.lines).count(echo => not echo.is_blank())
  was_unasked = night.unasked().has(direction)
  answers = echoes(next_verse(edit night, direction))
  is_gone = night.barn.spot(direction).is_gone
  expect answers.all(echo => echo.is_blank() == is_gone)
  if was_unasked {
    expect answers.size == if is_gone and heard < 6 { 0 } else { 2 }
  }

  expect night.unasked().has(direction) == (is_gone and heard < 6)
}

test "at dawn she maps each direction in turn, as she believes it to be" (
  seed: Int,
  turns: List<Direction>,
) {
  var night = played(seed, turns)
  made = mistakes_made(night.script.lines)
  start = night.script.lines.size
  night.end()
  check_by_ear(night.script.lines)
  expect night.script.lines.last() is some(:echo(echo)) and not echo.is_blank()

  poem = spoken(night.script.lines[start..])
  expect poem.size == 24
  for index, spot in night.barn.spots {
    couplet = poem[2 + 2 * index..4 + 2 * index].join(" ").lower_ascii()
    expect couplet.starts_with(spot.direction.phrase) and couplet.contains("the {spot.thing.name}")
    has_mistake = made.any(mistake => couplet.contains(mistake.lower_ascii()))
    expect has_mistake != night.unasked().has(spot.direction)
  }
}

test "the night runs from eight until six" {
  times = [0, 1, 16, 20, 39].map(turns => played(1, List.filled(turns, Direction.down)).time())
  expect times[..] == ["8:00", "8:15", "12:00", "1:00", "5:45"]
  expect not played(1, List.filled(39, Direction.down)).is_over()
  expect played(1, List.filled(40, Direction.down)).is_over()
}

// Generated nights are mostly short, so they seldom use a thing up or tangle two mistakes.
test "the longest night still scans, and repeats only mistakes that she has made" {
  var night = Night(each(0..10))
  for turn, direction in round_the_barn(40) {
    made = mistakes_made(night.script.lines)
    repeated = mistakes_in(next_verse(edit night, direction))
    expect repeated.all(mistake => made.has(mistake))
    if turn >= 20 { expect not repeated.is_empty() }
  }

  night.end()
  check_by_ear(night.script.lines)
}

// Whether the grammar's rule can compose this couplet about the spot, with some mistake about it.
fn is_from(rule: Str, couplet: [Text], spot: Spot) -> Bool {
  var composer = Composer(random.new(0)), slots = slots_for(spot)
  for mistake in spot.pairs().filter_map(pair => pair.mistake) {
    slots["mistake"] = mistake
    for _ in 0..10 {
      if composer.compose(rule, slots) == couplet { return true }
    }
  }

  false
}

test "she remembers each thing as it was, and calls it near or far only if it is" {
  seed = each(0..20)
  for spot in Barn(seed).spots {
    var night = Night(seed)
    opening = spoken(next_verse(edit night, spot.direction))[..2].join(" ").lower_ascii()
    expect opening.starts_with("{spot.direction.phrase}, the {spot.thing.name}")
    if spot.is_gone { continue }

    expect opening.contains(spot.thing.was)
    is_near = opening.contains("close at hand") or opening.contains("very nigh")
    is_far = opening.contains("far away") or opening.contains("at the back")
    expect (is_near, is_far) == (spot.distance <= 2, spot.distance >= 9)
  }
}

test "she never speaks of a thing that has gone as if it had answered, nor the other way round" {
  // The second round is for those that she was too shy to ask.
  var night = played(each(0..20), round_the_barn(20))
  spots = copy night.barn.spots
  for spot in spots {
    couplet = spoken(next_verse(edit night, spot.direction))[..2]
    is_wistful = is_from("again-gone", couplet, spot) or is_from("spent-gone", couplet, spot)
    expect is_wistful == spot.is_gone
  }

  start = night.script.lines.size
  night.end()
  poem = spoken(night.script.lines[start..]).chunks(2).list()
  for index, spot in spots {
    expect is_from("map-gone", poem[index + 1], spot) == spot.is_gone
  }
}

// Answers every blank of the thing in this direction that has been shown.
fn answer_all(edit night: Night, direction: Direction) {
  for blank in night.script.blanks().map(shown => copy shown) {
    if blank.source == direction { night.answer(blank) }
  }
}

// She's told as early as can be, so that most of her first visits, and all her gossip, come later.
test "once she's told, she never calls to a thing or repeats a mistake about it, but keeps the rest" {
  var night = Night(each(0..30))
  gone = copy night.barn.spots.first_where(spot => spot.is_gone) else panic("three have gone")
  for direction in [Direction.down, :down, gone.direction] { night.face(direction) }
  answer_all(edit night, gone.direction)
  start = night.script.lines.size
  night.tell(gone.direction)
  expect spoken(night.script.lines[start..]) == gone.thing.told

  for direction in round_the_barn(36) {
    is_first_silence = night.barn.spot(direction).is_gone and night.unasked().has(direction)
    verse = next_verse(edit night, direction)
    expect mistakes_in(verse).is_empty() == (direction == gone.direction or is_first_silence)
    if direction == gone.direction { expect spoken(verse).size == 2 and verse.size == 4 }
  }

  night.end()
  since = night.script.lines[start..]
  expect not mistakes_in(since).any(mistake => mistake.contains(gone.thing.name))
  expect not gone.thing.all_pairs().any(pair => spoken(since).has(pair.call))
  check_by_ear(night.script.lines)
}

// Returns the couplets of the poem that she'd recite if dawn came now, and its last echo.
fn poem_of(take night: Night) -> (List<Text>, Text) {
  start = night.script.lines.size
  night.end()
  check_by_ear(night.script.lines[start..])
  poem = night.script.lines[start..]
  (spoken(poem).chunks(2).map(couplet => couplet.join(" / ")), echoes(poem)[0].word())
}

test "telling her just before dawn changes only that couplet, and the close if she knows all three" (
  seed: Int,
  turns: List<Direction>,
) {
  var night = played(seed, turns + [Direction.down, :down])
  gone = night.barn.spots.filter(spot => spot.is_gone)
  for spot in gone { night.face(spot.direction) }
  hopeful = poem_of(night)
  for spot in gone { answer_all(edit night, spot.direction) }
  expect poem_of(night) == hopeful and hopeful.1 != "You."

  // Each bit says whether she's told about one of the three.
  for choice in 1..8 {
    var wiser = copy night, expected = copy hopeful
    for index, spot in gone {
      if (choice >> index) % 2 == 0 { continue }
      wiser.tell(spot.direction)
      truth = grammar.fill(spot.thing.truth.join(" / "), slots_for(spot))
      expected.0[1 + Int(spot.direction)] = truth
    }

    if choice == 7 {
      expected.0[11] = "That is my map. It's sadder, but it's true. / "
        + "What have you left, old barn, now friends are few?"
      expected.1 = "You."
    }

    expect poem_of(wiser) == expected
  }
}
