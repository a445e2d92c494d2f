// These run the real main on a simulated machine, with a simulated clock.
import random
import tasks
import server/scenarios { run_command, start_command }
import ./barn { Barn, Direction, Spot }
import ./prosody
import ./samples
import ./stock { Pair }

fn with_barn(scene: fn()) { scenarios.run(main, autostart: false, scene) }

fn transcript(arguments: Str, input: [u8]) -> Text {
  result = run_command(arguments, input: input)
  expect result.exit_code == 0 and result.stderr == ""
  result.stdout
}

test "the seed that a night prints plays it again" with scenarios {
  with_barn(() => {
    first = transcript("--quick", "n\nup\n")
    seed = (first.lines()[0].words().last() else "").trim_suffix(")")
    expect transcript("--quick --seed {seed}", "n\nup\n") == first
  })
}

test "an echo is held back for as long as its distance takes" with scenarios {
  with_barn(() => {
    process = start_command("--seed 1")
    _ = tasks.sleep(1m)
    for spot in Night(1).barn.spots.sorted_by(spot => spot.is_gone) {
      seen = process.stdout().size
      process.type_text("{spot.direction.short}\n")

      // Three lines of verse come before the first echo.
      _ = tasks.sleep(750ms + 200ms + 180ms * spot.distance - 50ms)
      waiting = process.stdout()[seen..].lines().size
      _ = tasks.sleep(100ms)
      lines = Text(process.stdout()[seen..])
      expect waiting == 5 and lines.lines().size == 6
      expect lines.lines()[5].starts_with("     .".repeat(spot.distance))
      _ = tasks.sleep(1m)
    }
  })
}

test "dusk and dawn wait for their echoes too" with scenarios {
  with_barn(() => {
    start = Clock.monotonic()
    expect run_command("--seed 1", input: "dawn\n").exit_code == 0

    // There are 30 lines of verse, and three echoes from five wingbeats off.
    expected = 250ms * 30 + 1100ms * 3
    expect expected <= Clock.monotonic() - start < expected + 200ms
  })
}

test "she asks pardon for nonsense, and carries on" with scenarios {
  with_barn(() => {
    text = transcript("-q -s 1", concat(["xyzzy\n", [255, 0], "\nwest"]))
    expect text.count("She begs your pardon") == 2 and text.contains("\nWest: the ")
  })
}

test "a line that's too long to have been typed is passed over, and the next is read"
    with scenarios {
  with_barn(() => {
    for (size, pardons) in [(4095, 0), (4096, 1), (4097, 1), (200_000, 1)] {
      line = "west".pad_start(size)
      text = transcript("-q -s 1", "{line}\ndown\n")
      expect (size, text.count("She begs your pardon")) == (size, pardons)
      expect text.count("\nWest: ") == 1 - pardons and text.count("\nDown: ") == 1
    }

    unfinished = transcript("-q -s 1", "west".pad_start(200_000))
    expect unfinished.count("She begs your pardon") == 1 and unfinished.contains("\nDawn: ")
  })
}

test "the map loses a question mark for each thing that she asks" with scenarios {
  with_barn(() => {
    name = Night(1).barn.spot(:down).thing.name
    text = transcript("-q -s 1", "d\nmap\n")
    expect text.count("down {name}?\n") == 1 and text.count("down {name}\n") == 1
    expect text.contains("(Still to ask: n ne e se s sw w nw up)")
  })
}

test "a seed has to be a number" with scenarios {
  with_barn(() => {
    result = run_command("--seed hay")
    expect result.exit_code == 2 and result.stdout == "" and result.stderr.contains("integer")
  })
}

test "dawn comes once, whether it's asked for, input ends or the hours run out" with scenarios {
  endings: List<(Text, Int)> = [
    ("dawn\nd\n", 0),
    ("d", 1),
    ("\n".repeat(11) + "d\n", 1),
    ("d\n".repeat(50), 40),
  ]
  with_barn(() => {
    for (input, visits_down) in endings {
      text = transcript("-q -s 1", input)
      expect text.count("\nDawn: her map\n") == 1 and text.count("\nDown: ") == visits_down
      expect (text.lines().last() else "").starts_with("     .")
    }
  })
}

// Reads a night as a player would, from what was printed and not from the script.
fn check_page(page: Str, barn: Barn) {
  lines = page.lines()
  var distance = 5, is_gone = false, heard = 0, sounds = Set<Text>()
  for index, line in lines {
    if line == "Dawn: her map" { (distance, is_gone) = (5, false) }
    if barn.spots.first_where(spot => line.starts_with("{spot.direction.title}: ")) is some(spot) {
      (distance, is_gone) = (spot.distance, spot.is_gone)
      unit = if distance == 1 { "wingbeat" } else { "wingbeats" }
      expect line == "{spot.direction.title}: the {spot.thing.name}, {distance} {unit} off"
    }

    if not line.starts_with("     .") { continue }
    answer = line.trim_prefix("     .".repeat(distance) + "  ")
    if is_gone {
      expect heard >= 6 and answer.starts_with("_") and answer.trim_chars("_") == "."
    } else {
      expect answer[0].is_letter() and prosody.is_echo(stock.words, lines[index - 1], answer)
      expect not sounds.has(stock.words.sound(answer))
      sounds.add(stock.words.sound(answer))
      heard += 1
    }
  }

  expect heard >= 3
}

type Typed = direction(Direction) | enter | again | map | help | nonsense

fn check_night(seed: Int, typed: [Typed]) {
  var night = Night(seed), input = ""
  for each in typed {
    line = match each {
      :direction(direction) => direction.short
      :enter => ""
      :again => "again"
      :map => "map"
      :help => "help"
      :nonsense => "xyzzy"
    }

    input.add("{line}\n")
    match command.parse(line, night) {
      :face(direction) => if not night.is_over() { night.face(direction) }
      :dawn => break
      else => {}
    }
  }

  night.end()
  page = transcript("--quick --seed={seed}", input)
  check_page(page, Barn(seed))

  // Whatever came between them, the script's lines were each printed once, and in order.
  written = night.script.lines.map(line => stage.text(line)).filter(line => not line.is_empty())
  expect page.lines().filter(line => written.has(line)).map(line => Text(line)) == written
}

type Session = List<Typed> where it.size <= 16

test "what's printed keeps the rules, whatever is typed" (seed: Int, typed: Session)
    with scenarios {
  with_barn(() => check_night(seed, typed))
}

test "what's printed keeps the rules through the longest night" with scenarios {
  rounds = samples.round_the_barn(45).map(direction => Typed.direction(direction))
  with_barn(() => {
    for seed in -5..5 { check_night(seed, rounds) }
  })
}

fn one_more(word: Str) -> Text {
  "\"{word}.\" You heard it too. One more, and you could tell her."
}

fn tally(heard: Int, shown: Int, told: Int) -> Text {
  "(Missing words heard: {heard} of {shown}. Things that she knows have gone: {told} of 3.)"
}

fn ready(word: Str, name: Str) -> Text {
  "\"{word}.\" You heard it too. Now \"tell\" her about the {name}, or let her hope."
}

// Returns the time at each prompt, and the first line that was printed after it.
fn replies(page: Str) -> List<Text> {
  page.split_text("\nIt's ")[1..].map(turn => {
    reply = turn.lines()[1..].first_where(line => not line.is_empty()) else ""
    "{turn.cut('.').0} {reply}"
  })
}

test "the owl's missing word is taken as an answer, and left still turns her" with scenarios {
  verse = """
      Dear barn owl, how's your perch? Now, don't despair.
         .     .     .     .     .     .     .  _____.
      She flies so softly, on the midnight air.
    """

  with_barn(() => {
    page = transcript("--seed 2 --quick", "ne\ne\nup\nspare\nleft\ndawn\n")
    expect page.contains(verse)
    expect replies(page)[3..] == [
      "8:45 {one_more("Spare")}",
      "8:45 North-east: the milk churn, 2 wingbeats off",
      "9:00 {tally(1, 2, 0)}",
    ]
  })
}

const pardon = "She begs your pardon. Try a direction, such as north, or \"help\"."
const try_hint = `That's no direction, and no missing word. Try "hint" or "help".`

test "flew and flu count for the woodpile's flue, but not before its blank" with scenarios {
  with_barn(() => {
    page = transcript("--seed 2 --quick", "ne\ne\nflew\nw\nflew\nFLU\nflue\nremember\ndawn\n")
    expect page.contains("They say you flew.\n     .     .     .     .     .  ____.\n")
    expect replies(page)[2..] == [
      "8:30 {pardon}",
      "8:30 West: the woodpile, 5 wingbeats off",
      "8:45 {one_more("Flue")}",
      "8:45 {one_more("Flue")}",
      "8:45 {one_more("Flue")}",
      "8:45 {try_hint}",
      "8:45 {tally(1, 2, 0)}",
    ]
  })
}

test "the tractor's words count however they're spelled, and no others do" with scenarios {
  with_barn(() => {
    page =
      transcript("--seed 1 --quick", "n\ne\ntoad\nne\nToad!\ntoed\nheir\nere\ntow\nmist\ndawn\n")
    expect page.contains("bestowed?\n     .     .     .  _____.\n")
    expect page.contains("square?\n     .     .     .  ___.\n")
    expect replies(page)[2..] == [
      "8:30 {pardon}",
      "8:30 North-east: the tractor, 3 wingbeats off",
      "8:45 {one_more("Towed")}",
      "8:45 {one_more("Towed")}",
      "8:45 {ready("Air", "tractor")}",
      "8:45 {ready("Air", "tractor")}",
      "8:45 {pardon}",
      "8:45 {pardon}",
      "8:45 {tally(2, 2, 0)}",
    ]
  })
}

test "a word counts in straight quotation marks, and e'er counts for air" with scenarios {
  with_barn(() => {
    expect replies(transcript("-q -s 2", "ne\ne\nw\n'flue'\n"))[3] == "8:45 {one_more("Flue")}"
    for word in ["e'er", "e’er"] {
      expect replies(transcript("-q -s 1", "n\ne\nne\n{word}\n"))[3] == "8:45 {one_more("Air")}"
    }
  })
}

test "trying to turn her gives no word away" with scenarios {
  with_barn(() => {
    for input in ["n\ne\nup\nup\nlook away\n", "n\ne\nse\nse\nturn over\n"] {
      expect replies(transcript("-q -s 1", input))[4..]
        == ["9:00 {try_hint}", "9:00 {tally(0, 3, 0)}"]
    }
  })
}

// Returns the calls that she makes at dusk.
fn dusk_calls(page: Str) -> List<Text> {
  lines = page.cut_text("\nThe barn, as").0.lines()
  stock_calls = stock.dusk.map(pair => pair.call)
  lines.map(line => Text(line.trim())).filter(line => stock_calls.has(line))
}

test "she says good evening first, or not at all" with scenarios {
  asleep = "What did you do, with me asleep inside?"
  with_barn(() => {
    calls = dusk_calls(transcript("--seed 4 --quick", "dawn\n"))
    expect calls[0] == asleep and calls.size == 2 and not calls[1].starts_with("Good evening")
    expect dusk_calls(transcript("--seed 5 --quick", "dawn\n")) == [
      "Good evening, barn! It's only me. Don't scold.",
      "And how's the farm, dear barn? Is business growing?",
    ]
  })
}

test "the scarecrow is asked how he flitted, which lit can answer" with scenarios {
  with_barn(() => {
    page = transcript("--seed 22 --quick", "\n\n\nlit\ndawn\n")
    expect page.contains("  Dear scarecrow, on the Fifth, how did you flit?\n     .     .  ___.\n")
    expect replies(page)[3..] == ["8:45 {one_more("Lit")}", "8:45 {tally(1, 2, 0)}"]
  })
}

test "the lantern's paint keeps to the beat" with scenarios {
  with_barn(() => {
    page = transcript("--seed 77 --quick", "n\ndawn\n")
    expect page.contains("\n  The lantern's painted red, and none too soon.\n")
  })
}

test "go back turns her round" with scenarios {
  with_barn(() => {
    expect replies(transcript("--seed 5 --quick", "n\ngo back\ndawn\n")) == [
      "8:00 North: the piglet, 2 wingbeats off",
      "8:15 South: the saddle, 9 wingbeats off",
      "8:30 Dawn: her map",
    ]
  })
}

test "each thing needs two of its own words, and a word counts once" with scenarios {
  with_barn(() => {
    page = transcript("-q -s 2", "ne\ne\nw\nn\nflue\nloan\nflew\nember\nloan\ndawn\n")
    expect replies(page)[4..9] == [
      "9:00 {one_more("Flue")}",
      "9:00 {one_more("Loan")}",
      "9:00 {one_more("Flue")}",
      "9:00 {ready("Ember", "woodpile")}",
      "9:00 {one_more("Loan")}",
    ]
  })
}

const invitation = `(If you can hear a missing word, type it. "hint" helps, and "tell" tells her.)`

test "the first verse with a blank invites an answer, and so does help from then on"
    with scenarios {
  with_barn(() => {
    // She's too shy to call the woodpile at first, so that verse has no blank.
    expect not transcript("-q -s 2", "w\nne\ne\nhelp\n").contains(invitation)

    page = transcript("-q -s 2", "ne\ne\nw\nn\nw\nhelp\n")
    expect page.count(invitation) == 2
    expect page.contains("I always knew.\n{invitation}\n\nIt's 8:45.")
    expect page.contains("ends the night.\n{invitation}\n\nIt's 9:15.")
  })
}

test "there's no invitation if dawn follows at once" with scenarios {
  with_barn(() => {
    for (turns_before, invitations) in [(38, 1), (39, 0)] {
      page = transcript("-q -s 2", "down\n".repeat(turns_before) + "w\n")
      expect page.count("_.\n") == 2 and page.count(invitation) == invitations
    }
  })
}

test "nonsense points to hint just while a blank is unanswered" with scenarios {
  with_barn(() => {
    page = transcript("-q -s 2", "ne\ne\nw\n{"x".repeat(5000)}\nflue\nsmoke\nember\nsmoke\nhint\n")
    expect replies(page)[3..9] == [
      "8:45 {try_hint}",
      "8:45 {one_more("Flue")}",
      "8:45 {try_hint}",
      "8:45 {ready("Ember", "woodpile")}",
      "8:45 {pardon}",
      "8:45 No blank is waiting for a word.",
    ]
  })
}

test "she takes the news in a quarter of an hour, and goes on facing the same way" with scenarios {
  news = """
    You tell her about the woodpile
      The woodpile's burnt? The oak, the ash, the beech?
      I'd like a moment, please, before my speech.
      I thought the winter mild, and never guessed
      That it was him. He always did his best.

    It's 9:30. Where should she face? (Still to ask: se s sw nw up down)
    """

  nod = """
    West: the woodpile, 5 wingbeats off
      A little west, the woodpile isn't there.
      I dip a wing, politely, to the air.

    It's
    """

  with_barn(() => {
    input = "ne\ne\nw\nw\nn\nflue\ntell w\nember\ntell w\ntell w\nagain\nw\npyre\nmap\ndawn\n"
    page = transcript("-q -s 2", input)
    expect page.contains(news) and page.contains(nod) and page.contains("\n   w (woodpile)     ")
    expect replies(page)[6..13] == [
      "9:15 You have nothing to tell her.",
      "9:15 {ready("Ember", "woodpile")}",
      "9:15 You tell her about the woodpile",
      "9:30 You have nothing to tell her.",
      "9:30 North: the ladder, 6 wingbeats off",
      "9:45 West: the woodpile, 5 wingbeats off",
      `10:00 "Pyre." You heard it too.`,
    ]
  })
}

test "telling her can be the night's last turn" with scenarios {
  with_barn(() => {
    page = transcript("-q -s 2", "down\n".repeat(38) + "w\nflue\nember\npyre\ntell\nn\n")
    expect replies(page).last() == "5:45 You tell her about the woodpile"
    expect page.contains("\nDawn: her map\n") and not page.contains("\nNorth: ")
  })
}

const warning = "(There's time for just one more turn.)"

test "once her map is finished, the prompt still gives the time, and warns of dawn" with scenarios {
  finished = "Her map is finished. Press Enter for dawn, or ask something again."
  with_barn(() => {
    page = transcript("-q -s 2", "\n".repeat(10) + "ember\nflue\n" + "e\n".repeat(30))
    expect page.contains("\n\nIt's 10:30. {finished}\n")
    expect page.contains("\n\n{warning}\nIt's 5:45. {finished}\n") and page.count(warning) == 1
  })
}

test "a tally comes before the poem, if any blank was shown" with scenarios {
  with_barn(() => {
    expect not transcript("-q -s 2", "w\nne\ne\ndawn\n").contains("Missing words")
    for (answers, words, things) in [
      ("", 0, 0),
      ("flue\nflew\n", 1, 0),
      ("flue\nember\ntell\n", 2, 1),
    ] {
      page = transcript("-q -s 2", "ne\ne\nw\nw\n{answers}dawn\n")
      expect page.contains("\n\n{tally(words, 3, things)}\n\nDawn: her map\n")
    }
  })
}

// A plain model of the rules for answering and telling, which knows only what's on the page.
type Player { page: Text = "", words: List<Text> = [], told: List<Text> = [] }

type Move = face(Spot) | answer(Spot, Pair) | tell(Spot) | tell_alone | hint | hint_about(Spot)

fn Player.has_seen(self, blank: Pair) -> Bool { @page.contains("  {blank.call}\n") }

fn Player.can_tell(self, spot: Spot) -> Bool {
  spot.thing.blanks.count(blank => @words.has(blank.echo)) >= 2 and not @told.has(spot.thing.name)
}

fn Player.check_telling(edit self, choice: Spot?, reply: Str) {
  if choice is some(spot) and @can_tell(spot) {
    expect reply.starts_with("\nYou tell her about the {spot.thing.name}\n")
    @told.push(spot.thing.name)
  } else {
    expect reply == "You have nothing to tell her.\n"
  }
}

fn Player.hint_about(self, spot: Spot) -> Text {
  name = spot.thing.name
  seen = spot.thing.blanks.filter(blank => @has_seen(blank))
  var clues = ""
  for blank in seen.sorted_by(each => @page.cut_text(each.call).0.size) {
    if @words.has(blank.echo) { continue }
    clues.add("  {blank.call}  {blank.echo[..1]}{"_".repeat(blank.echo.size - 2)}.\n")
  }

  reply = if clues == "" {
    "No blank is waiting at the {name}.\n"
  } else {
    "\nThe {name}:\n{clues}"
  }

  has_more = 0 < seen.size < spot.thing.blanks.size and not @told.has(name)
  if has_more { "{reply}(Face the {name} for a new blank.)\n" } else { reply }
}

fn Player.check(edit self, move: Move, reply: Str, barn: Barn) {
  waiting = barn.spots
    .flat_map(spot => spot.thing.blanks)
    .filter(blank => @has_seen(blank) and not @words.has(blank.echo))
  match move {
    :face(spot) => expect reply.contains(" isn't there.\n") == @told.has(spot.thing.name)
    :answer(spot, blank) if @has_seen(blank) => {
      @words.push(blank.echo)
      word = blank.echo.trim_suffix(".")
      expect reply.trim()
        == if @told.has(spot.thing.name) {
          "\"{word}.\" You heard it too."
        } else if @can_tell(spot) {
          ready(word, spot.thing.name)
        } else {
          one_more(word)
        }
    }
    :answer(_, _) => expect reply.trim() == if waiting.is_empty() { pardon } else { try_hint }
    :tell(spot) => @check_telling(spot, reply)
    :tell_alone => {
      owners = @words.flat_map(word => {
        barn.spots.filter(spot => spot.thing.blanks.any(blank => blank.echo == word))
      })

      @check_telling(owners.filter(spot => @can_tell(spot)).last(), reply)
    }
    :hint => {
      expect reply.count("_.\n") == waiting.size
      expect waiting.all(blank => reply.contains("\n  {blank.call}  {blank.echo[..1]}_"))
    }
    :hint_about(spot) => expect reply == @hint_about(spot)
  }

  @page.add(reply)
}

// Half of her turns are to what has gone, and most of the other moves are answers.
fn random_move(edit rng: random.Rng, barn: Barn) -> (Move, Text) {
  spot = copy barn.spots[rng.below(10)]
  gone = copy barn.spots.filter(each => each.is_gone)[rng.below(3)]
  blank = copy gone.thing.blanks[rng.below(gone.thing.blanks.size)]
  match rng.below(12) {
    0..=1 => (:face(spot), spot.direction.short)
    2..=3 => (:face(gone), gone.thing.name)
    4 => (:tell(spot), "tell {spot.direction.short}")
    5 => (:tell_alone, "tell")
    6 => (:hint, "hint")
    else => (:answer(gone, blank), blank.echo)
  }
}

// Asks about each thing once by its name and once by its direction.
fn scatter_hints(edit moves: List<(Move, Text)>, edit rng: random.Rng, barn: Barn) {
  for spot in barn.spots {
    for typed in ["hint {spot.thing.name}", "hint {spot.direction.short}"] {
      moves.insert(rng.below(moves.size), (:hint_about(spot), typed))
    }
  }
}

test "answers, hints and tellings in any order get the replies that a plain model gives"
    with scenarios {
  with_barn(() => {
    var told = Set<Text>()
    for seed in 0..30 {
      barn = Barn(seed)
      var rng = random.new(seed), player = Player {}
      var moves = List.filled_by(60, _ => random_move(edit rng, barn))
      scatter_hints(edit moves, edit rng, barn)
      page = transcript("-q -s {seed}", moves.map(move => "{move.1}\n").join(""))
      check_page(page, barn)

      turns = page.split_text("\nIt's ")[1..]
      expect turns.size == moves.size + 1
      for index, (move, _) in moves { player.check(move, turns[index].cut('\n').1 else "", barn) }

      shown = barn.spots.sum(spot => spot.thing.blanks.count(blank => player.has_seen(blank)))
      expect page.contains(tally(Set.of(player.words).size, shown, player.told.size))
      expect page.ends_with("  You.\n") == (player.told.size == 3)
      told.extend(player.told)
    }

    expect told.size == 13
  })
}

test "a night with a hint before each turn is otherwise the same night" with scenarios {
  turns: List<Text> = [
    "", "", "", "left", "", "again", "", "behind", "", "right", "", "again", "dawn",
  ]
  with_barn(() => {
    for seed in 0..3 {
      plain =
        transcript("-q -s {seed}", turns.join("\n")).split_text("\nIt's ").map(part => Text(part))
      for direction in Direction.all {
        input = turns.map(turn => "hint {direction.short}\n{turn}").join("\n")
        page = transcript("-q -s {seed}", input)

        // Every second part is a hint's prompt and its reply.
        expect page.split_text("\nIt's ").chunks(2).map(parts => Text(parts[0])) == plain
      }
    }
  })
}

test "a hint has no pause" with scenarios {
  with_barn(() => {
    process = start_command("--seed 2")
    process.type_text("ne\ne\nw\n")
    _ = tasks.sleep(1m)
    process.type_text("hint w\n")
    _ = tasks.sleep(50ms)
    expect process.stdout().contains("(Face the woodpile for a new blank.)\n\nIt's 8:45.")
  })
}

test "every prompt gives the time, and just those at 5:45 warn, however the night is spent"
    with scenarios {
  with_barn(() => {
    var last_questions = Set<Text>()
    for seed in 0..12 {
      barn = Barn(seed)
      var rng = random.new(seed), minutes = 8 * 60
      survey = "\n".repeat(if seed % 2 == 0 { 10 } else { 0 })
      moves = List.filled_by(200, _ => "{random_move(edit rng, barn).1}\n")
      parts = transcript("-q -s {seed}", survey + moves.join(""))
        .split_text("\nIt's ")
        .map(part => Text(part))
      for index, part in parts[1..] {
        time = "{(minutes / 60 - 1) % 12 + 1}:{(minutes % 60).zero_pad(2)}"
        expect part.starts_with("{time}. ")
        expect parts[index].ends_with(if time == "5:45" { "\n\n{warning}" } else { "\n" })
        if time == "5:45" { last_questions.add(part.words().get(1) else "") }
        if part.contains(" off\n") or part.contains("\nYou tell her about ") { minutes += 15 }
      }

      // There was a prompt for each quarter of an hour until six.
      expect minutes == 18 * 60
    }

    expect last_questions.keys().sorted() == ["Her", "Where"]
  })
}
