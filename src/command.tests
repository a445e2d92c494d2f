import unicode
import ./lexicon
import ./samples { all_blanks, played, round_the_barn, seeds_with_everything, type_words }
import ./stock

test "a direction can be spelled in the usual ways" {
  typed =
    each("ne", "NE", " northeast ", "north east", "North-East", "face to the north east, please")
  expect parse(typed, Night(1)) == :face(:northeast)
}

test "each spot answers to its direction and to its thing's name" (seed: Int) {
  night = Night(seed)
  for spot in night.barn.spots {
    for typed in [spot.direction.title, spot.direction.short, "the {spot.thing.name}"] {
      expect parse(typed, night) == :face(spot.direction)
    }
  }
}

test "turns go from the last compass point that she faced" {
  var night = Night(1)
  expect parse("left", night) == :face(:northwest)
  night.face(:northwest)
  night.face(:up)
  expect parse("turn right", night) == :face(:north)
  expect parse("look behind", night) == :face(:southeast)
  expect parse("again", night) == :face(:up)
}

test "an empty line carries on from the last thing that she faced" {
  expect parse("", played(1, [:down, :down, :west])) == :face(:northwest)
}

test "an empty line takes her round the whole barn, and then to dawn" (seed: Int) {
  var night = Night(seed)
  for _ in Direction.all {
    :face(direction) = parse("", night) else panic("there's more to ask")
    night.face(direction)
  }

  expect night.unasked() == [] and parse(" ", night) == :dawn
}

expect parse(each("?", "help"), Night(1)) == :help
expect parse("above", Night(1)) == :face(:up) and parse("below", Night(1)) == :face(:down)
expect parse("again", Night(1)) == :face(:north)
expect parse("map", Night(1)) == :map
expect parse(each("dawn", "quit"), Night(1)) == :dawn
expect parse(each("12", "the", "north south", "é"), Night(1)) == :unknown

test "a missing word is recognised once its blank has been left" {
  var night = Night(1)
  gone = copy night.barn.spots.first_where(spot => spot.is_gone) else panic("three have gone")
  expect gone.pairs().all(pair => parse(pair.echo, night) is not :missing_word(_))

  while parse("", night) is :face(direction) { night.face(direction) }
  expect gone.pairs().any(pair => parse(pair.echo, night) is :missing_word(_))
}

// A word that meant anything before its blank, in any barn, would be a command as well.
test "each spelling of a blank means nothing until it's shown, and is an answer from then on" {
  blanks = all_blanks()
  var answered = Set<Text>()
  for seed in seeds_with_everything() {
    var night = Night(seed)
    for direction in round_the_barn() {
      night.face(direction)
      for blank in blanks {
        is_shown = night.script.lines.has(:verse(blank.call))
        for word in blank.spellings() {
          command = parse(word, night)
          is_its_answer = command is :missing_word(echo) and echo.pair == blank
          expect (word, is_its_answer, command == :unknown) == (word, is_shown, not is_shown)
        }

        if is_shown { answered.add(blank.call) }
      }
    }

    // If a blank's word were one that she skips, such as "look", this would be its answer too.
    expect parse("", night) is not :missing_word(_)
  }

  expect answered.size == blanks.size
}

// Returns nights that have shown every blank between them.
fn finished_nights() -> List<Night> {
  nights = seeds_with_everything().map(seed => played(seed, round_the_barn()))
  expect all_blanks().all(blank => nights.any(night => night.script.lines.has(:verse(blank.call))))
  nights
}

test "each spelling of a shown blank counts in any quotation marks, and with either apostrophe" {
  for night in finished_nights() {
    for blank in night.script.blanks() {
      for word in blank.pair.spellings() {
        curly = word.replace("'", "’")
        for typed in ["'{word}'", "\"{word}\"", "‘{word}’", "“{word}”", "{curly}", "'{curly}'"] {
          expect (typed, parse(typed, night)) == (typed, :missing_word(blank))
        }
      }
    }
  }
}

test "no spelling of a blank counts beside a word that sends her somewhere, but other filler is fine" {
  for night in finished_nights() {
    for blank in night.script.blanks() {
      for word in blank.pair.spellings() {
        for order in ["ask", "Face", "GO", "look", "turn"] {
          for typed in ["{order} {word}", "{word} {order}", "please {order} to the '{word}'"] {
            expect (typed, parse(typed, night)) == (typed, :unknown)
          }
        }

        for typed in ["the {word}", "to {word}", "at the {word}", "{word} please"] {
          expect (typed, parse(typed, night)) == (typed, :missing_word(blank))
        }
      }
    }

    expect parse("go west", night) == :face(:west) and parse("go ne", night) == :face(:northeast)
  }
}

const sounds_file: Str = embed "../verse/sounds.txt"

test "a word is an answer if it sounds just like a blank that's been shown, and not otherwise" {
  entries = lexicon.entries(sounds_file).flat_map(line => line.words().list())
  heard = Map.of(entries, entry => (Text(entry.cut('=').0), stock.words.sound(entry.cut('=').0)))
  for night in finished_nights() {
    shown = all_blanks().filter(blank => night.script.lines.has(:verse(blank.call)))
    answers = heard.keys().filter(word => parse(word, night) is :missing_word(_))
    expect answers == heard.keys().filter(word => shown.any(blank => blank.sound == heard[word]))
  }
}

// A terminal sends the left arrow, Home and Shift-F2 as an escape that ends in a letter.
test "a key, a number or a foreign word isn't taken for the command inside it" {
  typed = each("\u{1b}[D", "\u{1b}[H", "\u{1b}[1;2Q", "right 3", "sí")
  expect parse(typed, Night(1)) == :unknown
}

fn check_stray(night: Night, stray: Char) {
  // This one stands for bytes that weren't text.
  is_mark = unicode.is_punctuation_or_symbol(stray) and stray != '\u{fffd}'
  if stray is 'a'..='z' | 'A'..='Z' { return }
  for (typed, meaning) in [("up{stray}", Command.face(:up)), ("{stray}dawn", :dawn)] {
    expected = if is_mark or stray.is_space() { meaning } else { Command.unknown }
    expect (typed, parse(typed, night)) == (typed, expected)
  }
}

test "spaces and punctuation are all that she overlooks in a command" (stray: Char) {
  check_stray(Night(1), stray)
}

test "she overlooks no control key, digit, accent or letter of a European alphabet" {
  night = Night(1)
  for code in 0..0x530 {
    check_stray(night, Char.of(u32(code)) else panic("it's a character"))
  }

  check_stray(night, '\u{fffd}')
}

// In this barn the woodpile (w) and the ladder (n) have gone, and each has shown two blanks.
fn after_answering(words: [Str]) -> Night {
  var night = played(2, [:northeast, :east, :west, :north])
  type_words(edit night, words)
  night
}

test "a ready thing can be told by its name or its direction, or by tell alone" {
  typed = each(
    "tell woodpile",
    "tell w",
    "tell her about the woodpile",
    "Please, TELL her: wood-pile!",
    "tell about the west",
    "tell",
    "tell her",
  )
  expect parse(typed, after_answering(["flue", "ember", "loan"])) == :tell(:west)
  expect parse(typed, after_answering(["flue", "flew", "loan"])) == :nothing_to_tell
}

test "tell alone means the ready thing whose word was typed last, even if it was typed before" {
  var night = after_answering(["loan", "flue", "ember", "taken"])
  expect parse("tell", night) == :tell(:north)
  night.tell(:north)
  expect parse("tell", night) == :tell(:west) and parse("tell n", night) == :nothing_to_tell
  expect parse("tell", after_answering(["loan", "flue", "ember", "taken", "flu"])) == :tell(:west)
}

test "she isn't told by a line that only looks like telling" {
  typed =
    each("tell her to go west", "tellw", "tell hern", "tell her about", "tell left", "tell woodpil")
  expect parse(typed, after_answering(["flue", "ember", "loan", "taken"])) == :unknown
}

test "filler can't pass for part of a name" {
  night = after_answering([])
  expect parse("{each("", "tell ", "hint ")}nor the ast", night) == :unknown
  expect parse("hint nor theast", night) == :hint_about(:northeast)
}

test "sending her somewhere doesn't tell her that the thing there has gone" {
  typed = each(`tell her "go west"`, "tell her go", "tell the", "go tell her", "tell woodpile the")
  expect parse(typed, after_answering(["ember", "flue"])) == :unknown
}

test "a question or a picture doesn't tell her, though other lines overlook them" {
  night = after_answering(["loan", "taken", "ember", "flue"])
  expect parse(each("tell ?", "tell w?", "tell 🪜", "tell ↑"), night) == :unknown
  expect parse("flue?", night) is :missing_word(_) and parse("hint w?", night) == :hint_about(:west)
}

test "until a word is answered, tell is refused alike for what's there and what has gone" (
  seed: Int,
  turns: List<Direction>,
) {
  night = played(seed, turns)
  for spot in night.barn.spots {
    for subject in [spot.direction.title, spot.direction.short, "her about the {spot.thing.name}"] {
      expect parse("tell {subject}", night) == :nothing_to_tell
    }
  }
}

test "a hint is about the same thing by its name as by its direction" (seed: Int) {
  night = Night(seed)
  for spot in night.barn.spots {
    for subject in [spot.direction.title, spot.direction.short, spot.thing.name] {
      for typed in ["hint {subject}", "hint about the {subject}", "Please, HINT: {subject}!"] {
        expect (typed, parse(typed, night)) == (typed, :hint_about(spot.direction))
      }
    }
  }
}

test "a hint about anything else isn't understood" {
  typed = each(
    "hint left",
    "hint again",
    "hint about",
    "hint about the",
    "hint about about w",
    "hint tractor",
    "hint woodpil",
    "hint flue",
    "hint west woodpile",
    "hint her about w",
    "hint to go west",
    "hint go west",
    "hint go",
    "hint to",
    "hint the",
    "go to hint",
    "go h int",
    "hint w 2",
    "hintw",
    "hi nt w",
    "hintabout w",
    "hint aboutw",
    "hint a bout w",
    "w hint",
  )
  expect parse(typed, after_answering([])) == :unknown
}

expect parse(each("hint", "Hint, please!", "h int", "h i n t"), Night(1)) == :hint

// Returns each form of a request: alone, and then naming the woodpile.
fn forms(opening: Str, alone: Command, naming: Command) -> List<(Text, Command)> {
  var lines: List<(Text, Command)> = [(opening, alone)]
  for lead in ["", "about ", "the ", "about the "] {
    for name in ["w", "wood pile"] { lines.push(("{opening} {lead}{name}", naming)) }
  }

  lines
}

test "a word put anywhere in a telling or a hint spoils it, unless it's please or makes another" {
  night = after_answering(["ember", "flue"])
  meanings = Map.of_pairs(
    forms("tell", :tell(:west), :tell(:west))
      + forms("tell her", :tell(:west), :tell(:west))
      + forms("hint", :hint, :hint_about(:west))
  )

  extras = "please ask at face go look the to turn her about tell hint w left dawn flue not"
  for form, meaning in meanings {
    expect (form, parse(form, night)) == (form, meaning)
    for extra in extras.words() {
      for at in 0..=form.words().count() {
        var words = form.words().list()
        words.insert(at, extra)
        typed = words.join(" ")
        expected = if extra == "please" {
          meaning
        } else {
          meanings.get(typed) else Command.unknown
        }

        expect (typed, parse(typed, night)) == (typed, expected)
      }
    }
  }
}

fn check_stray_in_telling(night: Night, meaning: Command, stray: Char) {
  if stray is 'a'..='z' | 'A'..='Z' { return }
  is_allowed = stray.is_space() or `.,:;!-'"‘’“”`.char_list().has(stray)
  for typed in ["tell {stray}", "{stray}tell her", "tell{stray}w", "tell wood{stray}pile"] {
    expect (typed, parse(typed, night)) == (typed, if is_allowed { meaning } else { :unknown })
  }
}

test "a telling may have its own marks and no others, whether or not anything is ready" {
  (ready, unready) = (after_answering(["ember", "flue"]), after_answering([]))

  // These are Latin-1, punctuation up to the arrows, and some pictures.
  for (first, end) in [(0, 0x100), (0x2000, 0x2200), (0x1fa70, 0x1fb00)] {
    for code in first..end {
      stray = Char.of(u32(code)) else panic("it's a character")
      check_stray_in_telling(ready, :tell(:west), stray)
      check_stray_in_telling(unready, :nothing_to_tell, stray)
    }
  }
}
