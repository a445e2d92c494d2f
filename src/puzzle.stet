// What the player is told about the blanks. None of it is verse, and she hears none of it.
import ./barn { Direction, Spot }
import ./command
import ./night { Night }
import ./script { Echo }

pub const invitation =
  `(If you can hear a missing word, type it. "hint" helps, and "tell" tells her.)`

pub fn help(night: Night) -> Text {
  if night.script.has_blank() { "{command.help}\n{invitation}" } else { command.help }
}

// The reply to a line that isn't understood.
pub fn pardon(night: Night) -> Text {
  if unanswered(night).is_empty() {
    `She begs your pardon. Try a direction, such as north, or "help".`
  } else {
    `That's no direction, and no missing word. Try "hint" or "help".`
  }
}

fn unanswered(night: Night) -> List<read Echo> {
  claim every blank in result { blank.is_blank() and night.script.echoes().has(blank) }

  night.script.blanks().filter(blank => not night.answered.has(blank))
}

// A thing keeps the place of its first blank, even once that one has been answered.
pub fn hint(night: Night) -> Text {
  waiting = unanswered(night)
  if waiting.is_empty() { return "No blank is waiting for a word." }

  sources = Set.of(night.script.blanks().filter_map(blank => blank.source))
  sources.filter_map(direction => clues_for(night.barn.spot(direction), waiting)).join("\n")
}

pub fn hint_about(night: Night, direction: Direction) -> Text {
  // Until a thing has shown a blank, the reply is the same whether it's there or gone.
  claim if not night.script.echoes().any(echo => echo.is_blank() and echo.source == direction) {
    result == "No blank is waiting at the {night.barn.spots[Int(direction)].thing.name}."
  }

  spot = night.barn.spot(direction)
  reply = clues_for(spot, unanswered(night)) else "No blank is waiting at the {spot.thing.name}."
  if not night.has_another_blank(direction) { return reply }
  "{reply}\n(Face the {spot.thing.name} for a new blank.)"
}

// Returns one thing's part of the list, if any of these blanks is its own.
fn clues_for(spot: Spot, waiting: [read Echo]) -> Text? {
  clues = waiting.filter(blank => blank.source == spot.direction).map(clue)
  if clues.is_empty() { return none }
  "\nThe {spot.thing.name}:\n{clues.join("\n")}"
}

fn clue(blank: Echo) -> Text {
  hidden = blank.word().bytes.count(byte => byte.is_letter()) - 1
  "  {blank.pair.call}  {blank.word()[..1]}{"_".repeat(hidden)}."
}

// The reply to a blank that has just been answered.
pub fn acknowledgement(night: Night, blank: Echo) -> Text {
  spot = night.barn.spot(blank.source else panic("only a thing leaves a blank"))
  heard = "\"{blank.word()}\" You heard it too."
  if night.told.has(spot.direction) {
    heard
  } else if night.is_ready(spot.direction) {
    "{heard} Now \"tell\" her about the {spot.thing.name}, or let her hope."
  } else {
    "{heard} One more, and you could tell her."
  }
}
