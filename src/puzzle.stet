// What the player is told about the blanks. None of it is verse, and she hears none of it.
import ./command
import ./night { Night }
import ./script { Echo }

pub const invitation =
  `(If you can hear a missing word, type it. "hint" helps, and "tell" tells her.)`

pub fn help(night: Night) -> Text {
  if night.has_shown_blank() { "{command.help}\n{invitation}" } else { command.help }
}

// The reply to a line that isn't understood.
pub fn pardon(night: Night) -> Text {
  if unanswered(night).is_empty() {
    `She begs your pardon. Try a direction, such as north, or "help".`
  } else {
    `That's no direction, and no missing word. Try "hint" or "help".`
  }
}

fn unanswered(night: Night) -> List<read Echo> {
  claim every blank in result { blank.is_blank() and night.script.echoes().has(blank) }

  night.script.blanks().filter(blank => not night.answered.has(blank))
}

// A thing keeps the place of its first blank, even once that one has been answered.
pub fn hint(night: Night) -> Text {
  waiting = unanswered(night)
  if waiting.is_empty() { return "No blank is waiting for a word." }

  var lines = List<Text>()
  for distance in Set.of(night.script.blanks().map(blank => blank.distance)) {
    clues = waiting.filter(blank => blank.distance == distance).map(clue)
    if clues.is_empty() { continue }
    lines.push("\nThe {night.barn.spot_at(distance).thing.name}:")
    lines.extend(clues)
  }

  lines.join("\n")
}

fn clue(blank: Echo) -> Text {
  hidden = blank.word().bytes.count(byte => byte.is_letter()) - 1
  "  {blank.pair.call}  {blank.word()[..1]}{"_".repeat(hidden)}."
}

// The reply to a blank that has just been answered.
pub fn acknowledgement(night: Night, blank: Echo) -> Text {
  spot = night.barn.spot_at(blank.distance)
  heard = "\"{blank.word()}\" You heard it too."
  if night.told.has(spot.direction) {
    heard
  } else if night.is_ready(spot.direction) {
    "{heard} Now \"tell\" her about the {spot.thing.name}, or let her hope."
  } else {
    "{heard} One more, and you could tell her."
  }
}
