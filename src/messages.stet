// All that's said to the player around the script: the opening, prompts, help, replies, hints and
// the tally. None of it is verse, and she hears none of it.
import ./barn { Direction, Spot }
import ./chart
import ./night { Night }
import ./script { Echo, Line }

const instructions = """
  Type where she should face: n, ne, e, se, s, sw, w, nw, up or down.
  Left, right, behind, again and the name of a thing work too.
  Enter lets her choose. "map" shows the barn, and "dawn" ends the night.
  """

const invitation = `(If you can hear a missing word, type it. "hint" helps, and "tell" tells her.)`

// It's the same whether the thing is there, has gone or has been told, so it gives nothing away.
pub const nothing_to_tell = "You have nothing to tell her."

pub fn title(seed: Int) -> Text { "WHAT THE BARN SAID BACK (seed {seed})" }

// This follows her verse at dusk.
pub fn introduction(night: Night) -> Text {
  "The barn, as she left it last autumn:\n\n{chart.draw(night)}\n\n{instructions}"
}

pub fn prompt(night: Night) -> Text {
  // It begins with the time, under a warning just if the next turn is the last.
  claim if night.turns() == 39 {
    result.starts_with("(There's time for just one more turn.)\nIt's {night.time()}. ")
  } else {
    result.starts_with("It's {night.time()}. ")
  }

  unasked = night.unasked()
  question = if unasked.is_empty() {
    "Her map is finished. Press Enter for dawn, or ask something again."
  } else {
    "Where should she face? (Still to ask: {unasked.map(chart.label).join(" ")})"
  }

  warning = if night.is_last_turn() { "(There's time for just one more turn.)\n" } else { "" }
  "{warning}It's {night.time()}. {question}"
}

pub fn help(night: Night) -> Text {
  if night.script.has_blank() { "{instructions}\n{invitation}" } else { instructions }
}

// The verse that has the night's first blank invites an answer, if there's still time for one.
pub fn invitation_after(verse: [Line], night: Night) -> Text? {
  added = verse.count(line => line is :echo(echo) and echo.is_blank())
  has_first = added > 0 and added == night.script.blanks().size
  if has_first and not night.is_over() { invitation } else { none }
}

// The reply to a line that isn't understood.
pub fn pardon(night: Night) -> Text {
  if unanswered(night).is_empty() {
    `She begs your pardon. Try a direction, such as north, or "help".`
  } else {
    `That's no direction, and no missing word. Try "hint" or "help".`
  }
}

fn unanswered(night: Night) -> List<read Echo> {
  claim every blank in result { blank.is_blank() and night.script.echoes().has(blank) }

  night.script.blanks().filter(blank => not night.answered.has(blank))
}

// A thing keeps the place of its first blank, even once that one has been answered.
pub fn hint(night: Night) -> Text {
  waiting = unanswered(night)
  if waiting.is_empty() { return "No blank is waiting for a word." }

  sources = Set.of(night.script.blanks().filter_map(blank => blank.source))
  sources.filter_map(direction => clues_for(night.barn.spot(direction), waiting)).join("\n")
}

pub fn hint_about(night: Night, direction: Direction) -> Text {
  // Until a thing has shown a blank, the reply is the same whether it's there or gone.
  claim if not night.script.echoes().any(echo => echo.is_blank() and echo.source == direction) {
    result == "No blank is waiting at the {night.barn.spots[Int(direction)].thing.name}."
  }

  spot = night.barn.spot(direction)
  reply = clues_for(spot, unanswered(night)) else "No blank is waiting at the {spot.thing.name}."
  if not night.has_another_blank(direction) { return reply }
  "{reply}\n(Face the {spot.thing.name} for a new blank.)"
}

// Returns one thing's part of the list, if any of these blanks is its own.
fn clues_for(spot: Spot, waiting: [read Echo]) -> Text? {
  clues = waiting.filter(blank => blank.source == spot.direction).map(clue)
  if clues.is_empty() { return none }
  "\nThe {spot.thing.name}:\n{clues.join("\n")}"
}

fn clue(blank: Echo) -> Text {
  "  {blank.pair.call}  {blank.word()[..1]}{"_".repeat(blank.letter_count() - 1)}."
}

// The reply to a blank that has just been answered.
pub fn acknowledgement(night: Night, blank: Echo) -> Text {
  spot = night.barn.spot(blank.source else panic("only a thing leaves a blank"))
  heard = "\"{blank.word()}\" You heard it too."
  if night.told.has(spot.direction) {
    heard
  } else if night.is_ready(spot.direction) {
    "{heard} Now \"tell\" her about the {spot.thing.name}, or let her hope."
  } else {
    "{heard} One more, and you could tell her."
  }
}

// This comes before the dawn poem, if any blank was shown.
pub fn tally(night: Night) -> Text? {
  if not night.script.has_blank() { return none }

  words = "Missing words heard: {night.answered.size} of {night.script.blanks().size}."
  "({words} Things that she knows have gone: {night.told.size} of {barn.gone_count}.)"
}
