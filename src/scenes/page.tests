// Reads what a night printed.
import ../barn { Barn }
import ../prosody
import ../stock

// Returns the time at each prompt, and the first line that was printed after it.
pub fn replies(page: Str) -> List<Text> {
  page.split_text("\nIt's ")[1..].map(turn => {
    reply = turn.lines()[1..].first_where(line => not line.is_empty()) else ""
    "{turn.cut('.').0} {reply}"
  })
}

// Reads a night as a player would, from what was printed and not from the script.
pub fn check_page(page: Str, barn: Barn) {
  lines = page.lines()
  var distance = 5, is_gone = false, heard = 0, sounds = Set<Text>()
  for index, line in lines {
    if line == "Dawn: her map" { (distance, is_gone) = (5, false) }
    if barn.spots.first_where(spot => line.starts_with("{spot.direction.title}: ")) is some(spot) {
      (distance, is_gone) = (spot.distance, spot.is_gone)
      unit = if distance == 1 { "wingbeat" } else { "wingbeats" }
      expect line == "{spot.direction.title}: the {spot.thing.name}, {distance} {unit} off"
    }

    if not line.starts_with("     .") { continue }
    answer = line.trim_prefix("     .".repeat(distance) + "  ")
    if is_gone {
      expect heard >= 6 and answer.starts_with("_") and answer.trim_chars("_") == "."
    } else {
      expect answer[0].is_letter() and prosody.is_echo(stock.words, lines[index - 1], answer)
      expect not sounds.has(stock.words.sound(answer))
      sounds.add(stock.words.sound(answer))
      heard += 1
    }
  }

  expect heard >= 3
}
