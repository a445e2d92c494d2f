// The plan of the barn, as she remembers it from last autumn.
import ./barn { Direction }
import ./night { Night }

const cell_width = 22

const rose: List<List<Direction?>> = [
  [:northwest, :north, :northeast],
  [:west, none, :east],
  [:southwest, :south, :southeast],
  [:up, :down],
]

// A thing keeps its question mark until she has called to it, and is put in brackets once she knows
// that it has gone.
fn cell(night: Night, direction: Direction) -> Text {
  name = night.barn.spot(direction).thing.name
  marked = if night.told.has(direction) {
    "({name})"
  } else if night.unasked().has(direction) {
    "{name}?"
  } else {
    name
  }

  "{label(direction).pad_start(4)} {marked}"
}

fn label(direction: Direction) -> Text {
  if direction.level == :wall { direction.short } else { direction.name }
}

pub fn draw(night: Night) -> Text {
  rose
    .map(row => {
      cells = row.map(place => if place is some(direction) {
        cell(night, direction)
      } else {
        "     /\\oo/\\"
      })

      Text(cells.map(text => text.pad_end(cell_width)).join("").trim_end())
    })
    .join("\n")
}

pub fn prompt(night: Night) -> Text {
  // It begins with the time, under a warning just if the next turn is the last.
  claim if night.turns() == 39 {
    result.starts_with("(There's time for just one more turn.)\nIt's {night.time()}. ")
  } else {
    result.starts_with("It's {night.time()}. ")
  }

  unasked = night.unasked()
  question = if unasked.is_empty() {
    "Her map is finished. Press Enter for dawn, or ask something again."
  } else {
    "Where should she face? (Still to ask: {unasked.map(label).join(" ")})"
  }

  warning = if night.is_last_turn() { "(There's time for just one more turn.)\n" } else { "" }
  "{warning}It's {night.time()}. {question}"
}
