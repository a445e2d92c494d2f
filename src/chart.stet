// Draws the map: where each thing belongs, and whether she has asked it or knows that it has gone.
import ./barn { Direction }
import ./night { Night }

const cell_width = 22

const rose: List<List<Direction?>> = [
  [:northwest, :north, :northeast],
  [:west, none, :east],
  [:southwest, :south, :southeast],
  [:up, :down],
]

// A thing keeps its question mark until she has called to it, and is put in brackets once she knows
// that it has gone.
fn cell(night: Night, direction: Direction) -> Text {
  name = night.barn.spot(direction).thing.name
  marked = if night.told.has(direction) {
    "({name})"
  } else if night.unasked().has(direction) {
    "{name}?"
  } else {
    name
  }

  "{label(direction).pad_start(4)} {marked}"
}

pub fn label(direction: Direction) -> Text {
  if direction.level == :wall { direction.short } else { direction.name }
}

pub fn draw(night: Night) -> Text {
  rose
    .map(row => {
      cells = row.map(place => if place is some(direction) {
        cell(night, direction)
      } else {
        "     /\\oo/\\"
      })

      Text(cells.map(text => text.pad_end(cell_width)).join("").trim_end())
    })
    .join("\n")
}
