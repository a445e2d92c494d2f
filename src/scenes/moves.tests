// Random play, for the scenes that need a player who answers, asks for hints and tells her.
import random
import ../barn { Barn, Spot }
import ../stock { Pair }

pub type Move = face(Spot) | answer(Spot, Pair) | tell(Spot) | tell_alone | hint | hint_about(Spot)

// Half of her turns are to what has gone, and most of the other moves are answers. Each comes
// with the line to type for it.
pub fn random_move(edit rng: random.Rng, barn: Barn) -> (Move, Text) {
  spot = copy barn.spots[rng.below(10)]
  gone = copy barn.spots.filter(each => each.is_gone)[rng.below(3)]
  blank = copy gone.thing.blanks[rng.below(gone.thing.blanks.size)]
  match rng.below(12) {
    0..=1 => (:face(spot), spot.direction.short)
    2..=3 => (:face(gone), gone.thing.name)
    4 => (:tell(spot), "tell {spot.direction.short}")
    5 => (:tell_alone, "tell")
    6 => (:hint, "hint")
    else => (:answer(gone, blank), blank.echo)
  }
}

// Asks about each thing once by its name and once by its direction.
pub fn scatter_hints(edit moves: List<(Move, Text)>, edit rng: random.Rng, barn: Barn) {
  for spot in barn.spots {
    for typed in ["hint {spot.thing.name}", "hint {spot.direction.short}"] {
      moves.insert(rng.below(moves.size), (:hint_about(spot), typed))
    }
  }
}
