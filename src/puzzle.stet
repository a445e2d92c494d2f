// What the player is told about the blanks. None of it is verse, and she hears none of it.
import ./night { Night }
import ./script { Echo }

// The reply to a blank that has just been answered.
pub fn acknowledgement(night: Night, blank: Echo) -> Text {
  spot = night.barn.spot_at(blank.distance)
  heard = "\"{blank.word()}\" You heard it too."
  if night.is_ready(spot.direction) {
    "{heard} Now \"tell\" her about the {spot.thing.name}, or let her hope."
  } else {
    "{heard} One more, and you could tell her."
  }
}
