// The hours of the night.
part of night

// A March night runs from eight to six, and each turn takes a quarter of an hour.
const dusk_hour = 20
const turns_per_hour = 4
const turns_per_night = 10 * turns_per_hour

pub fn Night.turns(self) -> Int { @faced.size + @told.size }

pub fn Night.is_over(self) -> Bool {
  // The prompt claims that it warns of this, one turn before.
  claim result == (@turns() >= 40)

  @turns() >= turns_per_night
}

pub fn Night.is_last_turn(self) -> Bool { @turns() == turns_per_night - 1 }

// Returns the time on a twelve-hour clock, such as "8:15".
pub fn Night.time(self) -> Text {
  hour = (dusk_hour + @turns() / turns_per_hour - 1) % 12 + 1
  "{hour}:{(@turns() % turns_per_hour * 60 / turns_per_hour).zero_pad(2)}"
}
