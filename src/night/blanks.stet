// Answering the blanks, and telling her that a thing has gone.
part of night

// It takes this many of a thing's missing words to earn the choice of telling her.
const answers_to_tell = 2

// Whether the thing in this direction has shown a blank, and facing it would show another. To say
// that it has one any sooner would give away that it has gone.
pub fn Night.has_another_blank(self, direction: Direction) -> Bool {
  // The player isn't sent to waste a turn, since `face` claims that these bring a new blank.
  spec there = @barn.spots[Int(direction)]
  claim if result {
    there.is_gone and not @told.has(direction) and @can_hear(there)
  }

  @script.blanks().any(blank => blank.source == direction)
    and not @told.has(direction)
    and not @is_spent(@barn.spot(direction))
}

// The player has typed the word of a blank that was shown.
pub fn Night.answer(edit self, blank: Echo) {
  proved require blank.is_blank() and @script.echoes().has(blank)

  // It takes no time, and she hears nothing of it.
  claim identical(self, Night { ..old self, answered: @answered })
  claim @answered == (old @answered).filter(earlier => earlier != blank) + [blank]

  @answered.retain(earlier => earlier != blank)
  @answered.push(blank)

  // Typing a word again only moves it to the end, so no thing loses an answer.
  prove if (old @answered).has(blank) { is_permutation(@answered, old @answered) }
  prove if not (old @answered).has(blank) { @answered == old @answered + [blank] }
}

// Whether the player could tell her about the thing in this direction.
pub fn Night.is_ready(self, direction: Direction) -> Bool {
  claim result == (@answers_about(direction) >= 2 and not @told.has(direction))

  @answered.count(blank => blank.source == direction) >= answers_to_tell
    and not @told.has(direction)
}

// She takes the news that the thing has gone. It makes no random choice, so that the dawn poem is
// otherwise what it would have been.
pub fn Night.tell(edit self, direction: Direction) {
  proved require @is_ready(direction)
  claim @told == old @told + [direction]

  // It adds verse but no echo, and changes nothing else.
  claim @script.extends(old @script, [])
  claim identical(self, Night { ..old self, told: @told, script: @script })

  thing = copy @barn.spot(direction).thing
  @told.push(direction)
  @script.begin("You tell her about the {thing.name}")
  @script.say(thing.told)
}
