fn played(seed: Int, turns: [Direction]) -> Night {
  var night = Night(seed)
  for direction in turns { night.face(direction) }
  night
}

fn type_word(edit night: Night, word: Str) {
  :missing_word(blank) = command.parse(word, night) else panic("its blank has been shown")
  night.answer(blank)
}

test "a hint groups the unanswered blanks by thing, in the order first shown" {
  var night = played(2, [:northeast, :east, :west, :north, :west])
  type_word(edit night, "loan")
  expect hint(night) == """

    The woodpile:
      Dear woodpile, what's become of you? Remember?  E____.
      And which way did you leave? They say you flew.  F___.
      To what, this bitter year, did you aspire?  P___.

    The ladder:
      Dear ladder, you are there? I'm not mistaken?  T____.
    """

  for word in ["ember", "flue"] { type_word(edit night, word) }
  expect hint(night).lines().filter(line => line.starts_with("The "))
    == ["The woodpile:", "The ladder:"]

  type_word(edit night, "pyre")
  expect hint(night) == "\nThe ladder:\n  Dear ladder, you are there? I'm not mistaken?  T____."
}

test "a hint names a thing, or repeats a call, just if it has left a blank" (
  seed: Int,
  turns: List<Direction>,
) {
  night = played(seed, turns)
  text = hint(night)
  for spot in night.barn.spots {
    shown = spot.thing.blanks.filter(pair => night.script.lines.has(:verse(pair.call)))
    expect text.contains(spot.thing.name) == not shown.is_empty()
    expect spot.thing.all_pairs().filter(pair => text.contains(pair.call)) == shown
  }
}

test "a hint about one thing is its part of the list, or says that it has none" {
  var night = played(2, [:northeast, :east, :west, :north])
  expect hint_about(night, :northeast) == "No blank is waiting at the milk churn."

  type_word(edit night, "loan")
  expect hint_about(night, :north)
    == "\nThe ladder:\n  Dear ladder, you are there? I'm not mistaken?  T____."

  type_word(edit night, "taken")
  expect hint_about(night, :north) == "No blank is waiting at the ladder."
}
