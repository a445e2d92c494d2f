import ./samples { played, type_words }

test "a hint groups the unanswered blanks by thing, in the order first shown" {
  var night = played(2, [:northeast, :east, :west, :north, :west])
  type_words(edit night, ["loan"])
  expect hint(night) == """

    The woodpile:
      Dear woodpile, what's become of you? Remember?  E____.
      And which way did you leave? They say you flew.  F___.
      To what, this bitter year, did you aspire?  P___.

    The ladder:
      Dear ladder, you are there? I'm not mistaken?  T____.
    """

  type_words(edit night, ["ember", "flue"])
  expect hint(night).lines().filter(line => line.starts_with("The "))
    == ["The woodpile:", "The ladder:"]

  type_words(edit night, ["pyre"])
  expect hint(night) == "\nThe ladder:\n  Dear ladder, you are there? I'm not mistaken?  T____."
}

test "a hint names a thing, or repeats a call, just if it has left a blank" (
  seed: Int,
  turns: List<Direction>,
) {
  night = played(seed, turns)
  text = hint(night)
  for spot in night.barn.spots {
    shown = spot.thing.blanks.filter(pair => night.script.lines.has(:verse(pair.call)))
    expect text.contains(spot.thing.name) == not shown.is_empty()
    expect spot.thing.all_pairs().filter(pair => text.contains(pair.call)) == shown
  }
}

test "a hint about one thing is its part of the list, or says that it has none" {
  var night = played(2, [:northeast, :east, :west, :north])
  expect hint_about(night, :northeast) == "No blank is waiting at the milk churn."

  type_words(edit night, ["loan"])
  expect hint_about(night, :north)
    == "\nThe ladder:\n  Dear ladder, you are there? I'm not mistaken?  T____."

  type_words(edit night, ["taken"])
  expect hint_about(night, :north) == "No blank is waiting at the ladder."
}

test "a hint points to a third blank, until it's shown or she's told" {
  nothing = "No blank is waiting at the woodpile."
  pointer = "(Face the woodpile for a new blank.)"
  var night = played(2, [:northeast, :east, :west])
  expect hint_about(night, :west).ends_with("They say you flew.  F___.\n{pointer}")

  type_words(edit night, ["ember", "flue"])
  expect hint_about(night, :west) == "{nothing}\n{pointer}"

  var told = copy night
  told.tell(:west)
  expect hint_about(told, :west) == nothing

  night.face(:west)
  pyre = "\nThe woodpile:\n  To what, this bitter year, did you aspire?  P___."
  expect hint_about(night, :west) == pyre
  night.tell(:west)
  expect hint_about(night, :west) == pyre
}

test "a hint doesn't give the woodpile away at dusk, when she's shy of it, or after other blanks" {
  before_its_blank: List<List<Direction>> = [
    [],
    [:west],
    [:west, :northeast, :east],
    [:northeast, :east, :north],
  ]
  for turns in before_its_blank {
    expect hint_about(played(2, turns), :west) == "No blank is waiting at the woodpile."
  }
}

test "a hint promises a new blank just if the thing has shown one, and facing it shows another" (
  seed: Int,
  turns: List<Direction>,
) {
  night = played(seed, turns)
  for spot in night.barn.spots {
    var later = copy night
    later.face(spot.direction)
    has_shown_one = spot.thing.blanks.any(pair => night.script.lines.has(:verse(pair.call)))
    shows_another = later.script.blanks().size > night.script.blanks().size
    expect hint_about(night, spot.direction).ends_with(" for a new blank.)")
      == (has_shown_one and shows_another)
  }
}
