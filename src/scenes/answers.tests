// Typing a missing word.
import server/scenarios
import ../main { transcript, with_barn }
import ./expected { invitation, one_more, pardon, ready, tally, try_hint }
import ./page { replies }

test "the first verse with a blank invites an answer, and so does help from then on"
    with scenarios {
  with_barn(() => {
    // She's too shy to call the woodpile at first, so that verse has no blank.
    expect not transcript("-q -s 2", "w\nne\ne\nhelp\n").contains(invitation)

    page = transcript("-q -s 2", "ne\ne\nw\nn\nw\nhelp\n")
    expect page.count(invitation) == 2
    expect page.contains("I always knew.\n{invitation}\n\nIt's 8:45.")
    expect page.contains("ends the night.\n{invitation}\n\nIt's 9:15.")
  })
}

test "there's no invitation if dawn follows at once" with scenarios {
  with_barn(() => {
    for (turns_before, invitations) in [(38, 1), (39, 0)] {
      page = transcript("-q -s 2", "down\n".repeat(turns_before) + "w\n")
      expect page.count("_.\n") == 2 and page.count(invitation) == invitations
    }
  })
}

test "an answer takes no time, and doesn't turn her" with scenarios {
  verse = """
      Dear barn owl, how's your perch? Now, don't despair.
         .     .     .     .     .     .     .  _____.
      She flies so softly, on the midnight air.
    """

  with_barn(() => {
    page = transcript("--seed 2 --quick", "ne\ne\nup\nspare\nleft\ndawn\n")
    expect page.contains(verse)
    expect replies(page)[3..] == [
      "8:45 {one_more("Spare")}",
      "8:45 North-east: the milk churn, 2 wingbeats off",
      "9:00 {tally(1, 2, 0)}",
    ]
  })
}

test "a blank's word is a reply to its call, and counts as its answer" with scenarios {
  with_barn(() => {
    page = transcript("--seed 22 --quick", "\n\n\nlit\ndawn\n")
    expect page.contains("  Dear scarecrow, on the Fifth, how did you flit?\n     .     .  ___.\n")
    expect replies(page)[3..] == ["8:45 {one_more("Lit")}", "8:45 {tally(1, 2, 0)}"]
  })
}

test "a word that sounds like a blank counts once that's shown, and a longer one never does"
    with scenarios {
  with_barn(() => {
    page = transcript("--seed 2 --quick", "ne\ne\nflew\nw\nflew\nFLU\nflue\nremember\ndawn\n")
    expect page.contains("They say you flew.\n     .     .     .     .     .  ____.\n")
    expect replies(page)[2..] == [
      "8:30 {pardon}",
      "8:30 West: the woodpile, 5 wingbeats off",
      "8:45 {one_more("Flue")}",
      "8:45 {one_more("Flue")}",
      "8:45 {one_more("Flue")}",
      "8:45 {try_hint}",
      "8:45 {tally(1, 2, 0)}",
    ]
  })
}

test "a shown blank's word counts in each of its spellings, and no other word does" with scenarios {
  with_barn(() => {
    page =
      transcript("--seed 1 --quick", "n\ne\ntoad\nne\nToad!\ntoed\nheir\nere\ntow\nmist\ndawn\n")
    expect page.contains("bestowed?\n     .     .     .  _____.\n")
    expect page.contains("square?\n     .     .     .  ___.\n")
    expect replies(page)[2..] == [
      "8:30 {pardon}",
      "8:30 North-east: the tractor, 3 wingbeats off",
      "8:45 {one_more("Towed")}",
      "8:45 {one_more("Towed")}",
      "8:45 {ready("Air", "tractor")}",
      "8:45 {ready("Air", "tractor")}",
      "8:45 {pardon}",
      "8:45 {pardon}",
      "8:45 {tally(2, 2, 0)}",
    ]
  })
}

test "a word counts in straight quotation marks, and with either apostrophe" with scenarios {
  with_barn(() => {
    expect replies(transcript("-q -s 2", "ne\ne\nw\n'flue'\n"))[3] == "8:45 {one_more("Flue")}"
    for word in ["e'er", "e’er"] {
      expect replies(transcript("-q -s 1", "n\ne\nne\n{word}\n"))[3] == "8:45 {one_more("Air")}"
    }
  })
}

test "trying to turn her gives no word away" with scenarios {
  with_barn(() => {
    for input in ["n\ne\nup\nup\nlook away\n", "n\ne\nse\nse\nturn over\n"] {
      expect replies(transcript("-q -s 1", input))[4..]
        == ["9:00 {try_hint}", "9:00 {tally(0, 3, 0)}"]
    }
  })
}

test "each thing needs two of its own words, and a word counts once" with scenarios {
  with_barn(() => {
    page = transcript("-q -s 2", "ne\ne\nw\nn\nflue\nloan\nflew\nember\nloan\ndawn\n")
    expect replies(page)[4..9] == [
      "9:00 {one_more("Flue")}",
      "9:00 {one_more("Loan")}",
      "9:00 {one_more("Flue")}",
      "9:00 {ready("Ember", "woodpile")}",
      "9:00 {one_more("Loan")}",
    ]
  })
}
