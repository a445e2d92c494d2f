// Telling her that a thing has gone, and the tally at dawn.
import server/scenarios
import ../main { transcript, with_barn }
import ./expected { ready, tally }
import ./page { replies }

test "she takes the news in a quarter of an hour, and goes on facing the same way" with scenarios {
  news = """
    You tell her about the woodpile
      The woodpile's burnt? The oak, the ash, the beech?
      I'd like a moment, please, before my speech.
      I thought the winter mild, and never guessed
      That it was him. He always did his best.

    It's 9:30. Where should she face? (Still to ask: se s sw nw up down)
    """

  nod = """
    West: the woodpile, 5 wingbeats off
      A little west, the woodpile isn't there.
      I dip a wing, politely, to the air.

    It's
    """

  with_barn(() => {
    input = "ne\ne\nw\nw\nn\nflue\ntell w\nember\ntell w\ntell w\nagain\nw\npyre\nmap\ndawn\n"
    page = transcript("-q -s 2", input)
    expect page.contains(news) and page.contains(nod) and page.contains("\n   w (woodpile)     ")
    expect replies(page)[6..13] == [
      "9:15 You have nothing to tell her.",
      "9:15 {ready("Ember", "woodpile")}",
      "9:15 You tell her about the woodpile",
      "9:30 You have nothing to tell her.",
      "9:30 North: the ladder, 6 wingbeats off",
      "9:45 West: the woodpile, 5 wingbeats off",
      `10:00 "Pyre." You heard it too.`,
    ]
  })
}

test "telling her can be the night's last turn" with scenarios {
  with_barn(() => {
    page = transcript("-q -s 2", "down\n".repeat(38) + "w\nflue\nember\npyre\ntell\nn\n")
    expect replies(page).last() == "5:45 You tell her about the woodpile"
    expect page.contains("\nDawn: her map\n") and not page.contains("\nNorth: ")
  })
}

test "a tally comes before the poem, if any blank was shown" with scenarios {
  with_barn(() => {
    expect not transcript("-q -s 2", "w\nne\ne\ndawn\n").contains("Missing words")
    for (answers, words, things) in [
      ("", 0, 0),
      ("flue\nflew\n", 1, 0),
      ("flue\nember\ntell\n", 2, 1),
    ] {
      page = transcript("-q -s 2", "ne\ne\nw\nw\n{answers}dawn\n")
      expect page.contains("\n\n{tally(words, 3, things)}\n\nDawn: her map\n")
    }
  })
}
