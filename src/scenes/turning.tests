// Lines that turn her, and lines that aren't understood.
import server/scenarios
import ../main { transcript, with_barn }
import ../night { Night }
import ./expected { pardon }
import ./page { replies }

test "go back turns her round" with scenarios {
  with_barn(() => {
    expect replies(transcript("--seed 5 --quick", "n\ngo back\ndawn\n")) == [
      "8:00 North: the piglet, 2 wingbeats off",
      "8:15 South: the saddle, 9 wingbeats off",
      "8:30 Dawn: her map",
    ]
  })
}

test "the map loses a question mark for each thing that she asks" with scenarios {
  with_barn(() => {
    name = Night(1).barn.spot(:down).thing.name
    text = transcript("-q -s 1", "d\nmap\n")
    expect text.count("down {name}?\n") == 1 and text.count("down {name}\n") == 1
    expect text.contains("(Still to ask: n ne e se s sw w nw up)")
  })
}

test "she asks pardon for nonsense, and carries on" with scenarios {
  with_barn(() => {
    text = transcript("-q -s 1", concat(["xyzzy\n", [255, 0], "\nwest"]))
    expect text.count("She begs your pardon") == 2 and text.contains("\nWest: the ")
  })
}

test "a line that's too long to have been typed is passed over, and the next is read"
    with scenarios {
  with_barn(() => {
    for (size, pardons) in [(4095, 0), (4096, 1), (4097, 1), (200_000, 1)] {
      line = "west".pad_start(size)
      text = transcript("-q -s 1", "{line}\ndown\n")
      expect (size, text.count("She begs your pardon")) == (size, pardons)
      expect text.count("\nWest: ") == 1 - pardons and text.count("\nDown: ") == 1
    }

    unfinished = transcript("-q -s 1", "west".pad_start(200_000))
    expect unfinished.count("She begs your pardon") == 1 and unfinished.contains("\nDawn: ")
  })
}
