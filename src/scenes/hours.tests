// The time at each prompt, the warning of the last turn, and when dawn comes.
import random
import server/scenarios
import ../barn { Barn }
import ../main { transcript, with_barn }
import ./expected { warning }
import ./moves { random_move }

test "dawn comes once, whether it's asked for, input ends or the hours run out" with scenarios {
  endings: List<(Text, Int)> = [
    ("dawn\nd\n", 0),
    ("d", 1),
    ("\n".repeat(11) + "d\n", 1),
    ("d\n".repeat(50), 40),
  ]
  with_barn(() => {
    for (input, visits_down) in endings {
      text = transcript("-q -s 1", input)
      expect text.count("\nDawn: her map\n") == 1 and text.count("\nDown: ") == visits_down
      expect (text.lines().last() else "").starts_with("     .")
    }
  })
}

test "once her map is finished, the prompt still gives the time, and warns of dawn" with scenarios {
  finished = "Her map is finished. Press Enter for dawn, or ask something again."
  with_barn(() => {
    page = transcript("-q -s 2", "\n".repeat(10) + "ember\nflue\n" + "e\n".repeat(30))
    expect page.contains("\n\nIt's 10:30. {finished}\n")
    expect page.contains("\n\n{warning}\nIt's 5:45. {finished}\n") and page.count(warning) == 1
  })
}

test "every prompt gives the time, and just those at 5:45 warn, however the night is spent"
    with scenarios {
  with_barn(() => {
    var last_questions = Set<Text>()
    for seed in 0..12 {
      barn = Barn(seed)
      var rng = random.new(seed), minutes = 8 * 60
      survey = "\n".repeat(if seed % 2 == 0 { 10 } else { 0 })
      lines = List.filled_by(200, _ => "{random_move(edit rng, barn).1}\n")
      parts = transcript("-q -s {seed}", survey + lines.join(""))
        .split_text("\nIt's ")
        .map(part => Text(part))
      for index, part in parts[1..] {
        time = "{(minutes / 60 - 1) % 12 + 1}:{(minutes % 60).zero_pad(2)}"
        expect part.starts_with("{time}. ")
        expect parts[index].ends_with(if time == "5:45" { "\n\n{warning}" } else { "\n" })
        if time == "5:45" { last_questions.add(part.words().get(1) else "") }
        if part.contains(" off\n") or part.contains("\nYou tell her about ") { minutes += 15 }
      }

      // There was a prompt for each quarter of an hour until six.
      expect minutes == 18 * 60
    }

    expect last_questions.keys().sorted() == ["Her", "Where"]
  })
}
