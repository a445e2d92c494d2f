// Asking for a hint. player.tests checks what each hint says.
import server/scenarios
import ../barn { Direction }
import ../main { transcript, with_barn }
import ./expected { one_more, pardon, ready, try_hint }
import ./page { replies }

test "nonsense points to hint just while a blank is unanswered" with scenarios {
  with_barn(() => {
    page = transcript("-q -s 2", "ne\ne\nw\n{"x".repeat(5000)}\nflue\nsmoke\nember\nsmoke\nhint\n")
    expect replies(page)[3..9] == [
      "8:45 {try_hint}",
      "8:45 {one_more("Flue")}",
      "8:45 {try_hint}",
      "8:45 {ready("Ember", "woodpile")}",
      "8:45 {pardon}",
      "8:45 No blank is waiting for a word.",
    ]
  })
}

test "a night with a hint before each turn is otherwise the same night" with scenarios {
  turns: List<Text> = [
    "", "", "", "left", "", "again", "", "behind", "", "right", "", "again", "dawn",
  ]
  with_barn(() => {
    for seed in 0..3 {
      plain =
        transcript("-q -s {seed}", turns.join("\n")).split_text("\nIt's ").map(part => Text(part))
      for direction in Direction.all {
        input = turns.map(turn => "hint {direction.short}\n{turn}").join("\n")
        page = transcript("-q -s {seed}", input)

        // Every second part is a hint's prompt and its reply.
        expect page.split_text("\nIt's ").chunks(2).map(parts => Text(parts[0])) == plain
      }
    }
  })
}
