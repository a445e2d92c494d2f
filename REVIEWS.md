# Reviews

## 2027-01-06, at 51c7db1: no bug found

**Tried, on the built program**
- 4,000 random nights against a separately written model of NOTES.md, mixing turns, answers, both
  kinds of hint, tellings, `map` and nonsense. 1,158 ran to the 40th turn, and in 793 she was told
  about all three things. Each was played again without its hints, and had the same verse.
- The 18 given cases, which match byte for byte.
- Lines of around 4,096 bytes and far longer, CRLF, no last newline, a byte-order mark, bytes that
  aren't text, 200,000 lines in one night, and a night's output as its input.
- The least and greatest seeds, bad options, input that's closed or a folder, and the pauses and
  Ctrl-D on a terminal.
- I read all the verse against the rules, and found no false echo. Nobody has listened to it here.

**For the owner to decide.** Each follows NOTES.md, but could cost a player something. The inputs
are typed lines, parted by commas.
1. **A hint can spend the last turn on a blank that can't be answered.** With `--seed 2`, type
   `ne, e, w`, then `e` 36 times, then `hint w`. At 5:45 it says "(Face the woodpile for a new
   blank.)" Facing it shows the blank, but dawn follows at once, and the tally counts it as unheard.
2. **`tell ?` tells her, which can't be undone.** With `--seed 2`, type `ne, e, w, ember, flue,
   tell ?`. Punctuation is overlooked, though `?` alone is `help`. The third blank is then lost.
   In its place, "tell her that the woodpile has gone" isn't understood.
3. **A right answer can be called wrong.** With `--seed 2`, `ne, e, w, 'flue'` gets "That's no
   direction, and no missing word", though double or curly quotes are accepted. With `--seed 1`, so
   does `n, e, ne, e'er`, for "Air.", though "ere" and "heir" count.
4. **A line that's meant to turn her can answer a blank.** With `--seed 1`, `n, e, up, up, look away`
   is taken for "Away.", and `n, e, se, se, turn over` for "Over." That gives the word away.
5. **The open question in NOTES.md still stands.** With `--seed 2`, `hint w` at dusk doesn't say
   "(Face the woodpile for a new blank.)", as the ticket's words would have it. Saying so would
   reveal that the woodpile has gone, so I'd keep it as it is.

## 2027-01-06, at 0a9e335: one small bug

This review looked where the one above didn't. Its five points still stand. The inputs are again
typed lines, parted by commas.

**Bug: a line that sends her somewhere can tell her that the thing there has gone**
- Input: with `--seed 2`, `ne, e, w, ember, flue, tell her "go west"`.
- Right answer: "She begs your pardon.", with no time taken, as `tell her to go west` gets. NOTES.md
  says that `tell` takes a direction or a name, and isn't understood with anything else. It gives
  that very order, with "to", as its example.
- What it did: "You tell her about the woodpile". That takes a turn, can't be undone, and loses the
  woodpile's third blank. `tell her go` and an unfinished `tell the` do the same, and
  `ne, e, up, spare, moved, tell her: look up` tells her about the barn owl.
- `hint` does it too, harmlessly. After `ne, e, w`, each of `hint go west`, `hint go` and `hint to`
  gives a hint, though the ticket and NOTES.md say that anything else isn't understood.

**For the owner to decide**
1. **Dawn can come with no warning once her map is finished.** From then on the prompt doesn't give
   the time, and says "Press Enter for dawn". With `--seed 2`, press Enter ten times, type
   `ember, flue`, and then `e` 30 times. The night ends with the woodpile ready and untold.
2. **A picture of one thing can tell her about another.** With `--seed 2`,
   `ne, e, n, w, loan, taken, ember, flue, tell 🪜` tells her about the woodpile, and not the ladder.
   So does `ne, e, up, w, spare, moved, ember, flue, tell ↑`, in place of the owl. A test has symbols
   overlooked on purpose, though NOTES.md names only case, spaces and punctuation. Decide it with
   `tell ?` above.
3. **The cradle's lullaby has a second answer that fits.** With `--seed 11`, `down, down, cradle`
   shows "won't you sing a lullaby?" and three underscores. `aye` is that line's closing sound, has
   three letters and answers the question, but it's called "no missing word". The word is "Bye."

**Tried, with nothing found**
- A night on each of the 100,000 seeds that a new barn can have. None failed, or repeated a heard
  echo or a line of its dawn poem. All 252 pairs and every line of the grammar came up. No line of
  verse had an unfilled slot, a doubled word or a missing capital, and none printed was over 78 wide.
- The pauses through a pipe, which match NOTES.md, with the same text as `--quick`.
- Input a byte at a time on a non-blocking pipe, while the program is stopped, continued and sent
  resize signals, and a slow reader of its output. Nothing was lost. A full output device gets a
  message and a failing exit code.
- Ctrl-C and other signals during a pause and at the prompt. On a terminal, a hang-up, a paste of
  6,000 bytes, and two idle minutes.
- Five slips in adding verse, in a scratch clone. The build refuses a false echo and a false
  spelling. The tests refuse a blank that's a command, a pair with no mistake, and missing `told`
  lines.
