# Reviews

## 2027-01-06, at 51c7db1: no bug found

**Tried, on the built program**
- 4,000 random nights against a separately written model of NOTES.md, mixing turns, answers, both
  kinds of hint, tellings, `map` and nonsense. 1,158 ran to the 40th turn, and in 793 she was told
  about all three things. Each was played again without its hints, and had the same verse.
- The 18 given cases, which match byte for byte.
- Lines of around 4,096 bytes and far longer, CRLF, no last newline, a byte-order mark, bytes that
  aren't text, 200,000 lines in one night, and a night's output as its input.
- The least and greatest seeds, bad options, input that's closed or a folder, and the pauses and
  Ctrl-D on a terminal.
- I read all the verse against the rules, and found no false echo. Nobody has listened to it here.

**For the owner to decide.** Each follows NOTES.md, but could cost a player something. The inputs
are typed lines, parted by commas.
1. **A hint can spend the last turn on a blank that can't be answered.** With `--seed 2`, type
   `ne, e, w`, then `e` 36 times, then `hint w`. At 5:45 it says "(Face the woodpile for a new
   blank.)" Facing it shows the blank, but dawn follows at once, and the tally counts it as unheard.
2. **`tell ?` tells her, which can't be undone.** With `--seed 2`, type `ne, e, w, ember, flue,
   tell ?`. Punctuation is overlooked, though `?` alone is `help`. The third blank is then lost.
   In its place, "tell her that the woodpile has gone" isn't understood.
3. **A right answer can be called wrong.** With `--seed 2`, `ne, e, w, 'flue'` gets "That's no
   direction, and no missing word", though double or curly quotes are accepted. With `--seed 1`, so
   does `n, e, ne, e'er`, for "Air.", though "ere" and "heir" count.
4. **A line that's meant to turn her can answer a blank.** With `--seed 1`, `n, e, up, up, look away`
   is taken for "Away.", and `n, e, se, se, turn over` for "Over." That gives the word away.
5. **The open question in NOTES.md still stands.** With `--seed 2`, `hint w` at dusk doesn't say
   "(Face the woodpile for a new blank.)", as the ticket's words would have it. Saying so would
   reveal that the woodpile has gone, so I'd keep it as it is.
