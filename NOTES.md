# Notes

## Rules that must always hold
1. Every echo is the real closing sound of its line, and makes sense as a reply.
2. Every line of verse scans aloud, and rhymes, in every direction.
3. No echo comes twice in a night, even under another spelling.
4. Within a seed, things stay put, whatever I type.
5. A farther thing answers later, and farther across the line.
6. A thing that has gone never answers, and I meet no blank before I've learned how echoes work.
7. Her mistakes come back in later verses, and she only repeats mistakes that she has made.
8. Once a blank has been shown, typing its word is always taken as my answer, in any listed spelling
   and with or without quotation marks. It never turns her, takes time or ends the night.
9. She learns that a thing has gone only when I've answered two of its blanks and told her, by a
   line that has just a telling's words and marks. After that she never calls to it, or repeats a
   mistake about it.
10. `hint` and `tell` reveal nothing about a thing that hasn't shown a blank.
11. A hint takes no time, doesn't turn her, and changes no later verse. It's the same whether I ask
    by a thing's name or by its direction.
12. Every prompt gives the time, and the night never runs out without a warning.

## Other rules

### The verse
- A pair has to work both in southern English and in General American, so the lexicon keeps every
  `r` and keeps apart the vowels that either accent keeps apart. Two echoes count as the same if
  either accent merges them.
- A line has to scan with no special emphasis, so "At my age!" can't have its beat on "my". But a
  weak syllable may take a beat, which makes "Tin." a true echo of "bulletin".
- The barn itself answers twice at dusk, and has the last word at dawn. "Good evening, barn!" is her
  first call, or she doesn't make it.
- A verse has two echoes while its thing has two left. When a thing has none, she just nods to it.
- While it's too early for a blank, she's shy of a thing that has gone, and doesn't call there.
- Once she has made a mistake, every verse repeats one. The exceptions are her first verse to a gone
  thing, any in which she's too shy to call it, and those about a thing that she knows has gone.

### The barn and the hours
- Things are from 1 to 10 wingbeats away. The one on the floor has never gone.
- An echo waits 0.2 s, plus 0.18 s for each wingbeat, even if output isn't a terminal.
- Only facing a thing and telling her take time, so a `tell` that's refused takes none. Dawn comes
  after the 40th turn, even if that shows a blank.
- Once her map is finished, the prompt reads "It's 10:30. Her map is finished. Press Enter for dawn,
  or ask something again." Every prompt at 5:45, of either kind, has "(There's time for just one
  more turn.)" directly above it.
- A reply may be 80 columns wide.

### Typed lines
- She overlooks case, spaces, marks and pictures, and the words "at", "please", "the" and "to". So
  `to market` does for "market". An apostrophe, straight or curly, parts words as any mark does, so
  `eer` does for "e'er". A line with a digit, an accent or an arrow key in it isn't understood, and
  nor is one of 4,096 bytes or more.
- She also overlooks the whole words "ask", "face", "go", "look" and "turn", but a line with one of
  them is never an answer.
- `tell` and `hint` are stricter. Each may go on with an optional "about", an optional "the", and a
  direction or a name from the map. "Her" may follow "tell", and "please" may come anywhere. These
  have to be whole words, except for `hint` alone. With any other word, as in `tell left`,
  `tell the` or `go to hint`, the line isn't understood.
- A telling may have only spaces and `. , : ; ! - ' " ‘ ’ “ ”` beside its letters. With any other
  mark or picture it isn't understood, whether or not anything is ready.
- `left`, `right` and `behind` turn from the last compass point that she faced, and an empty line
  goes on round from the last thing.

### Blanks and hints
- A blank has an underscore for each letter of the verse's own spelling. Its word isn't understood
  before it has been shown, and a longer word that only ends in the sound never is, such as
  "remember" for "Ember."
- The night's first verse with a blank is followed by an invitation to type the word, unless it was
  the 40th turn. From then on, `help` ends with it too.
- A blank counts once, however often it's answered. A thing is ready when two of its blanks have
  been answered, until she's told about it. The reply gives the word in the verse's spelling, and
  says that I need one more, or that the thing is ready, or nothing further if she has been told.
- While a shown blank is unanswered, the reply to a line that isn't understood mentions `hint`.
- `hint` lists blanks by thing, with no pause. A thing keeps the place of the first blank that it
  showed, even once that one is answered.
- A hint about one thing gives its part of the list, or "No blank is waiting at the woodpile."
  "(Face the woodpile for a new blank.)" follows either reply if the thing has shown a blank, has
  another that I haven't seen, and she hasn't been told about it.

### Telling her, and dawn
- A telling that names nothing means the ready thing whose word I typed last, and a word that I type
  again counts for that.
- A `tell` is refused in the same words whether the thing is there, gone, or already told.
- Telling doesn't change where she faces. She takes the news in four lines, with no echo and no
  mistake. Her other mistakes stay, and the thing still counts as asked.
- Facing a told thing gets its heading and one fixed couplet. It shows no more blanks, but one
  that's already shown can still be answered, so her lines about it never give such a word away.
  Her news of one thing may use another's missing word.
- At dawn, what she never asked is mapped from last year's memory, even if it has gone.
- If any blank was shown, a tally comes before the poem. A told thing gets its true couplet, and an
  untold one stays hopeful, even if it's ready. The poem ends on "You." just when she was told about
  all three. Telling her just before dawn changes nothing else in it.
