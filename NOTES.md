# Notes

## Rules that must always hold
1. Every echo is the real closing sound of its line, and makes sense as a reply.
2. Every line of verse scans aloud.
3. No echo comes twice in a night, even under another spelling.
4. Within a seed, things stay put, whatever I type.
5. A farther thing answers later, and farther across the line.
6. A thing that has gone never answers, and I meet no blank before I've learned how echoes work.
7. Her mistakes come back in later verses, and she only repeats mistakes that she has made.
8. Once a blank has been shown, typing its word is always taken as my answer. It never turns her,
   takes time or ends the night.

## Other rules
- A pair has to work both in southern English and in General American, so the lexicon keeps every
  `r` and keeps apart the vowels that either accent keeps apart. Two echoes count as the same if
  either accent merges them.
- "Tin." is a true echo of "bulletin", since the verse gives that syllable a beat.
- A line has to scan with no special emphasis. So "At my age!" can't have its beat on "my", though a
  reader could put it there.
- She's shy of a thing that has gone, and doesn't call there until six echoes have been heard.
- Dawn comes when you ask for it, when input ends, or when the night's hours run out. A blank on
  the last turn doesn't put it off.
- A barn has ten spots: the eight compass points, up and down. Each is a different distance away,
  from 1 to 10 wingbeats. The thing on the floor is never one of the three that have gone.
- An echo waits 0.2 s, plus 0.18 s for each wingbeat, even if output isn't a terminal. Only
  `--quick` skips that.
- The night runs from 8:00 to 6:00, at a quarter of an hour a turn, so dawn comes after 40 turns at
  the latest. `map`, `help` and lines that she doesn't understand take no time.
- She overlooks case, spaces and punctuation in a command or an answer, and nothing else. A straight
  apostrophe counts as a letter. A line with a digit, an accent or an arrow key in it isn't
  understood, and nor is one of 4,096 bytes or more.
- A verse has two echoes while its thing has two left. When a thing has none, she just nods to it.
- Once she has made a mistake, every verse repeats one. The exceptions are her first verse to a gone
  thing, and any in which she's too shy to call it.
- A blank has an underscore for each letter of the verse's own spelling. Once it has been shown,
  that spelling and any in verse/spellings.txt get a quiet acknowledgement. Before then they aren't
  understood, and nor is a longer word that only ends in the sound, such as "remember" for "Ember."
- No spelling of a missing word is also a command or a thing's name.
- `left` and `right` turn one compass point, from the last one that she faced. "Go back" turns her
  round, as `behind` does, and doesn't return to the last thing.
- An empty line goes on round to the next thing that she hasn't asked, or to dawn if there's none.
- At dawn, what she never asked is mapped from last year's memory, even if it has gone.
- The barn itself answers twice at dusk, and has the last word at dawn.
- "Good evening, barn!" is her first call, or she doesn't make it.
