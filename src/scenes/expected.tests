// What the scenes expect to be said. These are written out again here, so that a slip in the
// program's own words is caught.

pub const pardon = "She begs your pardon. Try a direction, such as north, or \"help\"."

pub const try_hint = `That's no direction, and no missing word. Try "hint" or "help".`

pub const invitation =
  `(If you can hear a missing word, type it. "hint" helps, and "tell" tells her.)`

pub const warning = "(There's time for just one more turn.)"

pub fn one_more(word: Str) -> Text {
  "\"{word}.\" You heard it too. One more, and you could tell her."
}

pub fn ready(word: Str, name: Str) -> Text {
  "\"{word}.\" You heard it too. Now \"tell\" her about the {name}, or let her hope."
}

pub fn tally(heard: Int, shown: Int, told: Int) -> Text {
  "(Missing words heard: {heard} of {shown}. Things that she knows have gone: {told} of 3.)"
}
