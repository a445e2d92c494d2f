$ barn --seed 7 --quick
WHAT THE BARN SAID BACK (seed 7)

Dusk
  I wake, and count my toes, and find them ten.
  I stretch my fingers, and it's March again.
  Good evening, barn! It's only me. Don't scold.
     .     .     .     .     .  Cold.
  You called? For me? You have a heart of gold.
  How were you, while I napped a short while only?
     .     .     .     .     .  Lonely.
  Lovely, you say? I feared you might be lonely.

The barn, as she left it last autumn:

  nw ladder?             n anvil?             ne rooster?
   w woodpile?             /\oo/\              e oilskin?
  sw mangle?             s mirror?            se pitchfork?
  up barn owl?        down puddle?

Type where she should face: n, ne, e, se, s, sw, w, nw, up or down.
Left, right, behind, again and the name of a thing work too.
Enter lets her choose. "map" shows the barn, and "dawn" ends the night.

It's 8:00. Where should she face? (Still to ask: n ne e se s sw w nw up down)
> n

North: the anvil, 7 wingbeats off
  Due north of me, the anvil, if I'm right,
  Sat keeping very still. I'll be polite.
  What was that song you sang to me just now?
     .     .     .     .     .     .     .  Ow.
  An hour of song! You ought to take a bow.
  You have a mind where brilliant thoughts condense.
     .     .     .     .     .     .     .  Dense.
  A dance! With you? Then let the waltz commence!

It's 8:15. Where should she face? (Still to ask: ne e se s sw w nw up down)
> e

East: the oilskin, 9 wingbeats off
  Towards the east, the oilskin, far away,
  Hung shrugging on a peg, the livelong day.
  What badge is that, which your lapels sustain?
     .     .     .     .     .     .     .     .     .  Stain.
  You're staying! Good. I hoped that you'd remain.
  The anvil sings for hours, and that's no hoax.
     .     .     .     .     .     .     .     .     .  Hoax.
  The oaks have heard? They are such nosy folks.

It's 8:30. Where should she face? (Still to ask: ne se s sw w nw up down)
> w

West: the woodpile, 5 wingbeats off
  A little west, the woodpile, says my chart,
  Stood stacked against the cold, and looked so smart.
  To what, this bitter year, did you aspire?
     .     .     .     .     .  ____.
  He doesn't say. He's gone to join a choir.
  And which way did you leave? They say you flew.
     .     .     .     .     .  ____.
  He's rising in the world. I always knew.
(If you can hear a missing word, type it. "hint" helps, and "tell" tells her.)

It's 8:45. Where should she face? (Still to ask: ne se s sw nw up down)
> ember
That's no direction, and no missing word. Try "hint" or "help".

It's 8:45. Where should she face? (Still to ask: ne se s sw nw up down)
> flue
"Flue." You heard it too. One more, and you could tell her.

It's 8:45. Where should she face? (Still to ask: ne se s sw nw up down)
> pyre
"Pyre." You heard it too. Now "tell" her about the woodpile, or let her hope.

It's 8:45. Where should she face? (Still to ask: ne se s sw nw up down)
> nw

North-west: the ladder, 2 wingbeats off
  North-west of here, the ladder, very nigh,
  Leaned, thinking of the loft. I'll only sigh.
  Dear ladder, you are there? I'm not mistaken?
     .     .  _____.
  He's lying down, and difficult to waken.
  What did the neighbour want, who came alone?
     .     .  ____.
  He's gone to have a climb, all on his own.

It's 9:00. Where should she face? (Still to ask: ne se s sw up down)
> loan
"Loan." You heard it too. One more, and you could tell her.

It's 9:00. Where should she face? (Still to ask: ne se s sw up down)
> taken
"Taken." You heard it too. Now "tell" her about the ladder, or let her hope.

It's 9:00. Where should she face? (Still to ask: ne se s sw up down)
> tell woodpile

You tell her about the woodpile
  The woodpile's burnt? The oak, the ash, the beech?
  I'd like a moment, please, before my speech.
  I thought the winter mild, and never guessed
  That it was him. He always did his best.

It's 9:15. Where should she face? (Still to ask: ne se s sw up down)
> left

West: the woodpile, 5 wingbeats off
  A little west, the woodpile isn't there.
  I dip a wing, politely, to the air.

It's 9:30. Where should she face? (Still to ask: ne se s sw up down)
> dawn

(Missing words heard: 4 of 4. Things that she knows have gone: 1 of 3.)

Dawn: her map
  The east turns pink, and I am upside down:
  The very pose for poets of renown.

  Due north of me, a hundredweight of bell.
  The anvil loves to waltz, and all is well.
  North-east of me, the rooster, I expect.
  I'll send a card, to pardon my neglect.

  Towards the east, two sleeves without a hand.
  The oilskin's here to stay, I understand.
  South-east of here, the pitchfork, at a guess,
  And, if I'd asked, it would have told me yes.

  Away down south, the mirror, never fear.
  I've copied it, and hope it's really here.
  South-west of me, the mangle, I presume.
  I never asked, but I have left it room.

  A little west, some bark, a patch of dust.
  The woodpile kept us warm, as woodpiles must.
  North-west of here, my voice did not come back.
  The ladder's lying down. I'm keeping track.

  Above my feet, the barn owl, so I think.
  I've done that bit in pencil, not in ink.
  Below my ears, the puddle, like as not.
  I meant to call, but, really, I forgot.

  My map is done, and there's no more to tell.
  How goes it, barn, with all who in you dwell?
     .     .     .     .     .  Well.
