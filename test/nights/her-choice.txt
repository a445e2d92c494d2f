$ barn --seed 22 --quick
WHAT THE BARN SAID BACK (seed 22)

Dusk
  The winter's done. I'm thinner by a third.
  I smooth my whiskers, longing for a word.
  What did the blizzards do to all your store?
     .     .     .     .     .  Tore.
  A tour! You'll give me one? Of every floor?
  What did you do, with me asleep inside?
     .     .     .     .     .  Sighed.
  You're on my side! It fills my heart with pride.

The barn, as she left it last autumn:

  nw rooster?            n sickle?            ne grindstone?
   w pitchfork?            /\oo/\              e scarecrow?
  sw piglet?             s mangle?            se turkey?
  up skylight?        down puddle?

Type where she should face: n, ne, e, se, s, sw, w, nw, up or down.
Left, right, behind, again and the name of a thing work too.
Enter lets her choose. "map" shows the barn, and "dawn" ends the night.

It's 8:00. Where should she face? (Still to ask: n ne e se s sw w nw up down)
>

North: the sickle, 10 wingbeats off
  Due north of me, the sickle, far away,
  Hung, curving like the moon, the livelong day.
  You're kind at heart, and never would demean.
     .     .     .     .     .     .     .     .     .     .  Mean.
  You mean it! You're the kindest I have seen.
  What have you lost? You mustn't disappoint.
     .     .     .     .     .     .     .     .     .     .  Point.
  On point! A ballerina, every joint!

It's 8:15. Where should she face? (Still to ask: ne e se s sw w nw up down)
>

North-east: the grindstone, 3 wingbeats off
  North-east of me, the grindstone, I recall,
  Stood waiting for a nose. I think I'll call.
  You're good as new, or so I could have sworn.
     .     .     .  Worn.
  You're being worn! A fashion has been born.
  The sickle's on her toes. That's clear enough.
     .     .     .  Enough.
  Enough to make you weep! It's moving stuff.

It's 8:30. Where should she face? (Still to ask: e se s sw w nw up down)
>

East: the scarecrow, 2 wingbeats off
  Towards the east, the scarecrow, close at hand,
  Stood wintering indoors, and thought it grand.
  Dear scarecrow, on the Fifth, how did you flit?
     .     .  ___.
  He went out with the boys, and was a hit.
  And what is this my echoes can't avoid?
     .     .  ____.
  He's out at work. It's nice to be employed.
(If you can hear a missing word, type it. "hint" helps, and "tell" tells her.)

It's 8:45. Where should she face? (Still to ask: se s sw w nw up down)
> lit
"Lit." You heard it too. One more, and you could tell her.

It's 8:45. Where should she face? (Still to ask: se s sw w nw up down)
> dawn

(Missing words heard: 1 of 2. Things that she knows have gone: 0 of 3.)

Dawn: her map
  The slates go grey. I hang, and clear my nose,
  And here's my map, so far as mapping goes.

  Due north of me, a thin and hanging smile.
  The sickle's sweet on me, and in some style.
  North-east of me, a round and gritty face.
  The grindstone's all the rage, with perfect grace.

  Towards the east, I only heard the wall.
  The scarecrow's with the boys, dear, that is all.
  South-east of here, the turkey, as before.
  I took it all on trust, and asked no more.

  Away down south, the mangle, safe and sound.
  At least, it was, when last I fluttered round.
  South-west of me, the piglet, in the dark.
  I've put a very tiny question mark.

  A little west, the pitchfork, like as not.
  I meant to call, but, really, I forgot.
  North-west of here, the rooster, I presume.
  I never asked, but I have left it room.

  Above my feet, the skylight, never fear.
  I've copied it, and hope it's really here.
  Below my ears, the puddle, so I think.
  I've done that bit in pencil, not in ink.

  That is my map, and I have done my best.
  What now, old barn, when I am all undressed?
     .     .     .     .     .  Rest.
