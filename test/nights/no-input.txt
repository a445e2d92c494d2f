$ barn -q -s -5
WHAT THE BARN SAID BACK (seed -5)

Dusk
  The winter's done. I'm thinner by a third.
  I air my wingtips, longing for a word.
  What's new, dear barn? Come, tell me, what's the rage?
     .     .     .     .     .  Age.
  It's been an age! But now we turn the page.
  What did you do, with me asleep inside?
     .     .     .     .     .  Sighed.
  You're on my side! It fills my heart with pride.

The barn, as she left it last autumn:

  nw turkey?             n milk churn?        ne mangle?
   w woodpile?             /\oo/\              e sheepdog?
  sw barrow?             s organ?             se barrel?
  up skylight?        down dungheap?

Type where she should face: n, ne, e, se, s, sw, w, nw, up or down.
Left, right, behind, again and the name of a thing work too.
Enter lets her choose. "map" shows the barn, and "dawn" ends the night.

It's 8:00. Where should she face? (Still to ask: n ne e se s sw w nw up down)

Dawn: her map
  The slates go grey. I hang, and clear my nose,
  And here's my map, so far as mapping goes.

  Due north of me, the milk churn, at a guess,
  And, if I'd asked, it would have told me yes.
  North-east of me, the mangle, I expect.
  I'll send a card, to pardon my neglect.

  Towards the east, the sheepdog, so I think.
  I've done that bit in pencil, not in ink.
  South-east of here, the barrel, safe and sound.
  At least, it was, when last I fluttered round.

  Away down south, the organ, I should say.
  It's not the sort of thing that goes away.
  South-west of me, the barrow, in the dark.
  I've put a very tiny question mark.

  A little west, the woodpile, like as not.
  I meant to call, but, really, I forgot.
  North-west of here, the turkey, never fear.
  I've copied it, and hope it's really here.

  Above my feet, the skylight, as before.
  I took it all on trust, and asked no more.
  Below my ears, the dungheap, I presume.
  I never asked, but I have left it room.

  The day comes leaking through the slates above.
  What holds us two together, hand in glove?
     .     .     .     .     .  Love.
