$ barn --seed 77 --quick
WHAT THE BARN SAID BACK (seed 77)

Dusk
  I wake, and count my toes, and find them ten.
  I stretch my fingers, and it's March again.
  What did you do, with me asleep inside?
     .     .     .     .     .  Sighed.
  You're on my side! It fills my heart with pride.
  What's new, dear barn? Come, tell me, what's the rage?
     .     .     .     .     .  Age.
  It's been an age! But now we turn the page.

The barn, as she left it last autumn:

  nw pony?               n lantern?           ne organ?
   w saddle?               /\oo/\              e anvil?
  sw scarecrow?          s grindstone?        se tractor?
  up rafter?          down puddle?

Type where she should face: n, ne, e, se, s, sw, w, nw, up or down.
Left, right, behind, again and the name of a thing work too.
Enter lets her choose. "map" shows the barn, and "dawn" ends the night.

It's 8:00. Where should she face? (Still to ask: n ne e se s sw w nw up down)
> n

North: the lantern, 3 wingbeats off
  Due north of me, the lantern, late last year,
  Hung blinking on its nail. I cock an ear.
  Dear lantern, how's your warm and merry glow?
     .     .     .  Low.
  Hello to you! It means a lot, you know.
  And what's the secret of your cheerful flicker?
     .     .     .  Liquor.
  A lick of paint! There's nothing does it quicker.

It's 8:15. Where should she face? (Still to ask: ne e se s sw w nw up down)
> dawn

Dawn: her map
  The east turns pink, and I am upside down:
  The very pose for poets of renown.

  Due north of me, a small, unlighted moon.
  The lantern's painted red, and none too soon.
  North-east of me, the organ, I presume.
  I never asked, but I have left it room.

  Towards the east, the anvil, never fear.
  I've copied it, and hope it's really here.
  South-east of here, the tractor, safe and sound.
  At least, it was, when last I fluttered round.

  Away down south, the grindstone, like as not.
  I meant to call, but, really, I forgot.
  South-west of me, the scarecrow, I should say.
  It's not the sort of thing that goes away.

  A little west, the saddle, as before.
  I took it all on trust, and asked no more.
  North-west of here, the pony, at a guess,
  And, if I'd asked, it would have told me yes.

  Above my feet, the rafter, I expect.
  I'll send a card, to pardon my neglect.
  Below my ears, the puddle, so I think.
  I've done that bit in pencil, not in ink.

  And that's my map, to last me for a year.
  What am I, barn, to you? Do I endear?
     .     .     .     .     .  Dear.
