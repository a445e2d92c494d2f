$ barn --seed 5 --quick
WHAT THE BARN SAID BACK (seed 5)

Dusk
  I wake, and count my toes, and find them ten.
  I stretch my fingers, and it's March again.
  Good evening, barn! It's only me. Don't scold.
     .     .     .     .     .  Cold.
  You called? For me? You have a heart of gold.
  And how's the farm, dear barn? Is business growing?
     .     .     .     .     .  Owing.
  It's owing all to me? That's well worth knowing.

The barn, as she left it last autumn:

  nw milk churn?         n piglet?            ne barrel?
   w barrow?               /\oo/\              e turkey?
  sw grindstone?         s saddle?            se organ?
  up barn owl?        down dungheap?

Type where she should face: n, ne, e, se, s, sw, w, nw, up or down.
Left, right, behind, again and the name of a thing work too.
Enter lets her choose. "map" shows the barn, and "dawn" ends the night.

It's 8:00. Where should she face? (Still to ask: n ne e se s sw w nw up down)
> n

North: the piglet, 2 wingbeats off
  Due north of me, the piglet, dear to me.
  I'll ask some others first, and then we'll see.
(She wants to hear a few more echoes before she calls there.)

It's 8:15. Where should she face? (Still to ask: n ne e se s sw w nw up down)
> go back

South: the saddle, 9 wingbeats off
  Away down south, the saddle, at the back,
  Sat high astride a beam. My voice may crack.
  Dear saddle, how it must have felt to soar!
     .     .     .     .     .     .     .     .     .  Sore.
  You soar! Like me! And who could ask for more?
  And how's the squire, who used you as his throne?
     .     .     .     .     .     .     .     .     .  Thrown.
  A throne, I said! Great minds! I might have known.

It's 8:30. Where should she face? (Still to ask: n ne e se sw w nw up down)
> dawn

Dawn: her map
  A crack of day has got beneath the door.
  I'll say my map, and then I'll say no more.

  Due north of me, the piglet, so I think.
  I've done that bit in pencil, not in ink.
  North-east of me, the barrel, as before.
  I took it all on trust, and asked no more.

  Towards the east, the turkey, like as not.
  I meant to call, but, really, I forgot.
  South-east of here, the organ, I presume.
  I never asked, but I have left it room.

  Away down south, a creak of strap and hide.
  The saddle's learned to fly, I note with pride.
  South-west of me, the grindstone, at a guess,
  And, if I'd asked, it would have told me yes.

  A little west, the barrow, I should say.
  It's not the sort of thing that goes away.
  North-west of here, the milk churn, safe and sound.
  At least, it was, when last I fluttered round.

  Above my feet, the barn owl, in the dark.
  I've put a very tiny question mark.
  Below my ears, the dungheap, I expect.
  I'll send a card, to pardon my neglect.

  That is my map, and I have done my best.
  What now, old barn, when I am all undressed?
     .     .     .     .     .  Rest.
