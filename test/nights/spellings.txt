$ barn --seed 1 --quick
WHAT THE BARN SAID BACK (seed 1)

Dusk
  I wake, and count my toes, and find them ten.
  I stretch my fingers, and it's March again.
  What's new, dear barn? Come, tell me, what's the rage?
     .     .     .     .     .  Age.
  It's been an age! But now we turn the page.
  And how's the farm, dear barn? Is business growing?
     .     .     .     .     .  Owing.
  It's owing all to me? That's well worth knowing.

The barn, as she left it last autumn:

  nw lantern?            n barrow?            ne tractor?
   w oilskin?              /\oo/\              e grindstone?
  sw pitchfork?          s barrel?            se sheepdog?
  up swallow?         down mousetrap?

Type where she should face: n, ne, e, se, s, sw, w, nw, up or down.
Left, right, behind, again and the name of a thing work too.
Enter lets her choose. "map" shows the barn, and "dawn" ends the night.

It's 8:00. Where should she face? (Still to ask: n ne e se s sw w nw up down)
> n

North: the barrow, 5 wingbeats off
  Due north of me, the barrow, in repose,
  Lay resting on its nose, before it froze.
  Dear barrow, what's the reason for that squeal?
     .     .     .     .     .  Wheel.
  "We'll"? You and I? So that is how you feel!
  You keep a line that's straight and quite severe?
     .     .     .     .     .  Veer.
  De Vere! An ancient family, I hear.

It's 8:15. Where should she face? (Still to ask: ne e se s sw w nw up down)
> e

East: the grindstone, 2 wingbeats off
  The barrow's nobly born! I can't keep still.
  I'll tell the grindstone. Yes, I think I will.
  You're never cross. I never hear you grumble.
     .     .  Rumble.
  You're hungry! Shall I send for apple crumble?
  What do you do all day, to earn your grub?
     .     .  Rub.
  Ay, there's the rub! You've joined a drama club!

It's 8:30. Where should she face? (Still to ask: ne se s sw w nw up down)
> toad
She begs your pardon. Try a direction, such as north, or "help".

It's 8:30. Where should she face? (Still to ask: ne se s sw w nw up down)
> ne

North-east: the tractor, 3 wingbeats off
  North-east of me, the tractor, says my chart,
  Stood dreaming of the road, and looked so smart.
  Dear tractor, what new honour's been bestowed?
     .     .     .  _____.
  Too proud to speak! Or idling down the road.
  And what is in your place, so big and square?
     .     .     .  ___.
  I hear right through him. Slimming, I declare!
(If you can hear a missing word, type it. "hint" helps, and "tell" tells her.)

It's 8:45. Where should she face? (Still to ask: se s sw w nw up down)
> Toad!
"Towed." You heard it too. One more, and you could tell her.

It's 8:45. Where should she face? (Still to ask: se s sw w nw up down)
> toed
"Towed." You heard it too. One more, and you could tell her.

It's 8:45. Where should she face? (Still to ask: se s sw w nw up down)
> heir
"Air." You heard it too. Now "tell" her about the tractor, or let her hope.

It's 8:45. Where should she face? (Still to ask: se s sw w nw up down)
> ere
"Air." You heard it too. Now "tell" her about the tractor, or let her hope.

It's 8:45. Where should she face? (Still to ask: se s sw w nw up down)
> tow
She begs your pardon. Try a direction, such as north, or "help".

It's 8:45. Where should she face? (Still to ask: se s sw w nw up down)
> mist
She begs your pardon. Try a direction, such as north, or "help".

It's 8:45. Where should she face? (Still to ask: se s sw w nw up down)
> dawn

(Missing words heard: 2 of 2. Things that she knows have gone: 0 of 3.)

Dawn: her map
  The east turns pink, and I am upside down:
  The very pose for poets of renown.

  Due north of me, one wheel, two legs, no shoe.
  The barrow has proposed. I always knew.
  North-east of me, I only heard the wall.
  The tractor's very slim, dear, that is all.

  Towards the east, a round and gritty face.
  The grindstone wants its tea, with perfect grace.
  South-east of here, the sheepdog, I presume.
  I never asked, but I have left it room.

  Away down south, the barrel, as before.
  I took it all on trust, and asked no more.
  South-west of me, the pitchfork, I should say.
  It's not the sort of thing that goes away.

  A little west, the oilskin, safe and sound.
  At least, it was, when last I fluttered round.
  North-west of here, the lantern, in the dark.
  I've put a very tiny question mark.

  Above my feet, the swallow, so I think.
  I've done that bit in pencil, not in ink.
  Below my ears, the mousetrap, never fear.
  I've copied it, and hope it's really here.

  That is my map, and I have done my best.
  What now, old barn, when I am all undressed?
     .     .     .     .     .  Rest.
