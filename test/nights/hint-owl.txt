$ barn --seed 5 --quick
WHAT THE BARN SAID BACK (seed 5)

Dusk
  I wake, and count my toes, and find them ten.
  I stretch my fingers, and it's March again.
  Good evening, barn! It's only me. Don't scold.
     .     .     .     .     .  Cold.
  You called? For me? You have a heart of gold.
  And how's the farm, dear barn? Is business growing?
     .     .     .     .     .  Owing.
  It's owing all to me? That's well worth knowing.

The barn, as she left it last autumn:

  nw milk churn?         n piglet?            ne barrel?
   w barrow?               /\oo/\              e turkey?
  sw grindstone?         s saddle?            se organ?
  up barn owl?        down dungheap?

Type where she should face: n, ne, e, se, s, sw, w, nw, up or down.
Left, right, behind, again and the name of a thing work too.
Enter lets her choose. "map" shows the barn, and "dawn" ends the night.

It's 8:00. Where should she face? (Still to ask: n ne e se s sw w nw up down)
> ne

North-east: the barrel, 5 wingbeats off
  North-east of me, the barrel, if I'm right,
  Sat humming in the dark, a noble sight.
  Dear barrel, what's your principal support?
     .     .     .     .     .  Port.
  A port! With ships! And you command the fort?
  Your beer is sparkling still? I've heard this tale.
     .     .     .     .     .  Stale.
  A sail! You're going boating! Mind the gale.

It's 8:15. Where should she face? (Still to ask: n e se s sw w nw up down)
> se

South-east: the organ, 4 wingbeats off
  They say the barrel owns a fleet. (I do.)
  Perhaps the organ has some good news too.
  For what grand carriage did you last rehearse?
     .     .     .     .  Hearse.
  It's hers! A lady's! And you've set her verse?
  And how d'you sing, now you are fully grown?
     .     .     .     .  Groan.
  You've grown! I thought so. Such a richer tone.

It's 8:30. Where should she face? (Still to ask: n e s sw w nw up down)
> up

Up: the barn owl, 1 wingbeat off
  Above my feet, the barn owl, close at hand,
  Sat swivelling her head, I understand.
  Dear barn owl, how's your perch? Now, don't despair.
     .  _____.
  She flies so softly, on the midnight air.
  You wouldn't go? You'd stay with us, unmoved?
     .  _____.
  No hoot at all. Her manners have improved.
(If you can hear a missing word, type it. "hint" helps, and "tell" tells her.)

It's 8:45. Where should she face? (Still to ask: n e s sw w nw down)
> n

North: the piglet, 2 wingbeats off
  Due north of me, the piglet, very nigh,
  Lay snoring in the straw. I'll only sigh.
  You've moved? Where to? I have a map; I'll mark it.
     .     .  ______.
  He's bought a van, I think, and gone to park it.
  What keeps you, dear? You're safe from all assault?
     .     .  ____.
  He doesn't hear. It's probably my fault.

It's 9:00. Where should she face? (Still to ask: e s sw w nw down)
> hint barn owl

The barn owl:
  Dear barn owl, how's your perch? Now, don't despair.  S____.
  You wouldn't go? You'd stay with us, unmoved?  M____.

It's 9:00. Where should she face? (Still to ask: e s sw w nw down)
> spare
"Spare." You heard it too. One more, and you could tell her.

It's 9:00. Where should she face? (Still to ask: e s sw w nw down)
> hint above

The barn owl:
  You wouldn't go? You'd stay with us, unmoved?  M____.

It's 9:00. Where should she face? (Still to ask: e s sw w nw down)
> hint piglet

The piglet:
  You've moved? Where to? I have a map; I'll mark it.  M_____.
  What keeps you, dear? You're safe from all assault?  S___.
(Face the piglet for a new blank.)

It's 9:00. Where should she face? (Still to ask: e s sw w nw down)
> left

North-west: the milk churn, 3 wingbeats off
  North-west of here, the milk churn, I believe,
  Stood cool and very grand, and watched me leave.
  Dear milk churn, what's the thing that makes you shudder?
     .     .     .  Udder.
  You're going boating? Yes, you'll want a rudder.
  The organ's grown a foot, I've just found out.
     .     .     .  Doubt.
  No doubt! It's all that people talk about.

It's 9:15. Where should she face? (Still to ask: e s sw w down)
> dawn

(Missing words heard: 1 of 4. Things that she knows have gone: 0 of 3.)

Dawn: her map
  The slates go grey. I hang, and clear my nose,
  And here's my map, so far as mapping goes.

  Due north of me, I've left a little space.
  The piglet's got a van. I'll keep the place.
  North-east of me, a boom, both round and low.
  The barrel's bought a boat, and rightly so.

  Towards the east, the turkey, at a guess,
  And, if I'd asked, it would have told me yes.
  South-east of here, a row of yellow teeth.
  The organ has a muse (as shown beneath).

  Away down south, the saddle, like as not.
  I meant to call, but, really, I forgot.
  South-west of me, the grindstone, safe and sound.
  At least, it was, when last I fluttered round.

  A little west, the barrow, so I think.
  I've done that bit in pencil, not in ink.
  North-west of here, a shoulder, round and cold.
  The milk churn has a yacht, or so I'm told.

  Above my feet, I've drawn a dotted line.
  The barn owl's grown polite, so that's all fine.
  Below my ears, the dungheap, never fear.
  I've copied it, and hope it's really here.

  And that's the barn, as I have heard tonight.
  How did I do? The sky is getting bright.
     .     .     .     .     .  Right.
