$ barn --seed 2 --quick
WHAT THE BARN SAID BACK (seed 2)

Dusk
  It's dusk, and spring, and time that I arose.
  I smooth my whiskers, and I blow my nose.
  What did the blizzards do to all your store?
     .     .     .     .     .  Tore.
  A tour! You'll give me one? Of every floor?
  And how's the farm, dear barn? Is business growing?
     .     .     .     .     .  Owing.
  It's owing all to me? That's well worth knowing.

The barn, as she left it last autumn:

  nw tomcat?             n ladder?            ne milk churn?
   w woodpile?             /\oo/\              e bucket?
  sw scarecrow?          s grindstone?        se lantern?
  up barn owl?        down puddle?

Type where she should face: n, ne, e, se, s, sw, w, nw, up or down.
Left, right, behind, again and the name of a thing work too.
Enter lets her choose. "map" shows the barn, and "dawn" ends the night.

It's 8:00. Where should she face? (Still to ask: n ne e se s sw w nw up down)
> ne

North-east: the milk churn, 2 wingbeats off
  North-east of me, the milk churn, close at hand,
  Stood cool and very grand, I understand.
  Dear milk churn, what's the thing that makes you shudder?
     .     .  Udder.
  You're going boating? Yes, you'll want a rudder.
  What's left in you, now cream has gone away?
     .     .  Whey.
  This way? You'll show me round? Oh, happy day!

It's 8:15. Where should she face? (Still to ask: n e se s sw w nw up down)
> e

East: the bucket, 3 wingbeats off
  Now that the milk churn offers tours, I ought
  To give the poor old bucket further thought.
  You hold a gallon still, or more? Unless...
     .     .     .  Less.
  And less is more! A thinker, I should guess.
  What have you got in there? Now, do respond.
     .     .     .  Pond.
  A country seat! With lawns, no doubt, beyond.

It's 8:30. Where should she face? (Still to ask: n se s sw w nw up down)
> up

Up: the barn owl, 7 wingbeats off
  Above my feet, the barn owl, I recall,
  Sat swivelling her head, and that was all.
  Dear barn owl, how's your perch? Now, don't despair.
     .     .     .     .     .     .     .  _____.
  She flies so softly, on the midnight air.
  You wouldn't go? You'd stay with us, unmoved?
     .     .     .     .     .     .     .  _____.
  No hoot at all. Her manners have improved.
(If you can hear a missing word, type it. "hint" helps, and "tell" tells her.)

It's 8:45. Where should she face? (Still to ask: n se s sw w nw down)
> spare
"Spare." You heard it too. One more, and you could tell her.

It's 8:45. Where should she face? (Still to ask: n se s sw w nw down)
> left

North-east: the milk churn, 2 wingbeats off
  The milk churn offers tours! One can't ignore
  A friend like that. I turn, and ask some more.
  What fun, to hear the cart, and climb aboard!
     .     .  Bored.
  You're on the Board! And next they'll make you Lord.
  What do you weigh? A figure that would stun?
     .     .  Ton.
  A tan! You've been abroad, and had some sun.

It's 9:00. Where should she face? (Still to ask: n se s sw w nw down)
> dawn

(Missing words heard: 1 of 2. Things that she knows have gone: 0 of 3.)

Dawn: her map
  The slates go grey. I hang, and clear my nose,
  And here's my map, so far as mapping goes.

  Due north of me, the ladder, in the dark.
  I've put a very tiny question mark.
  North-east of me, a shoulder, round and cold.
  The milk churn has a yacht, or so I'm told.

  Towards the east, a drip, a tinny ring.
  The bucket is a sage, the lucky thing.
  South-east of here, the lantern, I presume.
  I never asked, but I have left it room.

  Away down south, the grindstone, so I think.
  I've done that bit in pencil, not in ink.
  South-west of me, the scarecrow, as before.
  I took it all on trust, and asked no more.

  A little west, the woodpile, never fear.
  I've copied it, and hope it's really here.
  North-west of here, the tomcat, like as not.
  I meant to call, but, really, I forgot.

  Above my feet, I've drawn a dotted line.
  The barn owl's grown polite, so that's all fine.
  Below my ears, the puddle, I should say.
  It's not the sort of thing that goes away.

  And that's my map, to last me for a year.
  What am I, barn, to you? Do I endear?
     .     .     .     .     .  Dear.
