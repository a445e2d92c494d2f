$ barn --seed 2 --quick
WHAT THE BARN SAID BACK (seed 2)

Dusk
  It's dusk, and spring, and time that I arose.
  I smooth my whiskers, and I blow my nose.
  What did the blizzards do to all your store?
     .     .     .     .     .  Tore.
  A tour! You'll give me one? Of every floor?
  And how's the farm, dear barn? Is business growing?
     .     .     .     .     .  Owing.
  It's owing all to me? That's well worth knowing.

The barn, as she left it last autumn:

  nw tomcat?             n ladder?            ne milk churn?
   w woodpile?             /\oo/\              e bucket?
  sw scarecrow?          s grindstone?        se lantern?
  up barn owl?        down puddle?

Type where she should face: n, ne, e, se, s, sw, w, nw, up or down.
Left, right, behind, again and the name of a thing work too.
Enter lets her choose. "map" shows the barn, and "dawn" ends the night.

It's 8:00. Where should she face? (Still to ask: n ne e se s sw w nw up down)
> ne

North-east: the milk churn, 2 wingbeats off
  North-east of me, the milk churn, close at hand,
  Stood cool and very grand, I understand.
  Dear milk churn, what's the thing that makes you shudder?
     .     .  Udder.
  You're going boating? Yes, you'll want a rudder.
  What's left in you, now cream has gone away?
     .     .  Whey.
  This way? You'll show me round? Oh, happy day!

It's 8:15. Where should she face? (Still to ask: n e se s sw w nw up down)
> e

East: the bucket, 3 wingbeats off
  Now that the milk churn offers tours, I ought
  To give the poor old bucket further thought.
  You hold a gallon still, or more? Unless...
     .     .     .  Less.
  And less is more! A thinker, I should guess.
  What have you got in there? Now, do respond.
     .     .     .  Pond.
  A country seat! With lawns, no doubt, beyond.

It's 8:30. Where should she face? (Still to ask: n se s sw w nw up down)
> hint bucket
No blank is waiting at the bucket.

It's 8:30. Where should she face? (Still to ask: n se s sw w nw up down)
> hint left
She begs your pardon. Try a direction, such as north, or "help".

It's 8:30. Where should she face? (Still to ask: n se s sw w nw up down)
> hint tractor
She begs your pardon. Try a direction, such as north, or "help".

It's 8:30. Where should she face? (Still to ask: n se s sw w nw up down)
> w

West: the woodpile, 5 wingbeats off
  A little west, the woodpile, I recall,
  Stood stacked against the cold, and that was all.
  Dear woodpile, what's become of you? Remember?
     .     .     .     .     .  _____.
  He's quiet. He was quiet in November.
  And which way did you leave? They say you flew.
     .     .     .     .     .  ____.
  He's rising in the world. I always knew.
(If you can hear a missing word, type it. "hint" helps, and "tell" tells her.)

It's 8:45. Where should she face? (Still to ask: n se s sw nw up down)
> hintw
That's no direction, and no missing word. Try "hint" or "help".

It's 8:45. Where should she face? (Still to ask: n se s sw nw up down)
> hint about
That's no direction, and no missing word. Try "hint" or "help".

It's 8:45. Where should she face? (Still to ask: n se s sw nw up down)
> hint north-east
No blank is waiting at the milk churn.

It's 8:45. Where should she face? (Still to ask: n se s sw nw up down)
> again

West: the woodpile, 5 wingbeats off
  The woodpile's going up, or I mistook.
  I'll just go back and have another look.
  To what, this bitter year, did you aspire?
     .     .     .     .     .  ____.
  He doesn't say. He's gone to join a choir.

It's 9:00. Where should she face? (Still to ask: n se s sw nw up down)
> dawn

(Missing words heard: 0 of 3. Things that she knows have gone: 0 of 3.)

Dawn: her map
  The blackbird's up. I fold my wings up tight,
  And say by heart the map I made tonight.

  Due north of me, the ladder, I expect.
  I'll send a card, to pardon my neglect.
  North-east of me, a shoulder, round and cold.
  The milk churn has a yacht, or so I'm told.

  Towards the east, a drip, a tinny ring.
  The bucket owns a lake, the lucky thing.
  South-east of here, the lantern, I presume.
  I never asked, but I have left it room.

  Away down south, the grindstone, so I think.
  I've done that bit in pencil, not in ink.
  South-west of me, the scarecrow, in the dark.
  I've put a very tiny question mark.

  A little west, I've left a little space.
  The woodpile's joined a choir. I'll keep the place.
  North-west of here, the tomcat, as before.
  I took it all on trust, and asked no more.

  Above my feet, the barn owl, at a guess,
  And, if I'd asked, it would have told me yes.
  Below my ears, the puddle, safe and sound.
  At least, it was, when last I fluttered round.

  And that's my map, to last me for a year.
  What am I, barn, to you? Do I endear?
     .     .     .     .     .  Dear.
