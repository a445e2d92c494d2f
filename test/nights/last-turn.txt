$ barn --seed 2 --quick
WHAT THE BARN SAID BACK (seed 2)

Dusk
  It's dusk, and spring, and time that I arose.
  I smooth my whiskers, and I blow my nose.
  What did the blizzards do to all your store?
     .     .     .     .     .  Tore.
  A tour! You'll give me one? Of every floor?
  And how's the farm, dear barn? Is business growing?
     .     .     .     .     .  Owing.
  It's owing all to me? That's well worth knowing.

The barn, as she left it last autumn:

  nw tomcat?             n ladder?            ne milk churn?
   w woodpile?             /\oo/\              e bucket?
  sw scarecrow?          s grindstone?        se lantern?
  up barn owl?        down puddle?

Type where she should face: n, ne, e, se, s, sw, w, nw, up or down.
Left, right, behind, again and the name of a thing work too.
Enter lets her choose. "map" shows the barn, and "dawn" ends the night.

It's 8:00. Where should she face? (Still to ask: n ne e se s sw w nw up down)
> ne

North-east: the milk churn, 2 wingbeats off
  North-east of me, the milk churn, close at hand,
  Stood cool and very grand, I understand.
  Dear milk churn, what's the thing that makes you shudder?
     .     .  Udder.
  You're going boating? Yes, you'll want a rudder.
  What's left in you, now cream has gone away?
     .     .  Whey.
  This way? You'll show me round? Oh, happy day!

It's 8:15. Where should she face? (Still to ask: n e se s sw w nw up down)
> e

East: the bucket, 3 wingbeats off
  Now that the milk churn offers tours, I ought
  To give the poor old bucket further thought.
  You hold a gallon still, or more? Unless...
     .     .     .  Less.
  And less is more! A thinker, I should guess.
  What have you got in there? Now, do respond.
     .     .     .  Pond.
  A country seat! With lawns, no doubt, beyond.

It's 8:30. Where should she face? (Still to ask: n se s sw w nw up down)
> w

West: the woodpile, 5 wingbeats off
  A little west, the woodpile, I recall,
  Stood stacked against the cold, and that was all.
  Dear woodpile, what's become of you? Remember?
     .     .     .     .     .  _____.
  He's quiet. He was quiet in November.
  And which way did you leave? They say you flew.
     .     .     .     .     .  ____.
  He's rising in the world. I always knew.
(If you can hear a missing word, type it. "hint" helps, and "tell" tells her.)

It's 8:45. Where should she face? (Still to ask: n se s sw nw up down)
> e

East: the bucket, 3 wingbeats off
  The bucket owns a lake! One can't ignore
  A friend like that. I turn, and ask some more.
  Dear bucket, you are looking very sleek.
     .     .     .  Leak.
  A leek! You're Welsh! I knew, to hear you speak.
  How does it feel, to be so full of swill?
     .     .     .  Ill.
  A hill! You're going up with Jack and Jill!

It's 9:00. Where should she face? (Still to ask: n se s sw nw up down)
> e

East: the bucket, 3 wingbeats off
  The bucket's friends with Jill, I'm proud to know.
  I'll just go back and say one more hello.
  What's that I hear, tip-tapping on your brain?
     .     .     .  Rain.
  You reign! Your Highness! Long may you remain.
  You've wintered well? You're watertight and whole?
     .     .     .  Hole.
  Quite whole! I thought so. There's a happy soul.

It's 9:15. Where should she face? (Still to ask: n se s sw nw up down)
> e

East: the bucket, 3 wingbeats off
  The bucket's good as new. It told me so.
  And so, towards the east, once more I go.
  What can you do, dear, if you have no spout?
     .     .     .  Pout.
  To blow a kiss! I know what that's about.

It's 9:30. Where should she face? (Still to ask: n se s sw nw up down)
> e

East: the bucket, 3 wingbeats off
  I pass the bucket with a how-d'you-do.
  The bucket fancies me. That's nothing new.

It's 9:45. Where should she face? (Still to ask: n se s sw nw up down)
> e

East: the bucket, 3 wingbeats off
  The bucket and myself have said our say.
  The bucket fancies me. Hip hip hooray!

It's 10:00. Where should she face? (Still to ask: n se s sw nw up down)
> e

East: the bucket, 3 wingbeats off
  I've asked the bucket all a lady can.
  The bucket fancies me. It's on my plan.

It's 10:15. Where should she face? (Still to ask: n se s sw nw up down)
> e

East: the bucket, 3 wingbeats off
  The bucket and myself have said our say.
  The bucket fancies me. Hip hip hooray!

It's 10:30. Where should she face? (Still to ask: n se s sw nw up down)
> e

East: the bucket, 3 wingbeats off
  I pass the bucket with a how-d'you-do.
  The bucket fancies me. That's nothing new.

It's 10:45. Where should she face? (Still to ask: n se s sw nw up down)
> e

East: the bucket, 3 wingbeats off
  I've asked the bucket all a lady can.
  The bucket fancies me. It's on my plan.

It's 11:00. Where should she face? (Still to ask: n se s sw nw up down)
> e

East: the bucket, 3 wingbeats off
  The bucket and myself have said our say.
  The bucket fancies me. Hip hip hooray!

It's 11:15. Where should she face? (Still to ask: n se s sw nw up down)
> e

East: the bucket, 3 wingbeats off
  I've asked the bucket all a lady can.
  The bucket fancies me. It's on my plan.

It's 11:30. Where should she face? (Still to ask: n se s sw nw up down)
> e

East: the bucket, 3 wingbeats off
  I pass the bucket with a how-d'you-do.
  The bucket fancies me. That's nothing new.

It's 11:45. Where should she face? (Still to ask: n se s sw nw up down)
> e

East: the bucket, 3 wingbeats off
  I've asked the bucket all a lady can.
  The bucket fancies me. It's on my plan.

It's 12:00. Where should she face? (Still to ask: n se s sw nw up down)
> e

East: the bucket, 3 wingbeats off
  The bucket and myself have said our say.
  The bucket fancies me. Hip hip hooray!

It's 12:15. Where should she face? (Still to ask: n se s sw nw up down)
> e

East: the bucket, 3 wingbeats off
  I pass the bucket with a how-d'you-do.
  The bucket fancies me. That's nothing new.

It's 12:30. Where should she face? (Still to ask: n se s sw nw up down)
> e

East: the bucket, 3 wingbeats off
  I pass the bucket with a how-d'you-do.
  The bucket fancies me. That's nothing new.

It's 12:45. Where should she face? (Still to ask: n se s sw nw up down)
> e

East: the bucket, 3 wingbeats off
  The bucket and myself have said our say.
  The bucket fancies me. Hip hip hooray!

It's 1:00. Where should she face? (Still to ask: n se s sw nw up down)
> e

East: the bucket, 3 wingbeats off
  I've asked the bucket all a lady can.
  The bucket fancies me. It's on my plan.

It's 1:15. Where should she face? (Still to ask: n se s sw nw up down)
> e

East: the bucket, 3 wingbeats off
  I've asked the bucket all a lady can.
  The bucket fancies me. It's on my plan.

It's 1:30. Where should she face? (Still to ask: n se s sw nw up down)
> e

East: the bucket, 3 wingbeats off
  I pass the bucket with a how-d'you-do.
  The bucket fancies me. That's nothing new.

It's 1:45. Where should she face? (Still to ask: n se s sw nw up down)
> e

East: the bucket, 3 wingbeats off
  The bucket and myself have said our say.
  The bucket fancies me. Hip hip hooray!

It's 2:00. Where should she face? (Still to ask: n se s sw nw up down)
> e

East: the bucket, 3 wingbeats off
  I've asked the bucket all a lady can.
  The bucket fancies me. It's on my plan.

It's 2:15. Where should she face? (Still to ask: n se s sw nw up down)
> e

East: the bucket, 3 wingbeats off
  The bucket and myself have said our say.
  The bucket fancies me. Hip hip hooray!

It's 2:30. Where should she face? (Still to ask: n se s sw nw up down)
> e

East: the bucket, 3 wingbeats off
  I pass the bucket with a how-d'you-do.
  The bucket fancies me. That's nothing new.

It's 2:45. Where should she face? (Still to ask: n se s sw nw up down)
> e

East: the bucket, 3 wingbeats off
  The bucket and myself have said our say.
  The bucket fancies me. Hip hip hooray!

It's 3:00. Where should she face? (Still to ask: n se s sw nw up down)
> e

East: the bucket, 3 wingbeats off
  I pass the bucket with a how-d'you-do.
  The bucket fancies me. That's nothing new.

It's 3:15. Where should she face? (Still to ask: n se s sw nw up down)
> e

East: the bucket, 3 wingbeats off
  I've asked the bucket all a lady can.
  The bucket fancies me. It's on my plan.

It's 3:30. Where should she face? (Still to ask: n se s sw nw up down)
> e

East: the bucket, 3 wingbeats off
  The bucket and myself have said our say.
  The bucket fancies me. Hip hip hooray!

It's 3:45. Where should she face? (Still to ask: n se s sw nw up down)
> e

East: the bucket, 3 wingbeats off
  I've asked the bucket all a lady can.
  The bucket fancies me. It's on my plan.

It's 4:00. Where should she face? (Still to ask: n se s sw nw up down)
> e

East: the bucket, 3 wingbeats off
  I pass the bucket with a how-d'you-do.
  The bucket fancies me. That's nothing new.

It's 4:15. Where should she face? (Still to ask: n se s sw nw up down)
> e

East: the bucket, 3 wingbeats off
  I've asked the bucket all a lady can.
  The bucket fancies me. It's on my plan.

It's 4:30. Where should she face? (Still to ask: n se s sw nw up down)
> e

East: the bucket, 3 wingbeats off
  The bucket and myself have said our say.
  The bucket fancies me. Hip hip hooray!

It's 4:45. Where should she face? (Still to ask: n se s sw nw up down)
> e

East: the bucket, 3 wingbeats off
  I pass the bucket with a how-d'you-do.
  The bucket fancies me. That's nothing new.

It's 5:00. Where should she face? (Still to ask: n se s sw nw up down)
> e

East: the bucket, 3 wingbeats off
  I've asked the bucket all a lady can.
  The bucket fancies me. It's on my plan.

It's 5:15. Where should she face? (Still to ask: n se s sw nw up down)
> e

East: the bucket, 3 wingbeats off
  I pass the bucket with a how-d'you-do.
  The bucket fancies me. That's nothing new.

It's 5:30. Where should she face? (Still to ask: n se s sw nw up down)
> e

East: the bucket, 3 wingbeats off
  The bucket and myself have said our say.
  The bucket fancies me. Hip hip hooray!

(There's time for just one more turn.)
It's 5:45. Where should she face? (Still to ask: n se s sw nw up down)
> hint w

The woodpile:
  Dear woodpile, what's become of you? Remember?  E____.
  And which way did you leave? They say you flew.  F___.
(Face the woodpile for a new blank.)

(There's time for just one more turn.)
It's 5:45. Where should she face? (Still to ask: n se s sw nw up down)
> w

West: the woodpile, 5 wingbeats off
  The woodpile's going up. That must be why.
  It cannot hurt to have another try.
  To what, this bitter year, did you aspire?
     .     .     .     .     .  ____.
  He doesn't say. He's gone to join a choir.

(Missing words heard: 0 of 3. Things that she knows have gone: 0 of 3.)

Dawn: her map
  The east turns pink, and I am upside down:
  The very pose for poets of renown.

  Due north of me, the ladder, so I think.
  I've done that bit in pencil, not in ink.
  North-east of me, a shoulder, round and cold.
  The milk churn has a yacht, or so I'm told.

  Towards the east, a drip, a tinny ring.
  The bucket's good as new, the lucky thing.
  South-east of here, the lantern, in the dark.
  I've put a very tiny question mark.

  Away down south, the grindstone, as before.
  I took it all on trust, and asked no more.
  South-west of me, the scarecrow, safe and sound.
  At least, it was, when last I fluttered round.

  A little west, I've drawn a dotted line.
  The woodpile's joined a choir, so that's all fine.
  North-west of here, the tomcat, like as not.
  I meant to call, but, really, I forgot.

  Above my feet, the barn owl, never fear.
  I've copied it, and hope it's really here.
  Below my ears, the puddle, I should say.
  It's not the sort of thing that goes away.

  And that's my map, to last me for a year.
  What am I, barn, to you? Do I endear?
     .     .     .     .     .  Dear.
