$ barn --seed 2 --quick
WHAT THE BARN SAID BACK (seed 2)

Dusk
  It's dusk, and spring, and time that I arose.
  I smooth my whiskers, and I blow my nose.
  What did the blizzards do to all your store?
     .     .     .     .     .  Tore.
  A tour! You'll give me one? Of every floor?
  And how's the farm, dear barn? Is business growing?
     .     .     .     .     .  Owing.
  It's owing all to me? That's well worth knowing.

The barn, as she left it last autumn:

  nw tomcat?             n ladder?            ne milk churn?
   w woodpile?             /\oo/\              e bucket?
  sw scarecrow?          s grindstone?        se lantern?
  up barn owl?        down puddle?

Type where she should face: n, ne, e, se, s, sw, w, nw, up or down.
Left, right, behind, again and the name of a thing work too.
Enter lets her choose. "map" shows the barn, and "dawn" ends the night.

It's 8:00. Where should she face? (Still to ask: n ne e se s sw w nw up down)
> ne

North-east: the milk churn, 2 wingbeats off
  North-east of me, the milk churn, close at hand,
  Stood cool and very grand, I understand.
  Dear milk churn, what's the thing that makes you shudder?
     .     .  Udder.
  You're going boating? Yes, you'll want a rudder.
  What's left in you, now cream has gone away?
     .     .  Whey.
  This way? You'll show me round? Oh, happy day!

It's 8:15. Where should she face? (Still to ask: n e se s sw w nw up down)
> e

East: the bucket, 3 wingbeats off
  Now that the milk churn offers tours, I ought
  To give the poor old bucket further thought.
  You hold a gallon still, or more? Unless...
     .     .     .  Less.
  And less is more! A thinker, I should guess.
  What have you got in there? Now, do respond.
     .     .     .  Pond.
  A country seat! With lawns, no doubt, beyond.

It's 8:30. Where should she face? (Still to ask: n se s sw w nw up down)
> w

West: the woodpile, 5 wingbeats off
  A little west, the woodpile, I recall,
  Stood stacked against the cold, and that was all.
  Dear woodpile, what's become of you? Remember?
     .     .     .     .     .  _____.
  He's quiet. He was quiet in November.
  And which way did you leave? They say you flew.
     .     .     .     .     .  ____.
  He's rising in the world. I always knew.
(If you can hear a missing word, type it. "hint" helps, and "tell" tells her.)

It's 8:45. Where should she face? (Still to ask: n se s sw nw up down)
> n

North: the ladder, 6 wingbeats off
  Due north of me, the ladder, in repose,
  Leaned, thinking of the loft. I tune my nose.
  What did the neighbour want, who came alone?
     .     .     .     .     .     .  ____.
  He's gone to have a climb, all on his own.
  Dear ladder, you are there? I'm not mistaken?
     .     .     .     .     .     .  _____.
  He's lying down, and difficult to waken.

It's 9:00. Where should she face? (Still to ask: se s sw nw up down)
> w

West: the woodpile, 5 wingbeats off
  The woodpile's going up, or I mistook.
  I'll just go back and have another look.
  To what, this bitter year, did you aspire?
     .     .     .     .     .  ____.
  He doesn't say. He's gone to join a choir.

It's 9:15. Where should she face? (Still to ask: se s sw nw up down)
> loan
"Loan." You heard it too. One more, and you could tell her.

It's 9:15. Where should she face? (Still to ask: se s sw nw up down)
> hint

The woodpile:
  Dear woodpile, what's become of you? Remember?  E____.
  And which way did you leave? They say you flew.  F___.
  To what, this bitter year, did you aspire?  P___.

The ladder:
  Dear ladder, you are there? I'm not mistaken?  T____.

It's 9:15. Where should she face? (Still to ask: se s sw nw up down)
> taken
"Taken." You heard it too. Now "tell" her about the ladder, or let her hope.

It's 9:15. Where should she face? (Still to ask: se s sw nw up down)
> ember
"Ember." You heard it too. One more, and you could tell her.

It's 9:15. Where should she face? (Still to ask: se s sw nw up down)
> pyre
"Pyre." You heard it too. Now "tell" her about the woodpile, or let her hope.

It's 9:15. Where should she face? (Still to ask: se s sw nw up down)
> tell

You tell her about the woodpile
  The woodpile's burnt? The oak, the ash, the beech?
  I'd like a moment, please, before my speech.
  I thought the winter mild, and never guessed
  That it was him. He always did his best.

It's 9:30. Where should she face? (Still to ask: se s sw nw up down)
> flue
"Flue." You heard it too.

It's 9:30. Where should she face? (Still to ask: se s sw nw up down)
> hint
No blank is waiting for a word.

It's 9:30. Where should she face? (Still to ask: se s sw nw up down)
> tell barn owl
You have nothing to tell her.

It's 9:30. Where should she face? (Still to ask: se s sw nw up down)
> dawn

(Missing words heard: 5 of 5. Things that she knows have gone: 1 of 3.)

Dawn: her map
  A crack of day has got beneath the door.
  I'll say my map, and then I'll say no more.

  Due north of me, my voice did not come back.
  The ladder's lying down. I'm keeping track.
  North-east of me, a shoulder, round and cold.
  The milk churn has a yacht, or so I'm told.

  Towards the east, a drip, a tinny ring.
  The bucket owns a lake, the lucky thing.
  South-east of here, the lantern, I presume.
  I never asked, but I have left it room.

  Away down south, the grindstone, safe and sound.
  At least, it was, when last I fluttered round.
  South-west of me, the scarecrow, I should say.
  It's not the sort of thing that goes away.

  A little west, some bark, a patch of dust.
  The woodpile kept us warm, as woodpiles must.
  North-west of here, the tomcat, at a guess,
  And, if I'd asked, it would have told me yes.

  Above my feet, the barn owl, as before.
  I took it all on trust, and asked no more.
  Below my ears, the puddle, like as not.
  I meant to call, but, really, I forgot.

  The day comes leaking through the slates above.
  What holds us two together, hand in glove?
     .     .     .     .     .  Love.
