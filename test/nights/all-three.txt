$ barn --seed 2 --quick
WHAT THE BARN SAID BACK (seed 2)

Dusk
  It's dusk, and spring, and time that I arose.
  I smooth my whiskers, and I blow my nose.
  What did the blizzards do to all your store?
     .     .     .     .     .  Tore.
  A tour! You'll give me one? Of every floor?
  And how's the farm, dear barn? Is business growing?
     .     .     .     .     .  Owing.
  It's owing all to me? That's well worth knowing.

The barn, as she left it last autumn:

  nw tomcat?             n ladder?            ne milk churn?
   w woodpile?             /\oo/\              e bucket?
  sw scarecrow?          s grindstone?        se lantern?
  up barn owl?        down puddle?

Type where she should face: n, ne, e, se, s, sw, w, nw, up or down.
Left, right, behind, again and the name of a thing work too.
Enter lets her choose. "map" shows the barn, and "dawn" ends the night.

It's 8:00. Where should she face? (Still to ask: n ne e se s sw w nw up down)
> ne

North-east: the milk churn, 2 wingbeats off
  North-east of me, the milk churn, close at hand,
  Stood cool and very grand, I understand.
  Dear milk churn, what's the thing that makes you shudder?
     .     .  Udder.
  You're going boating? Yes, you'll want a rudder.
  What's left in you, now cream has gone away?
     .     .  Whey.
  This way? You'll show me round? Oh, happy day!

It's 8:15. Where should she face? (Still to ask: n e se s sw w nw up down)
> e

East: the bucket, 3 wingbeats off
  Now that the milk churn offers tours, I ought
  To give the poor old bucket further thought.
  You hold a gallon still, or more? Unless...
     .     .     .  Less.
  And less is more! A thinker, I should guess.
  What have you got in there? Now, do respond.
     .     .     .  Pond.
  A country seat! With lawns, no doubt, beyond.

It's 8:30. Where should she face? (Still to ask: n se s sw w nw up down)
> w

West: the woodpile, 5 wingbeats off
  A little west, the woodpile, I recall,
  Stood stacked against the cold, and that was all.
  Dear woodpile, what's become of you? Remember?
     .     .     .     .     .  _____.
  He's quiet. He was quiet in November.
  And which way did you leave? They say you flew.
     .     .     .     .     .  ____.
  He's rising in the world. I always knew.
(If you can hear a missing word, type it. "hint" helps, and "tell" tells her.)

It's 8:45. Where should she face? (Still to ask: n se s sw nw up down)
> flue
"Flue." You heard it too. One more, and you could tell her.

It's 8:45. Where should she face? (Still to ask: n se s sw nw up down)
> ember
"Ember." You heard it too. Now "tell" her about the woodpile, or let her hope.

It's 8:45. Where should she face? (Still to ask: n se s sw nw up down)
> n

North: the ladder, 6 wingbeats off
  Due north of me, the ladder, in repose,
  Leaned, thinking of the loft. I tune my nose.
  What did the neighbour want, who came alone?
     .     .     .     .     .     .  ____.
  He's gone to have a climb, all on his own.
  Dear ladder, you are there? I'm not mistaken?
     .     .     .     .     .     .  _____.
  He's lying down, and difficult to waken.

It's 9:00. Where should she face? (Still to ask: se s sw nw up down)
> taken
"Taken." You heard it too. One more, and you could tell her.

It's 9:00. Where should she face? (Still to ask: se s sw nw up down)
> loan
"Loan." You heard it too. Now "tell" her about the ladder, or let her hope.

It's 9:00. Where should she face? (Still to ask: se s sw nw up down)
> up

Up: the barn owl, 7 wingbeats off
  Above my feet, the barn owl, says my chart,
  Sat swivelling her head. I'll make a start.
  Dear barn owl, how's your perch? Now, don't despair.
     .     .     .     .     .     .     .  _____.
  She flies so softly, on the midnight air.
  You wouldn't go? You'd stay with us, unmoved?
     .     .     .     .     .     .     .  _____.
  No hoot at all. Her manners have improved.

It's 9:15. Where should she face? (Still to ask: se s sw nw down)
> spare
"Spare." You heard it too. One more, and you could tell her.

It's 9:15. Where should she face? (Still to ask: se s sw nw down)
> moved
"Moved." You heard it too. Now "tell" her about the barn owl, or let her hope.

It's 9:15. Where should she face? (Still to ask: se s sw nw down)
> tell w

You tell her about the woodpile
  The woodpile's burnt? The oak, the ash, the beech?
  I'd like a moment, please, before my speech.
  I thought the winter mild, and never guessed
  That it was him. He always did his best.

It's 9:30. Where should she face? (Still to ask: se s sw nw down)
> tell her

You tell her about the barn owl
  The barn owl's moved? She might have left a note.
  She used to look at me, and clear her throat.
  She ate my aunt, of course. But still, you know,
  One doesn't like to see a neighbour go.

It's 9:45. Where should she face? (Still to ask: se s sw nw down)
> tell ladder

You tell her about the ladder
  The ladder's gone next door? Then that is that.
  They've had our rake for years, and Grandpa's hat.
  I never had to climb him, having wings,
  But it was nice that someone leaned on things.

It's 10:00. Where should she face? (Still to ask: se s sw nw down)
> map

  nw tomcat?             n (ladder)           ne milk churn
   w (woodpile)            /\oo/\              e bucket
  sw scarecrow?          s grindstone?        se lantern?
  up (barn owl)       down puddle?

It's 10:00. Where should she face? (Still to ask: se s sw nw down)
> dawn

(Missing words heard: 6 of 6. Things that she knows have gone: 3 of 3.)

Dawn: her map
  The slates go grey. I hang, and clear my nose,
  And here's my map, so far as mapping goes.

  Due north of me, two dents, and nothing more.
  The ladder is on loan, and lives next door.
  North-east of me, a shoulder, round and cold.
  The milk churn has a yacht, or so I'm told.

  Towards the east, a drip, a tinny ring.
  The bucket is a sage, the lucky thing.
  South-east of here, the lantern, so I think.
  I've done that bit in pencil, not in ink.

  Away down south, the grindstone, in the dark.
  I've put a very tiny question mark.
  South-west of me, the scarecrow, safe and sound.
  At least, it was, when last I fluttered round.

  A little west, some bark, a patch of dust.
  The woodpile kept us warm, as woodpiles must.
  North-west of here, the tomcat, I expect.
  I'll send a card, to pardon my neglect.

  Above my feet, a feather on a beam.
  The barn owl's moved. I rather miss her scream.
  Below my ears, the puddle, I presume.
  I never asked, but I have left it room.

  That is my map. It's sadder, but it's true.
  What have you left, old barn, now friends are few?
     .     .     .     .     .  You.
