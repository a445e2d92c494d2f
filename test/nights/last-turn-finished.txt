$ barn --seed 2 --quick
WHAT THE BARN SAID BACK (seed 2)

Dusk
  It's dusk, and spring, and time that I arose.
  I smooth my whiskers, and I blow my nose.
  What did the blizzards do to all your store?
     .     .     .     .     .  Tore.
  A tour! You'll give me one? Of every floor?
  And how's the farm, dear barn? Is business growing?
     .     .     .     .     .  Owing.
  It's owing all to me? That's well worth knowing.

The barn, as she left it last autumn:

  nw tomcat?             n ladder?            ne milk churn?
   w woodpile?             /\oo/\              e bucket?
  sw scarecrow?          s grindstone?        se lantern?
  up barn owl?        down puddle?

Type where she should face: n, ne, e, se, s, sw, w, nw, up or down.
Left, right, behind, again and the name of a thing work too.
Enter lets her choose. "map" shows the barn, and "dawn" ends the night.

It's 8:00. Where should she face? (Still to ask: n ne e se s sw w nw up down)
>

North-east: the milk churn, 2 wingbeats off
  North-east of me, the milk churn, close at hand,
  Stood cool and very grand, I understand.
  Dear milk churn, what's the thing that makes you shudder?
     .     .  Udder.
  You're going boating? Yes, you'll want a rudder.
  What's left in you, now cream has gone away?
     .     .  Whey.
  This way? You'll show me round? Oh, happy day!

It's 8:15. Where should she face? (Still to ask: n e se s sw w nw up down)
>

East: the bucket, 3 wingbeats off
  Now that the milk churn offers tours, I ought
  To give the poor old bucket further thought.
  You hold a gallon still, or more? Unless...
     .     .     .  Less.
  And less is more! A thinker, I should guess.
  What have you got in there? Now, do respond.
     .     .     .  Pond.
  A country seat! With lawns, no doubt, beyond.

It's 8:30. Where should she face? (Still to ask: n se s sw w nw up down)
>

South-east: the lantern, 4 wingbeats off
  South-east of here, the lantern, late last year,
  Hung blinking on its nail. I cock an ear.
  What do you never get, for all your toil?
     .     .     .     .  Oil.
  In oils! A portrait! Mind it doesn't spoil.
  The bucket owns a lake. But there, I prattle.
     .     .     .     .  Rattle.
  A rattle! There's a baby! Tell the cattle!

It's 8:45. Where should she face? (Still to ask: n s sw w nw up down)
>

South: the grindstone, 8 wingbeats off
  I hear the lantern paints in oils. Who knows
  What news the grindstone has? I tune my nose.
  What would you like, for years of such suspension?
     .     .     .     .     .     .     .     .  Pension.
  A penthouse! With a view too good to mention.
  You're good as new, or so I could have sworn.
     .     .     .     .     .     .     .     .  Worn.
  You're being worn! A fashion has been born.

It's 9:00. Where should she face? (Still to ask: n sw w nw up down)
>

South-west: the scarecrow, 9 wingbeats off
  South-west of me, the scarecrow, far away,
  Stood wintering indoors. I hum that way.
  What do you do with fledglings that you scare?
     .     .     .     .     .     .     .     .     .  Care.
  Care of the Barn! I'll send your letters there.
  The milk churn has a yacht; on that, rely.
     .     .     .     .     .     .     .     .     .  Lie.
  Lie down? You're overcome! And so was I.

It's 9:15. Where should she face? (Still to ask: n w nw up down)
>

West: the woodpile, 5 wingbeats off
  A little west, the woodpile, I recall,
  Stood stacked against the cold. I think I'll call.
  Dear woodpile, what's become of you? Remember?
     .     .     .     .     .  _____.
  He's quiet. He was quiet in November.
  And which way did you leave? They say you flew.
     .     .     .     .     .  ____.
  He's rising in the world. I always knew.
(If you can hear a missing word, type it. "hint" helps, and "tell" tells her.)

It's 9:30. Where should she face? (Still to ask: n nw up down)
>

North-west: the tomcat, 10 wingbeats off
  North-west of here, the tomcat, at the back,
  Lay folded on a sack. My voice may crack.
  What's on your whiskers? Tell me, or I'll scream.
     .     .     .     .     .     .     .     .     .     .  Cream.
  For shaving! You're a dandy, it would seem.
  The scarecrow gets the post. I've such quick wit!
     .     .     .     .     .     .     .     .     .     .  Quit.
  Yes, quite! You do agree with every bit.

It's 9:45. Where should she face? (Still to ask: n up down)
>

Up: the barn owl, 7 wingbeats off
  Above my feet, the barn owl, in repose,
  Sat swivelling her head, before it froze.
  Dear barn owl, how's your perch? Now, don't despair.
     .     .     .     .     .     .     .  _____.
  She flies so softly, on the midnight air.
  You wouldn't go? You'd stay with us, unmoved?
     .     .     .     .     .     .     .  _____.
  No hoot at all. Her manners have improved.

It's 10:00. Where should she face? (Still to ask: n down)
>

Down: the puddle, 1 wingbeat off
  The grindstone's moving up. If that is so,
  The puddle will be simply wild to know.
  How deep you are! A fathom, at a pinch?
     .  Inch.
  Give you an inch, you'll take a mile. A cinch!
  Who lives in you? A mermaid? I'll approach.
     .  Roach.
  A brooch! For me? And coming by the coach?

It's 10:15. Where should she face? (Still to ask: n)
>

North: the ladder, 6 wingbeats off
  Due north of me, the ladder, says my chart,
  Leaned, thinking of the loft. I'll make a start.
  Dear ladder, you are there? I'm not mistaken?
     .     .     .     .     .     .  _____.
  He's lying down, and difficult to waken.
  What did the neighbour want, who came alone?
     .     .     .     .     .     .  ____.
  He's gone to have a climb, all on his own.

It's 10:30. Her map is finished. Press Enter for dawn, or ask something again.
> ember
"Ember." You heard it too. One more, and you could tell her.

It's 10:30. Her map is finished. Press Enter for dawn, or ask something again.
> flue
"Flue." You heard it too. Now "tell" her about the woodpile, or let her hope.

It's 10:30. Her map is finished. Press Enter for dawn, or ask something again.
> e

East: the bucket, 3 wingbeats off
  The bucket owns a lake, I'm proud to know.
  I'll just go back and say one more hello.
  What can you do, dear, if you have no spout?
     .     .     .  Pout.
  To blow a kiss! I know what that's about.
  What's that I hear, tip-tapping on your brain?
     .     .     .  Rain.
  You reign! Your Highness! Long may you remain.

It's 10:45. Her map is finished. Press Enter for dawn, or ask something again.
> e

East: the bucket, 3 wingbeats off
  The bucket is a king. It told me so.
  And so, towards the east, once more I go.
  You've wintered well? You're watertight and whole?
     .     .     .  Hole.
  Quite whole! I thought so. There's a happy soul.
  How does it feel, to be so full of swill?
     .     .     .  Ill.
  A hill! You're going up with Jack and Jill!

It's 11:00. Her map is finished. Press Enter for dawn, or ask something again.
> e

East: the bucket, 3 wingbeats off
  I know the bucket's friends with Jill, but still
  I haven't, as to details, had my fill.
  Dear bucket, you are looking very sleek.
     .     .     .  Leak.
  A leek! You're Welsh! I knew, to hear you speak.

It's 11:15. Her map is finished. Press Enter for dawn, or ask something again.
> e

East: the bucket, 3 wingbeats off
  The bucket and myself have said our say.
  The bucket comes from Wales. Hip hip hooray!

It's 11:30. Her map is finished. Press Enter for dawn, or ask something again.
> e

East: the bucket, 3 wingbeats off
  I've asked the bucket all a lady can.
  The bucket comes from Wales. It's on my plan.

It's 11:45. Her map is finished. Press Enter for dawn, or ask something again.
> e

East: the bucket, 3 wingbeats off
  I pass the bucket with a how-d'you-do.
  The bucket comes from Wales. That's nothing new.

It's 12:00. Her map is finished. Press Enter for dawn, or ask something again.
> e

East: the bucket, 3 wingbeats off
  I've asked the bucket all a lady can.
  The bucket comes from Wales. It's on my plan.

It's 12:15. Her map is finished. Press Enter for dawn, or ask something again.
> e

East: the bucket, 3 wingbeats off
  The bucket and myself have said our say.
  The bucket comes from Wales. Hip hip hooray!

It's 12:30. Her map is finished. Press Enter for dawn, or ask something again.
> e

East: the bucket, 3 wingbeats off
  I pass the bucket with a how-d'you-do.
  The bucket comes from Wales. That's nothing new.

It's 12:45. Her map is finished. Press Enter for dawn, or ask something again.
> e

East: the bucket, 3 wingbeats off
  The bucket and myself have said our say.
  The bucket comes from Wales. Hip hip hooray!

It's 1:00. Her map is finished. Press Enter for dawn, or ask something again.
> e

East: the bucket, 3 wingbeats off
  I've asked the bucket all a lady can.
  The bucket comes from Wales. It's on my plan.

It's 1:15. Her map is finished. Press Enter for dawn, or ask something again.
> e

East: the bucket, 3 wingbeats off
  I pass the bucket with a how-d'you-do.
  The bucket comes from Wales. That's nothing new.

It's 1:30. Her map is finished. Press Enter for dawn, or ask something again.
> e

East: the bucket, 3 wingbeats off
  I pass the bucket with a how-d'you-do.
  The bucket comes from Wales. That's nothing new.

It's 1:45. Her map is finished. Press Enter for dawn, or ask something again.
> e

East: the bucket, 3 wingbeats off
  I've asked the bucket all a lady can.
  The bucket comes from Wales. It's on my plan.

It's 2:00. Her map is finished. Press Enter for dawn, or ask something again.
> e

East: the bucket, 3 wingbeats off
  The bucket and myself have said our say.
  The bucket comes from Wales. Hip hip hooray!

It's 2:15. Her map is finished. Press Enter for dawn, or ask something again.
> e

East: the bucket, 3 wingbeats off
  I pass the bucket with a how-d'you-do.
  The bucket comes from Wales. That's nothing new.

It's 2:30. Her map is finished. Press Enter for dawn, or ask something again.
> e

East: the bucket, 3 wingbeats off
  I've asked the bucket all a lady can.
  The bucket comes from Wales. It's on my plan.

It's 2:45. Her map is finished. Press Enter for dawn, or ask something again.
> e

East: the bucket, 3 wingbeats off
  The bucket and myself have said our say.
  The bucket comes from Wales. Hip hip hooray!

It's 3:00. Her map is finished. Press Enter for dawn, or ask something again.
> e

East: the bucket, 3 wingbeats off
  I pass the bucket with a how-d'you-do.
  The bucket comes from Wales. That's nothing new.

It's 3:15. Her map is finished. Press Enter for dawn, or ask something again.
> e

East: the bucket, 3 wingbeats off
  The bucket and myself have said our say.
  The bucket comes from Wales. Hip hip hooray!

It's 3:30. Her map is finished. Press Enter for dawn, or ask something again.
> e

East: the bucket, 3 wingbeats off
  I've asked the bucket all a lady can.
  The bucket comes from Wales. It's on my plan.

It's 3:45. Her map is finished. Press Enter for dawn, or ask something again.
> e

East: the bucket, 3 wingbeats off
  I pass the bucket with a how-d'you-do.
  The bucket comes from Wales. That's nothing new.

It's 4:00. Her map is finished. Press Enter for dawn, or ask something again.
> e

East: the bucket, 3 wingbeats off
  The bucket and myself have said our say.
  The bucket comes from Wales. Hip hip hooray!

It's 4:15. Her map is finished. Press Enter for dawn, or ask something again.
> e

East: the bucket, 3 wingbeats off
  I've asked the bucket all a lady can.
  The bucket comes from Wales. It's on my plan.

It's 4:30. Her map is finished. Press Enter for dawn, or ask something again.
> e

East: the bucket, 3 wingbeats off
  I pass the bucket with a how-d'you-do.
  The bucket comes from Wales. That's nothing new.

It's 4:45. Her map is finished. Press Enter for dawn, or ask something again.
> e

East: the bucket, 3 wingbeats off
  I've asked the bucket all a lady can.
  The bucket comes from Wales. It's on my plan.

It's 5:00. Her map is finished. Press Enter for dawn, or ask something again.
> e

East: the bucket, 3 wingbeats off
  The bucket and myself have said our say.
  The bucket comes from Wales. Hip hip hooray!

It's 5:15. Her map is finished. Press Enter for dawn, or ask something again.
> e

East: the bucket, 3 wingbeats off
  I pass the bucket with a how-d'you-do.
  The bucket comes from Wales. That's nothing new.

It's 5:30. Her map is finished. Press Enter for dawn, or ask something again.
> e

East: the bucket, 3 wingbeats off
  The bucket and myself have said our say.
  The bucket comes from Wales. Hip hip hooray!

(There's time for just one more turn.)
It's 5:45. Her map is finished. Press Enter for dawn, or ask something again.
> hint w
No blank is waiting at the woodpile.
(Face the woodpile for a new blank.)

(There's time for just one more turn.)
It's 5:45. Her map is finished. Press Enter for dawn, or ask something again.
> tell

You tell her about the woodpile
  The woodpile's burnt? The oak, the ash, the beech?
  I'd like a moment, please, before my speech.
  I thought the winter mild, and never guessed
  That it was him. He always did his best.

(Missing words heard: 2 of 6. Things that she knows have gone: 1 of 3.)

Dawn: her map
  The east turns pink, and I am upside down:
  The very pose for poets of renown.

  Due north of me, a yard or two of air.
  The ladder's up a tree. I've marked it there.
  North-east of me, a shoulder, round and cold.
  The milk churn offers tours, or so I'm told.

  Towards the east, a drip, a tinny ring.
  The bucket is a king, the lucky thing.
  South-east of here, a small, unlighted moon.
  The lantern paints in oils, and none too soon.

  Away down south, a round and gritty face.
  The grindstone's all the rage, with perfect grace.
  South-west of me, a hat, and arms held out.
  The scarecrow gets the post, I have no doubt.

  A little west, some bark, a patch of dust.
  The woodpile kept us warm, as woodpiles must.
  North-west of here, a softness, with a tail.
  The tomcat's had a shave. I'll spread the tale.

  Above my feet, my voice did not come back.
  The barn owl's hushed her wings. I'm keeping track.
  Below my ears, a yard of fallen sky.
  The puddle's going far. I wonder why.

  My map is done, and there's no more to tell.
  How goes it, barn, with all who in you dwell?
     .     .     .     .     .  Well.
