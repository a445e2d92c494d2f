$ barn --seed 2 --quick
WHAT THE BARN SAID BACK (seed 2)

Dusk
  It's dusk, and spring, and time that I arose.
  I smooth my whiskers, and I blow my nose.
  What did the blizzards do to all your store?
     .     .     .     .     .  Tore.
  A tour! You'll give me one? Of every floor?
  And how's the farm, dear barn? Is business growing?
     .     .     .     .     .  Owing.
  It's owing all to me? That's well worth knowing.

The barn, as she left it last autumn:

  nw tomcat?             n ladder?            ne milk churn?
   w woodpile?             /\oo/\              e bucket?
  sw scarecrow?          s grindstone?        se lantern?
  up barn owl?        down puddle?

Type where she should face: n, ne, e, se, s, sw, w, nw, up or down.
Left, right, behind, again and the name of a thing work too.
Enter lets her choose. "map" shows the barn, and "dawn" ends the night.

It's 8:00. Where should she face? (Still to ask: n ne e se s sw w nw up down)
> hint
No blank is waiting for a word.

It's 8:00. Where should she face? (Still to ask: n ne e se s sw w nw up down)
> tell
You have nothing to tell her.

It's 8:00. Where should she face? (Still to ask: n ne e se s sw w nw up down)
> tell w
You have nothing to tell her.

It's 8:00. Where should she face? (Still to ask: n ne e se s sw w nw up down)
> tell ne
You have nothing to tell her.

It's 8:00. Where should she face? (Still to ask: n ne e se s sw w nw up down)
> ne

North-east: the milk churn, 2 wingbeats off
  North-east of me, the milk churn, close at hand,
  Stood cool and very grand, I understand.
  Dear milk churn, what's the thing that makes you shudder?
     .     .  Udder.
  You're going boating? Yes, you'll want a rudder.
  What's left in you, now cream has gone away?
     .     .  Whey.
  This way? You'll show me round? Oh, happy day!

It's 8:15. Where should she face? (Still to ask: n e se s sw w nw up down)
> e

East: the bucket, 3 wingbeats off
  Now that the milk churn offers tours, I ought
  To give the poor old bucket further thought.
  You hold a gallon still, or more? Unless...
     .     .     .  Less.
  And less is more! A thinker, I should guess.
  What have you got in there? Now, do respond.
     .     .     .  Pond.
  A country seat! With lawns, no doubt, beyond.

It's 8:30. Where should she face? (Still to ask: n se s sw w nw up down)
> w

West: the woodpile, 5 wingbeats off
  A little west, the woodpile, I recall,
  Stood stacked against the cold, and that was all.
  Dear woodpile, what's become of you? Remember?
     .     .     .     .     .  _____.
  He's quiet. He was quiet in November.
  And which way did you leave? They say you flew.
     .     .     .     .     .  ____.
  He's rising in the world. I always knew.
(If you can hear a missing word, type it. "hint" helps, and "tell" tells her.)

It's 8:45. Where should she face? (Still to ask: n se s sw nw up down)
> hint

The woodpile:
  Dear woodpile, what's become of you? Remember?  E____.
  And which way did you leave? They say you flew.  F___.

It's 8:45. Where should she face? (Still to ask: n se s sw nw up down)
> flew
"Flue." You heard it too. One more, and you could tell her.

It's 8:45. Where should she face? (Still to ask: n se s sw nw up down)
> flue
"Flue." You heard it too. One more, and you could tell her.

It's 8:45. Where should she face? (Still to ask: n se s sw nw up down)
> tell
You have nothing to tell her.

It's 8:45. Where should she face? (Still to ask: n se s sw nw up down)
> smoke
That's no direction, and no missing word. Try "hint" or "help".

It's 8:45. Where should she face? (Still to ask: n se s sw nw up down)
> hint

The woodpile:
  Dear woodpile, what's become of you? Remember?  E____.

It's 8:45. Where should she face? (Still to ask: n se s sw nw up down)
> ember
"Ember." You heard it too. Now "tell" her about the woodpile, or let her hope.

It's 8:45. Where should she face? (Still to ask: n se s sw nw up down)
> smoke
She begs your pardon. Try a direction, such as north, or "help".

It's 8:45. Where should she face? (Still to ask: n se s sw nw up down)
> hint
No blank is waiting for a word.

It's 8:45. Where should she face? (Still to ask: n se s sw nw up down)
> help

Type where she should face: n, ne, e, se, s, sw, w, nw, up or down.
Left, right, behind, again and the name of a thing work too.
Enter lets her choose. "map" shows the barn, and "dawn" ends the night.
(If you can hear a missing word, type it. "hint" helps, and "tell" tells her.)

It's 8:45. Where should she face? (Still to ask: n se s sw nw up down)
> dawn

(Missing words heard: 2 of 2. Things that she knows have gone: 0 of 3.)

Dawn: her map
  The blackbird's up. I fold my wings up tight,
  And say by heart the map I made tonight.

  Due north of me, the ladder, at a guess,
  And, if I'd asked, it would have told me yes.
  North-east of me, a shoulder, round and cold.
  The milk churn has a yacht, or so I'm told.

  Towards the east, a drip, a tinny ring.
  The bucket is a sage, the lucky thing.
  South-east of here, the lantern, I presume.
  I never asked, but I have left it room.

  Away down south, the grindstone, I should say.
  It's not the sort of thing that goes away.
  South-west of me, the scarecrow, I expect.
  I'll send a card, to pardon my neglect.

  A little west, I've drawn a dotted line.
  The woodpile's lying low, so that's all fine.
  North-west of here, the tomcat, never fear.
  I've copied it, and hope it's really here.

  Above my feet, the barn owl, like as not.
  I meant to call, but, really, I forgot.
  Below my ears, the puddle, so I think.
  I've done that bit in pencil, not in ink.

  That is my map, and I have done my best.
  What now, old barn, when I am all undressed?
     .     .     .     .     .  Rest.
