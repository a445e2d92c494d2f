$ barn --seed 2 --quick
WHAT THE BARN SAID BACK (seed 2)

Dusk
  It's dusk, and spring, and time that I arose.
  I smooth my whiskers, and I blow my nose.
  What did the blizzards do to all your store?
     .     .     .     .     .  Tore.
  A tour! You'll give me one? Of every floor?
  And how's the farm, dear barn? Is business growing?
     .     .     .     .     .  Owing.
  It's owing all to me? That's well worth knowing.

The barn, as she left it last autumn:

  nw tomcat?             n ladder?            ne milk churn?
   w woodpile?             /\oo/\              e bucket?
  sw scarecrow?          s grindstone?        se lantern?
  up barn owl?        down puddle?

Type where she should face: n, ne, e, se, s, sw, w, nw, up or down.
Left, right, behind, again and the name of a thing work too.
Enter lets her choose. "map" shows the barn, and "dawn" ends the night.

It's 8:00. Where should she face? (Still to ask: n ne e se s sw w nw up down)
> m

  nw tomcat?             n ladder?            ne milk churn?
   w woodpile?             /\oo/\              e bucket?
  sw scarecrow?          s grindstone?        se lantern?
  up barn owl?        down puddle?

It's 8:00. Where should she face? (Still to ask: n ne e se s sw w nw up down)
> h

Type where she should face: n, ne, e, se, s, sw, w, nw, up or down.
Left, right, behind, again and the name of a thing work too.
Enter lets her choose. "map" shows the barn, and "dawn" ends the night.

It's 8:00. Where should she face? (Still to ask: n ne e se s sw w nw up down)
> ?

Type where she should face: n, ne, e, se, s, sw, w, nw, up or down.
Left, right, behind, again and the name of a thing work too.
Enter lets her choose. "map" shows the barn, and "dawn" ends the night.

It's 8:00. Where should she face? (Still to ask: n ne e se s sw w nw up down)
> ahead

North: the ladder, 6 wingbeats off
  Due north of me, the ladder, dear to me.
  I'll ask some others first, and then we'll see.
(She wants to hear a few more echoes before she calls there.)

It's 8:15. Where should she face? (Still to ask: n ne e se s sw w nw up down)
> round

South: the grindstone, 8 wingbeats off
  Away down south, the grindstone, if I'm right,
  Stood waiting for a nose, by day and night.
  Dear grindstone, where d'you go? You cover ground?
     .     .     .     .     .     .     .     .  Round.
  Right round the world! And came home safe and sound.
  You're good as new, or so I could have sworn.
     .     .     .     .     .     .     .     .  Worn.
  You're being worn! A fashion has been born.

It's 8:30. Where should she face? (Still to ask: n ne e se sw w nw up down)
> around

North: the ladder, 6 wingbeats off
  Due north of me, the ladder. Now I'm shy.
  I'll warm my nose on others, then I'll try.
(She wants to hear a few more echoes before she calls there.)

It's 8:45. Where should she face? (Still to ask: n ne e se sw w nw up down)
> back

South: the grindstone, 8 wingbeats off
  The grindstone's all the rage. It told me so.
  And so, away down south, once more I go.
  You're never cross. I never hear you grumble.
     .     .     .     .     .     .     .     .  Rumble.
  You're hungry! Shall I send for apple crumble?
  What would you like, for years of such suspension?
     .     .     .     .     .     .     .     .  Pension.
  A penthouse! With a view too good to mention.

It's 9:00. Where should she face? (Still to ask: n ne e se sw w nw up down)
> above

Up: the barn owl, 7 wingbeats off
  Above my feet, the barn owl, late last year,
  Sat swivelling her head. I cock an ear.
  Dear barn owl, how's your perch? Now, don't despair.
     .     .     .     .     .     .     .  _____.
  She flies so softly, on the midnight air.
  You wouldn't go? You'd stay with us, unmoved?
     .     .     .     .     .     .     .  _____.
  No hoot at all. Her manners have improved.
(If you can hear a missing word, type it. "hint" helps, and "tell" tells her.)

It's 9:15. Where should she face? (Still to ask: n ne e se sw w nw down)
> below

Down: the puddle, 1 wingbeat off
  I hear the barn owl's hushed her wings. Who knows
  What news the puddle has? I tune my nose.
  Dear puddle, how was winter? Was it nice?
     .  Ice.
  An ice! Vanilla? Oh, do name your price.
  How deep you are! A fathom, at a pinch?
     .  Inch.
  Give you an inch, you'll take a mile. A cinch!

It's 9:30. Where should she face? (Still to ask: n ne e se sw w nw)
> u

Up: the barn owl, 7 wingbeats off
  I listen for the barn owl, all the same.
  The barn owl's grown polite. It's not to blame.

It's 9:45. Where should she face? (Still to ask: n ne e se sw w nw)
> d

Down: the puddle, 1 wingbeat off
  I know the puddle's going far, but still
  I haven't, as to details, had my fill.
  You're from a mountain spring. I need no proof.
     .  Roof.
  From up above! No wonder you're aloof.
  What do you dream of being, with devotion?
     .  Ocean.
  A notion! Do go on. I'll put the motion.

It's 10:00. Where should she face? (Still to ask: n ne e se sw w nw)
> ask the bucket

East: the bucket, 3 wingbeats off
  Towards the east, the bucket, says my chart,
  Sat catching all the drips. I'll make a start.
  What's that I hear, tip-tapping on your brain?
     .     .     .  Rain.
  You reign! Your Highness! Long may you remain.
  The grindstone's all the rage, and that's no hoax.
     .     .     .  Hoax.
  The oaks have heard? They are such nosy folks.

It's 10:15. Where should she face? (Still to ask: n ne se sw w nw)
> sleep

(Missing words heard: 0 of 2. Things that she knows have gone: 0 of 3.)

Dawn: her map
  The slates go grey. I hang, and clear my nose,
  And here's my map, so far as mapping goes.

  Due north of me, the ladder, like as not.
  I meant to call, but, really, I forgot.
  North-east of me, the milk churn, I expect.
  I'll send a card, to pardon my neglect.

  Towards the east, a drip, a tinny ring.
  The bucket is a king, the lucky thing.
  South-east of here, the lantern, as before.
  I took it all on trust, and asked no more.

  Away down south, a round and gritty face.
  The grindstone's moving up, with perfect grace.
  South-west of me, the scarecrow, I presume.
  I never asked, but I have left it room.

  A little west, the woodpile, so I think.
  I've done that bit in pencil, not in ink.
  North-west of here, the tomcat, I should say.
  It's not the sort of thing that goes away.

  Above my feet, I've drawn a dotted line.
  The barn owl's grown polite, so that's all fine.
  Below my ears, a yard of fallen sky.
  The puddle has a plan. I wonder why.

  My map is done, and there's no more to tell.
  How goes it, barn, with all who in you dwell?
     .     .     .     .     .  Well.
> n
