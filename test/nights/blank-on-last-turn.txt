$ barn --seed 2 --quick
WHAT THE BARN SAID BACK (seed 2)

Dusk
  It's dusk, and spring, and time that I arose.
  I smooth my whiskers, and I blow my nose.
  What did the blizzards do to all your store?
     .     .     .     .     .  Tore.
  A tour! You'll give me one? Of every floor?
  And how's the farm, dear barn? Is business growing?
     .     .     .     .     .  Owing.
  It's owing all to me? That's well worth knowing.

The barn, as she left it last autumn:

  nw tomcat?             n ladder?            ne milk churn?
   w woodpile?             /\oo/\              e bucket?
  sw scarecrow?          s grindstone?        se lantern?
  up barn owl?        down puddle?

Type where she should face: n, ne, e, se, s, sw, w, nw, up or down.
Left, right, behind, again and the name of a thing work too.
Enter lets her choose. "map" shows the barn, and "dawn" ends the night.

It's 8:00. Where should she face? (Still to ask: n ne e se s sw w nw up down)
> down

Down: the puddle, 1 wingbeat off
  Below my ears, the puddle, close at hand,
  Lay looking at the roof, I understand.
  Dear puddle, how was winter? Was it nice?
     .  Ice.
  An ice! Vanilla? Oh, do name your price.
  What do you dream of being, with devotion?
     .  Ocean.
  A notion! Do go on. I'll put the motion.

It's 8:15. Where should she face? (Still to ask: n ne e se s sw w nw up)
> down

Down: the puddle, 1 wingbeat off
  The puddle has a plan! One can't ignore
  A friend like that. I turn, and ask some more.
  How deep you are! A fathom, at a pinch?
     .  Inch.
  Give you an inch, you'll take a mile. A cinch!
  Who lives in you? A mermaid? I'll approach.
     .  Roach.
  A brooch! For me? And coming by the coach?

It's 8:30. Where should she face? (Still to ask: n ne e se s sw w nw up)
> down

Down: the puddle, 1 wingbeat off
  I know the puddle's bought a brooch, but still
  I haven't, as to details, had my fill.
  What sort of waves have you? A double? Triple?
     .  Ripple.
  With raspberries! And have you got a tipple?
  You're sweet and clear, and good enough to drink?
     .  Ink.
  In ink! Your memoirs! I'm in those, I think.

It's 8:45. Where should she face? (Still to ask: n ne e se s sw w nw up)
> down

Down: the puddle, 1 wingbeat off
  The puddle's writing books, I'm proud to know.
  I'll just go back and say one more hello.
  You're from a mountain spring. I need no proof.
     .  Roof.
  From up above! No wonder you're aloof.

It's 9:00. Where should she face? (Still to ask: n ne e se s sw w nw up)
> down

Down: the puddle, 1 wingbeat off
  I pass the puddle with a how-d'you-do.
  The puddle's heaven-sent. That's nothing new.

It's 9:15. Where should she face? (Still to ask: n ne e se s sw w nw up)
> down

Down: the puddle, 1 wingbeat off
  The puddle and myself have said our say.
  The puddle's heaven-sent. Hip hip hooray!

It's 9:30. Where should she face? (Still to ask: n ne e se s sw w nw up)
> down

Down: the puddle, 1 wingbeat off
  I've asked the puddle all a lady can.
  The puddle's heaven-sent. It's on my plan.

It's 9:45. Where should she face? (Still to ask: n ne e se s sw w nw up)
> down

Down: the puddle, 1 wingbeat off
  I've asked the puddle all a lady can.
  The puddle's heaven-sent. It's on my plan.

It's 10:00. Where should she face? (Still to ask: n ne e se s sw w nw up)
> down

Down: the puddle, 1 wingbeat off
  I pass the puddle with a how-d'you-do.
  The puddle's heaven-sent. That's nothing new.

It's 10:15. Where should she face? (Still to ask: n ne e se s sw w nw up)
> down

Down: the puddle, 1 wingbeat off
  The puddle and myself have said our say.
  The puddle's heaven-sent. Hip hip hooray!

It's 10:30. Where should she face? (Still to ask: n ne e se s sw w nw up)
> down

Down: the puddle, 1 wingbeat off
  The puddle and myself have said our say.
  The puddle's heaven-sent. Hip hip hooray!

It's 10:45. Where should she face? (Still to ask: n ne e se s sw w nw up)
> down

Down: the puddle, 1 wingbeat off
  I pass the puddle with a how-d'you-do.
  The puddle's heaven-sent. That's nothing new.

It's 11:00. Where should she face? (Still to ask: n ne e se s sw w nw up)
> down

Down: the puddle, 1 wingbeat off
  I've asked the puddle all a lady can.
  The puddle's heaven-sent. It's on my plan.

It's 11:15. Where should she face? (Still to ask: n ne e se s sw w nw up)
> down

Down: the puddle, 1 wingbeat off
  The puddle and myself have said our say.
  The puddle's heaven-sent. Hip hip hooray!

It's 11:30. Where should she face? (Still to ask: n ne e se s sw w nw up)
> down

Down: the puddle, 1 wingbeat off
  I pass the puddle with a how-d'you-do.
  The puddle's heaven-sent. That's nothing new.

It's 11:45. Where should she face? (Still to ask: n ne e se s sw w nw up)
> down

Down: the puddle, 1 wingbeat off
  I've asked the puddle all a lady can.
  The puddle's heaven-sent. It's on my plan.

It's 12:00. Where should she face? (Still to ask: n ne e se s sw w nw up)
> down

Down: the puddle, 1 wingbeat off
  I pass the puddle with a how-d'you-do.
  The puddle's heaven-sent. That's nothing new.

It's 12:15. Where should she face? (Still to ask: n ne e se s sw w nw up)
> down

Down: the puddle, 1 wingbeat off
  I've asked the puddle all a lady can.
  The puddle's heaven-sent. It's on my plan.

It's 12:30. Where should she face? (Still to ask: n ne e se s sw w nw up)
> down

Down: the puddle, 1 wingbeat off
  The puddle and myself have said our say.
  The puddle's heaven-sent. Hip hip hooray!

It's 12:45. Where should she face? (Still to ask: n ne e se s sw w nw up)
> down

Down: the puddle, 1 wingbeat off
  The puddle and myself have said our say.
  The puddle's heaven-sent. Hip hip hooray!

It's 1:00. Where should she face? (Still to ask: n ne e se s sw w nw up)
> down

Down: the puddle, 1 wingbeat off
  I pass the puddle with a how-d'you-do.
  The puddle's heaven-sent. That's nothing new.

It's 1:15. Where should she face? (Still to ask: n ne e se s sw w nw up)
> down

Down: the puddle, 1 wingbeat off
  I've asked the puddle all a lady can.
  The puddle's heaven-sent. It's on my plan.

It's 1:30. Where should she face? (Still to ask: n ne e se s sw w nw up)
> down

Down: the puddle, 1 wingbeat off
  The puddle and myself have said our say.
  The puddle's heaven-sent. Hip hip hooray!

It's 1:45. Where should she face? (Still to ask: n ne e se s sw w nw up)
> down

Down: the puddle, 1 wingbeat off
  I pass the puddle with a how-d'you-do.
  The puddle's heaven-sent. That's nothing new.

It's 2:00. Where should she face? (Still to ask: n ne e se s sw w nw up)
> down

Down: the puddle, 1 wingbeat off
  I've asked the puddle all a lady can.
  The puddle's heaven-sent. It's on my plan.

It's 2:15. Where should she face? (Still to ask: n ne e se s sw w nw up)
> down

Down: the puddle, 1 wingbeat off
  The puddle and myself have said our say.
  The puddle's heaven-sent. Hip hip hooray!

It's 2:30. Where should she face? (Still to ask: n ne e se s sw w nw up)
> down

Down: the puddle, 1 wingbeat off
  I pass the puddle with a how-d'you-do.
  The puddle's heaven-sent. That's nothing new.

It's 2:45. Where should she face? (Still to ask: n ne e se s sw w nw up)
> down

Down: the puddle, 1 wingbeat off
  I've asked the puddle all a lady can.
  The puddle's heaven-sent. It's on my plan.

It's 3:00. Where should she face? (Still to ask: n ne e se s sw w nw up)
> down

Down: the puddle, 1 wingbeat off
  I pass the puddle with a how-d'you-do.
  The puddle's heaven-sent. That's nothing new.

It's 3:15. Where should she face? (Still to ask: n ne e se s sw w nw up)
> down

Down: the puddle, 1 wingbeat off
  I've asked the puddle all a lady can.
  The puddle's heaven-sent. It's on my plan.

It's 3:30. Where should she face? (Still to ask: n ne e se s sw w nw up)
> down

Down: the puddle, 1 wingbeat off
  The puddle and myself have said our say.
  The puddle's heaven-sent. Hip hip hooray!

It's 3:45. Where should she face? (Still to ask: n ne e se s sw w nw up)
> down

Down: the puddle, 1 wingbeat off
  I've asked the puddle all a lady can.
  The puddle's heaven-sent. It's on my plan.

It's 4:00. Where should she face? (Still to ask: n ne e se s sw w nw up)
> down

Down: the puddle, 1 wingbeat off
  I pass the puddle with a how-d'you-do.
  The puddle's heaven-sent. That's nothing new.

It's 4:15. Where should she face? (Still to ask: n ne e se s sw w nw up)
> down

Down: the puddle, 1 wingbeat off
  The puddle and myself have said our say.
  The puddle's heaven-sent. Hip hip hooray!

It's 4:30. Where should she face? (Still to ask: n ne e se s sw w nw up)
> down

Down: the puddle, 1 wingbeat off
  I pass the puddle with a how-d'you-do.
  The puddle's heaven-sent. That's nothing new.

It's 4:45. Where should she face? (Still to ask: n ne e se s sw w nw up)
> down

Down: the puddle, 1 wingbeat off
  I've asked the puddle all a lady can.
  The puddle's heaven-sent. It's on my plan.

It's 5:00. Where should she face? (Still to ask: n ne e se s sw w nw up)
> down

Down: the puddle, 1 wingbeat off
  The puddle and myself have said our say.
  The puddle's heaven-sent. Hip hip hooray!

It's 5:15. Where should she face? (Still to ask: n ne e se s sw w nw up)
> down

Down: the puddle, 1 wingbeat off
  I've asked the puddle all a lady can.
  The puddle's heaven-sent. It's on my plan.

It's 5:30. Where should she face? (Still to ask: n ne e se s sw w nw up)
> down

Down: the puddle, 1 wingbeat off
  I pass the puddle with a how-d'you-do.
  The puddle's heaven-sent. That's nothing new.

(There's time for just one more turn.)
It's 5:45. Where should she face? (Still to ask: n ne e se s sw w nw up)
> w

West: the woodpile, 5 wingbeats off
  A little west, the woodpile, late last year,
  Stood stacked against the cold, the poor old dear.
  Dear woodpile, what's become of you? Remember?
     .     .     .     .     .  _____.
  He's quiet. He was quiet in November.
  To what, this bitter year, did you aspire?
     .     .     .     .     .  ____.
  He doesn't say. He's gone to join a choir.

(Missing words heard: 0 of 2. Things that she knows have gone: 0 of 3.)

Dawn: her map
  A crack of day has got beneath the door.
  I'll say my map, and then I'll say no more.

  Due north of me, the ladder, like as not.
  I meant to call, but, really, I forgot.
  North-east of me, the milk churn, as before.
  I took it all on trust, and asked no more.

  Towards the east, the bucket, at a guess,
  And, if I'd asked, it would have told me yes.
  South-east of here, the lantern, I presume.
  I never asked, but I have left it room.

  Away down south, the grindstone, I should say.
  It's not the sort of thing that goes away.
  South-west of me, the scarecrow, so I think.
  I've done that bit in pencil, not in ink.

  A little west, I've drawn a dotted line.
  The woodpile's joined a choir, so that's all fine.
  North-west of here, the tomcat, I expect.
  I'll send a card, to pardon my neglect.

  Above my feet, the barn owl, never fear.
  I've copied it, and hope it's really here.
  Below my ears, a yard of fallen sky.
  The puddle's writing books. I wonder why.

  And that's the barn, as I have heard tonight.
  How did I do? The sky is getting bright.
     .     .     .     .     .  Right.
> flue
