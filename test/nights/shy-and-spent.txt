$ barn --seed 2 --quick
WHAT THE BARN SAID BACK (seed 2)

Dusk
  It's dusk, and spring, and time that I arose.
  I smooth my whiskers, and I blow my nose.
  What did the blizzards do to all your store?
     .     .     .     .     .  Tore.
  A tour! You'll give me one? Of every floor?
  And how's the farm, dear barn? Is business growing?
     .     .     .     .     .  Owing.
  It's owing all to me? That's well worth knowing.

The barn, as she left it last autumn:

  nw tomcat?             n ladder?            ne milk churn?
   w woodpile?             /\oo/\              e bucket?
  sw scarecrow?          s grindstone?        se lantern?
  up barn owl?        down puddle?

Type where she should face: n, ne, e, se, s, sw, w, nw, up or down.
Left, right, behind, again and the name of a thing work too.
Enter lets her choose. "map" shows the barn, and "dawn" ends the night.

It's 8:00. Where should she face? (Still to ask: n ne e se s sw w nw up down)
> w

West: the woodpile, 5 wingbeats off
  A little west, the woodpile, dear to me.
  I'll ask some others first, and then we'll see.
(She wants to hear a few more echoes before she calls there.)

It's 8:15. Where should she face? (Still to ask: n ne e se s sw w nw up down)
> down

Down: the puddle, 1 wingbeat off
  Below my ears, the puddle, very nigh,
  Lay looking at the roof. I'll only sigh.
  Dear puddle, how was winter? Was it nice?
     .  Ice.
  An ice! Vanilla? Oh, do name your price.
  What do you dream of being, with devotion?
     .  Ocean.
  A notion! Do go on. I'll put the motion.

It's 8:30. Where should she face? (Still to ask: n ne e se s sw w nw up)
> down

Down: the puddle, 1 wingbeat off
  I know the puddle has a plan, but still
  I haven't, as to details, had my fill.
  How deep you are! A fathom, at a pinch?
     .  Inch.
  Give you an inch, you'll take a mile. A cinch!
  Who lives in you? A mermaid? I'll approach.
     .  Roach.
  A brooch! For me? And coming by the coach?

It's 8:45. Where should she face? (Still to ask: n ne e se s sw w nw up)
> w

West: the woodpile, 5 wingbeats off
  A little west, the woodpile, in repose,
  Stood stacked against the cold, before it froze.
  Dear woodpile, what's become of you? Remember?
     .     .     .     .     .  _____.
  He's quiet. He was quiet in November.
  And which way did you leave? They say you flew.
     .     .     .     .     .  ____.
  He's rising in the world. I always knew.
(If you can hear a missing word, type it. "hint" helps, and "tell" tells her.)

It's 9:00. Where should she face? (Still to ask: n ne e se s sw nw up)
> w

West: the woodpile, 5 wingbeats off
  The woodpile's going up. That must be why.
  It cannot hurt to have another try.
  To what, this bitter year, did you aspire?
     .     .     .     .     .  ____.
  He doesn't say. He's gone to join a choir.

It's 9:15. Where should she face? (Still to ask: n ne e se s sw nw up)
> w

West: the woodpile, 5 wingbeats off
  I listen for the woodpile, all the same.
  The woodpile's joined a choir. It's not to blame.

It's 9:30. Where should she face? (Still to ask: n ne e se s sw nw up)
> down

Down: the puddle, 1 wingbeat off
  The puddle's bought a brooch. It told me so.
  And so, below my ears, once more I go.
  You're sweet and clear, and good enough to drink?
     .  Ink.
  In ink! Your memoirs! I'm in those, I think.
  What sort of waves have you? A double? Triple?
     .  Ripple.
  With raspberries! And have you got a tipple?

It's 9:45. Where should she face? (Still to ask: n ne e se s sw nw up)
> down

Down: the puddle, 1 wingbeat off
  The puddle serves dessert! One can't ignore
  A friend like that. I turn, and ask some more.
  You're from a mountain spring. I need no proof.
     .  Roof.
  From up above! No wonder you're aloof.

It's 10:00. Where should she face? (Still to ask: n ne e se s sw nw up)
> right

North-west: the tomcat, 10 wingbeats off
  North-west of here, the tomcat, far away,
  Lay folded on a sack, the livelong day.
  Whose barn is this? I would not undermine...
     .     .     .     .     .     .     .     .     .     .  Mine.
  A mine! Of gold? That's why your whiskers shine.
  The puddle's bought a brooch! I'll talk nonstop!
     .     .     .     .     .     .     .     .     .     .  Stop.
  Stop here the night? I'd love to, but must hop.

It's 10:15. Where should she face? (Still to ask: n ne e se s sw up)
> behind

South-east: the lantern, 4 wingbeats off
  They say the puddle runs a shop. (I do.)
  Perhaps the lantern has some good news too.
  I hear it's quite spectacular, your flame.
     .     .     .     .  Lame.
  A llama! Yours? And has it got a name?
  And what's the secret of your cheerful flicker?
     .     .     .     .  Liquor.
  A lick of paint! There's nothing does it quicker.

It's 10:30. Where should she face? (Still to ask: n ne e s sw up)
> quit

(Missing words heard: 0 of 3. Things that she knows have gone: 0 of 3.)

Dawn: her map
  The east turns pink, and I am upside down:
  The very pose for poets of renown.

  Due north of me, the ladder, I should say.
  It's not the sort of thing that goes away.
  North-east of me, the milk churn, safe and sound.
  At least, it was, when last I fluttered round.

  Towards the east, the bucket, never fear.
  I've copied it, and hope it's really here.
  South-east of here, a small, unlighted moon.
  The lantern keeps a zoo, and none too soon.

  Away down south, the grindstone, so I think.
  I've done that bit in pencil, not in ink.
  South-west of me, the scarecrow, like as not.
  I meant to call, but, really, I forgot.

  A little west, a yard or two of air.
  The woodpile's joined a choir. I've marked it there.
  North-west of here, a softness, with a tail.
  The tomcat owns a mine. I'll spread the tale.

  Above my feet, the barn owl, as before.
  I took it all on trust, and asked no more.
  Below my ears, a yard of fallen sky.
  The puddle's going far. I wonder why.

  The day comes leaking through the slates above.
  What holds us two together, hand in glove?
     .     .     .     .     .  Love.
> n
