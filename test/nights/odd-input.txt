$ barn --seed 2 --quick
WHAT THE BARN SAID BACK (seed 2)

Dusk
  It's dusk, and spring, and time that I arose.
  I smooth my whiskers, and I blow my nose.
  What did the blizzards do to all your store?
     .     .     .     .     .  Tore.
  A tour! You'll give me one? Of every floor?
  And how's the farm, dear barn? Is business growing?
     .     .     .     .     .  Owing.
  It's owing all to me? That's well worth knowing.

The barn, as she left it last autumn:

  nw tomcat?             n ladder?            ne milk churn?
   w woodpile?             /\oo/\              e bucket?
  sw scarecrow?          s grindstone?        se lantern?
  up barn owl?        down puddle?

Type where she should face: n, ne, e, se, s, sw, w, nw, up or down.
Left, right, behind, again and the name of a thing work too.
Enter lets her choose. "map" shows the barn, and "dawn" ends the night.

It's 8:00. Where should she face? (Still to ask: n ne e se s sw w nw up down)
> \0033[D
She begs your pardon. Try a direction, such as north, or "help".

It's 8:00. Where should she face? (Still to ask: n ne e se s sw w nw up down)
> right 3
She begs your pardon. Try a direction, such as north, or "help".

It's 8:00. Where should she face? (Still to ask: n ne e se s sw w nw up down)
> sí
She begs your pardon. Try a direction, such as north, or "help".

It's 8:00. Where should she face? (Still to ask: n ne e se s sw w nw up down)
> e\r

East: the bucket, 3 wingbeats off
  Towards the east, the bucket, late last year,
  Sat catching all the drips. I cock an ear.
  Dear bucket, you are looking very sleek.
     .     .     .  Leak.
  A leek! You're Welsh! I knew, to hear you speak.
  You've wintered well? You're watertight and whole?
     .     .     .  Hole.
  Quite whole! I thought so. There's a happy soul.

It's 8:15. Where should she face? (Still to ask: n ne se s sw w nw up down)
> \r

South-east: the lantern, 4 wingbeats off
  South-east of here, the lantern, I believe,
  Hung blinking on its nail, one autumn eve.
  I hear it's quite spectacular, your flame.
     .     .     .     .  Lame.
  A llama! Yours? And has it got a name?
  The bucket's good as new, as I believe.
     .     .     .     .  Leave.
  You give me leave to spread it, I perceive.

It's 8:30. Where should she face? (Still to ask: n ne s sw w nw up down)
>                                                                                                                                                                                                                                                                                                                                                                                                                                                                                                                                                                                                                                                                                                                                                                                                                                                                                                                                                                                                                                                                                                                                                                                                                                                                                                                                                                                                                                                                                                                                                                                                                                                                                                                                                                                                                                                                                                                                                                                                                                                                                                                                                                                                                                                                                                                                                                                                                                                                                                                                                                                                                                                                                                                                                                                                                                                                                                                                                                                                                                                                                                                                                                                                                                                                                                                                                                                                                                                                                                                                                                                                                                                                                                                                                                                                                                                                                                                                                                                                                                                                                                                                                                                                                                                               ne
She begs your pardon. Try a direction, such as north, or "help".

It's 8:30. Where should she face? (Still to ask: n ne s sw w nw up down)
>                                                                                                                                                                                                                                                                                                                                                                                                                                                                                                                                                                                                                                                                                                                                                                                                                                                                                                                                                                                                                                                                                                                                                                                                                                                                                                                                                                                                                                                                                                                                                                                                                                                                                                                                                                                                                                                                                                                                                                                                                                                                                                                                                                                                                                                                                                                                                                                                                                                                                                                                                                                                                                                                                                                                                                                                                                                                                                                                                                                                                                                                                                                                                                                                                                                                                                                                                                                                                                                                                                                                                                                                                                                                                                                                                                                                                                                                                                                                                                                                                                                                                                                                                                                                                                                              ne

North-east: the milk churn, 2 wingbeats off
  They say the bucket comes from Wales. (I do.)
  Perhaps the milk churn has some good news too.
  What fun, to hear the cart, and climb aboard!
     .     .  Bored.
  You're on the Board! And next they'll make you Lord.
  What do you weigh? A figure that would stun?
     .     .  Ton.
  A tan! You've been abroad, and had some sun.

It's 8:45. Where should she face? (Still to ask: n s sw w nw up down)
> down\c

Down: the puddle, 1 wingbeat off
  Now that the lantern keeps a zoo, I ought
  To give the poor old puddle further thought.
  How deep you are! A fathom, at a pinch?
     .  Inch.
  Give you an inch, you'll take a mile. A cinch!
  What do you dream of being, with devotion?
     .  Ocean.
  A notion! Do go on. I'll put the motion.

It's 9:00. Where should she face? (Still to ask: n s sw w nw up)

Dawn: her map
  The slates go grey. I hang, and clear my nose,
  And here's my map, so far as mapping goes.

  Due north of me, the ladder, I presume.
  I never asked, but I have left it room.
  North-east of me, a shoulder, round and cold.
  The milk churn's been to Spain, or so I'm told.

  Towards the east, a drip, a tinny ring.
  The bucket comes from Wales, the lucky thing.
  South-east of here, a small, unlighted moon.
  The lantern keeps a zoo, and none too soon.

  Away down south, the grindstone, in the dark.
  I've put a very tiny question mark.
  South-west of me, the scarecrow, safe and sound.
  At least, it was, when last I fluttered round.

  A little west, the woodpile, at a guess,
  And, if I'd asked, it would have told me yes.
  North-west of here, the tomcat, as before.
  I took it all on trust, and asked no more.

  Above my feet, the barn owl, like as not.
  I meant to call, but, really, I forgot.
  Below my ears, a yard of fallen sky.
  The puddle has a plan. I wonder why.

  My map is done, and there's no more to tell.
  How goes it, barn, with all who in you dwell?
     .     .     .     .     .  Well.
