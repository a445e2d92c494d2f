$ barn --seed 194 --quick
WHAT THE BARN SAID BACK (seed 194)

Dusk
  I wake, and count my toes, and find them ten.
  I shake my elbows, and it's March again.
  What did you do, with me asleep inside?
     .     .     .     .     .  Sighed.
  You're on my side! It fills my heart with pride.
  And how's the farm, dear barn? Is business growing?
     .     .     .     .     .  Owing.
  It's owing all to me? That's well worth knowing.

The barn, as she left it last autumn:

  nw tractor?            n cradle?            ne milk churn?
   w woodpile?             /\oo/\              e oilskin?
  sw mirror?             s bucket?            se scarecrow?
  up barn owl?        down mousetrap?

Type where she should face: n, ne, e, se, s, sw, w, nw, up or down.
Left, right, behind, again and the name of a thing work too.
Enter lets her choose. "map" shows the barn, and "dawn" ends the night.

It's 8:00. Where should she face? (Still to ask: n ne e se s sw w nw up down)
> nw

North-west: the tractor, 2 wingbeats off
  North-west of here, the tractor, close at hand,
  Stood dreaming of the road, I understand.
  How grand you look! How handsomely attired!
     .     .  Tired.
  You mean new tyres! They're very much admired.
  You're running well, I take it? All correct?
     .     .  Wrecked.
  A shipwreck! You're a sailor, I suspect.

It's 8:15. Where should she face? (Still to ask: n ne e se s sw w up down)
> sw

South-west: the mirror, 5 wingbeats off
  I hear the tractor's newly shod. Who knows
  What news the mirror has? I tune my nose.
  What do you give the ladies? True replies?
     .     .     .     .     .  Lies.
  Lie in, then, dear. It's much too soon to rise.
  Am I not beautiful? Do please explain.
     .     .     .     .     .  Plain.
  It's plain I am! Oh, stop, you'll make me vain.

It's 8:30. Where should she face? (Still to ask: n ne e se s w up down)
> dawn

Dawn: her map
  The slates go grey. I hang, and clear my nose,
  And here's my map, so far as mapping goes.

  Due north of me, the cradle, safe and sound.
  At least, it was, when last I fluttered round.
  North-east of me, the milk churn, at a guess,
  And, if I'd asked, it would have told me yes.

  Towards the east, the oilskin, I expect.
  I'll send a card, to pardon my neglect.
  South-east of here, the scarecrow, in the dark.
  I've put a very tiny question mark.

  Away down south, the bucket, I presume.
  I never asked, but I have left it room.
  South-west of me, a bat who sounds like me.
  The mirror thinks I'm fair, we both agree.

  A little west, the woodpile, like as not.
  I meant to call, but, really, I forgot.
  North-west of here, four wheels and one bad brake.
  The tractor's been to sea, and no mistake.

  Above my feet, the barn owl, as before.
  I took it all on trust, and asked no more.
  Below my ears, the mousetrap, I should say.
  It's not the sort of thing that goes away.

  And that's the barn, as I have heard tonight.
  How did I do? The sky is getting bright.
     .     .     .     .     .  Right.
