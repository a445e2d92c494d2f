$ barn --seed 31 --quick
WHAT THE BARN SAID BACK (seed 31)

Dusk
  It's dusk, and spring, and time that I arose.
  I air my wingtips, and I blow my nose.
  How were you, while I napped a short while only?
     .     .     .     .     .  Lonely.
  Lovely, you say? I feared you might be lonely.
  What's new, dear barn? Come, tell me, what's the rage?
     .     .     .     .     .  Age.
  It's been an age! But now we turn the page.

The barn, as she left it last autumn:

  nw barrel?             n rooster?           ne tractor?
   w bucket?               /\oo/\              e cradle?
  sw anvil?              s scarecrow?         se ladder?
  up barn owl?        down dungheap?

Type where she should face: n, ne, e, se, s, sw, w, nw, up or down.
Left, right, behind, again and the name of a thing work too.
Enter lets her choose. "map" shows the barn, and "dawn" ends the night.

It's 8:00. Where should she face? (Still to ask: n ne e se s sw w nw up down)
>

North: the rooster, 8 wingbeats off
  Due north of me, the rooster, I believe,
  Stood tuning up for dawn, and watched me leave.
  What do the hens do, dear, while you display?
     .     .     .     .     .     .     .     .  Lay.
  A lay! You are a minstrel! Sing away.
  How many wives have you? I've asked before.
     .     .     .     .     .     .     .     .  Four.
  "Fore!" So it's golf! And what a handsome score.

It's 8:15. Where should she face? (Still to ask: ne e se s sw w nw up down)
>

South-east: the ladder, 9 wingbeats off
  South-east of here, the ladder, far away,
  Leaned, thinking of the loft, the livelong day.
  What is it, in your joints, that makes you squirm?
     .     .     .     .     .     .     .     .     .  Worm.
  A bookworm! Are you studying this term?
  The rooster's playing golf, I've just found out.
     .     .     .     .     .     .     .     .     .  Doubt.
  No doubt! It's all that people talk about.

It's 8:30. Where should she face? (Still to ask: ne e s sw w nw up down)
>

South: the scarecrow, 4 wingbeats off
  Away down south, the scarecrow, I recall,
  Stood wintering indoors, and that was all.
  Dear scarecrow, on the Fifth, how did you flit?
     .     .     .     .  ___.
  He went out with the boys, and was a hit.
  And what is this my echoes can't avoid?
     .     .     .     .  ____.
  He's out at work. It's nice to be employed.
(If you can hear a missing word, type it. "hint" helps, and "tell" tells her.)

It's 8:45. Where should she face? (Still to ask: ne e sw w nw up down)
>

South-west: the anvil, 2 wingbeats off
  The scarecrow's with the boys, but I'm no snob:
  The humble anvil also does its job.
  What do you do when struck? May we discuss?
     .     .  Cuss.
  A kiss! Well, just a small one. Make no fuss.
  You have a mind where brilliant thoughts condense.
     .     .  Dense.
  A dance! With you? Then let the waltz commence!

It's 9:00. Where should she face? (Still to ask: ne e w nw up down)
>

West: the bucket, 6 wingbeats off
  Now that the scarecrow's found a job, I ought
  To give the poor old bucket further thought.
  What have you got in there? Now, do respond.
     .     .     .     .     .     .  Pond.
  A country seat! With lawns, no doubt, beyond.
  How does it feel, to be so full of swill?
     .     .     .     .     .     .  Ill.
  A hill! You're going up with Jack and Jill!

It's 9:15. Where should she face? (Still to ask: ne e nw up down)
>

North-west: the barrel, 5 wingbeats off
  North-west of here, the barrel, late last year,
  Sat humming in the dark. Now, is it here?
  What's in you? You may tell a mere outsider.
     .     .     .     .     .  Cider.
  Beside her! You're in love! Is it the spider?
  The anvil loves to waltz, and that's no hoax.
     .     .     .     .     .  Hoax.
  The oaks have heard? They are such nosy folks.

It's 9:30. Where should she face? (Still to ask: ne e up down)
>

Up: the barn owl, 10 wingbeats off
  Above my feet, the barn owl, at the back,
  Sat swivelling her head. My voice may crack.
  You like my nose? It's like a horse's shoe.
     .     .     .     .     .     .     .     .     .     .  Shoo.
  A shoe, exactly! Very quick of you.
  The bucket's friends with Jill. Is that not true?
     .     .     .     .     .     .     .     .     .     .  Not true.
  Not two, but three have said so, counting you.

It's 9:45. Where should she face? (Still to ask: ne e down)
>

Down: the dungheap, 1 wingbeat off
  The barn owl's keen on shoes, and, what is more,
  The anvil blew a kiss. I'm keeping score.
  How do you feel, amid your little swarm?
     .  Warm.
  Towards me? Dear, you take my heart by storm.
  You're made of rose leaves, dear, and French shampoo?
     .  Pooh.
  The bear! I've read him. So you know him too?

It's 10:00. Where should she face? (Still to ask: ne e)
>

North-east: the tractor, 7 wingbeats off
  North-east of me, the tractor, says my chart,
  Stood dreaming of the road, the dear old heart.
  Dear tractor, what new honour's been bestowed?
     .     .     .     .     .     .     .  _____.
  Too proud to speak! Or idling down the road.
  And what is in your place, so big and square?
     .     .     .     .     .     .     .  ___.
  I hear right through him. Slimming, I declare!

It's 10:15. Where should she face? (Still to ask: e)
>

East: the cradle, 3 wingbeats off
  Towards the east, the cradle, if I'm right,
  Stood rocking by itself. I'll be polite.
  Dear cradle, won't you sing a lullaby?
     .     .     .  ___.
  So hushed! They've got it off without a cry.
  What happened, dear? Did someone's heart relent?
     .     .     .  ____.
  I hear the wall. I wonder what it meant.

It's 10:30. Her map is finished. Press Enter for dawn, or ask something again.
>

(Missing words heard: 0 of 6. Things that she knows have gone: 0 of 3.)

Dawn: her map
  The east turns pink, and I am upside down:
  The very pose for poets of renown.

  Due north of me, a comb and one sharp eye.
  The rooster plays the harp. I cannot lie.
  North-east of me, my voice did not come back.
  The tractor's just popped out. I'm keeping track.

  Towards the east, I only heard the wall.
  The cradle's keeping mum, dear, that is all.
  South-east of here, twelve rungs that reach the hay.
  The ladder's reading law, I'm glad to say.

  Away down south, I've drawn a dotted line.
  The scarecrow's found a job, so that's all fine.
  South-west of me, a hundredweight of bell.
  The anvil loves to waltz, and all is well.

  A little west, a drip, a tinny ring.
  The bucket owns a lake, the lucky thing.
  North-west of here, a boom, both round and low.
  The barrel is in love, and rightly so.

  Above my feet, a face just like a plate.
  The barn owl's keen on shoes, at any rate.
  Below my ears, a hill, both rich and ripe.
  The dungheap knows a bear. It's just the type.

  And that's the barn, as I have heard tonight.
  How did I do? The sky is getting bright.
     .     .     .     .     .  Right.
> n
