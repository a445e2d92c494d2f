$ barn --seed 1 --quick
WHAT THE BARN SAID BACK (seed 1)

Dusk
  I wake, and count my toes, and find them ten.
  I stretch my fingers, and it's March again.
  What's new, dear barn? Come, tell me, what's the rage?
     .     .     .     .     .  Age.
  It's been an age! But now we turn the page.
  And how's the farm, dear barn? Is business growing?
     .     .     .     .     .  Owing.
  It's owing all to me? That's well worth knowing.

The barn, as she left it last autumn:

  nw lantern?            n barrow?            ne tractor?
   w oilskin?              /\oo/\              e grindstone?
  sw pitchfork?          s barrel?            se sheepdog?
  up swallow?         down mousetrap?

Type where she should face: n, ne, e, se, s, sw, w, nw, up or down.
Left, right, behind, again and the name of a thing work too.
Enter lets her choose. "map" shows the barn, and "dawn" ends the night.

It's 8:00. Where should she face? (Still to ask: n ne e se s sw w nw up down)
> n

North: the barrow, 5 wingbeats off
  Due north of me, the barrow, in repose,
  Lay resting on its nose, before it froze.
  Dear barrow, what's the reason for that squeal?
     .     .     .     .     .  Wheel.
  "We'll"? You and I? So that is how you feel!
  You keep a line that's straight and quite severe?
     .     .     .     .     .  Veer.
  De Vere! An ancient family, I hear.

It's 8:15. Where should she face? (Still to ask: ne e se s sw w nw up down)
> e

East: the grindstone, 2 wingbeats off
  The barrow's nobly born! I can't keep still.
  I'll tell the grindstone. Yes, I think I will.
  You're never cross. I never hear you grumble.
     .     .  Rumble.
  You're hungry! Shall I send for apple crumble?
  What do you do all day, to earn your grub?
     .     .  Rub.
  Ay, there's the rub! You've joined a drama club!

It's 8:30. Where should she face? (Still to ask: ne se s sw w nw up down)
> up

Up: the swallow, 8 wingbeats off
  Above my feet, the swallow, says my chart,
  Sat packing for a trip, and looked so smart.
  What are you, dear, when all I hear is mist?
     .     .     .     .     .     .     .     .  ______.
  I'll keep her, all the same, upon my list.
  And where are you, you little stowaway?
     .     .     .     .     .     .     .     .  ____.
  She's planning some surprise for me, in May.
(If you can hear a missing word, type it. "hint" helps, and "tell" tells her.)

It's 8:45. Where should she face? (Still to ask: ne se s sw w nw down)
> up

Up: the swallow, 8 wingbeats off
  The swallow's due in May, or I mistook.
  I'll just go back and have another look.
  Dear swallow, is my verse a shade high-flown?
     .     .     .     .     .     .     .     .  _____.
  No word. She likes a little time alone.

It's 9:00. Where should she face? (Still to ask: ne se s sw w nw down)
> se

South-east: the sheepdog, 9 wingbeats off
  South-east of here, the sheepdog, far away,
  Lay twitching in a dream, the livelong day.
  Dear sheepdog, why so still? So woebegone?
     .     .     .     .     .     .     .     .     .  ____.
  He's sleeping. I shall let him slumber on.
  And how's your long day's work, out in the clover?
     .     .     .     .     .     .     .     .     .  ____.
  He's out. He always was a dreadful rover.

It's 9:15. Where should she face? (Still to ask: ne s sw w nw down)
> se

South-east: the sheepdog, 9 wingbeats off
  The sheepdog's on a walk. That must be why.
  It cannot hurt to have another try.
  What have you come to, now, my good old friend?
     .     .     .     .     .     .     .     .     .  ___.
  He's run ahead. He's just around the bend.

It's 9:30. Where should she face? (Still to ask: ne s sw w nw down)
> look away
That's no direction, and no missing word. Try "hint" or "help".

It's 9:30. Where should she face? (Still to ask: ne s sw w nw down)
> turn over
That's no direction, and no missing word. Try "hint" or "help".

It's 9:30. Where should she face? (Still to ask: ne s sw w nw down)
> go away
That's no direction, and no missing word. Try "hint" or "help".

It's 9:30. Where should she face? (Still to ask: ne s sw w nw down)
> hint

The swallow:
  What are you, dear, when all I hear is mist?  M_____.
  And where are you, you little stowaway?  A___.
  Dear swallow, is my verse a shade high-flown?  F____.

The sheepdog:
  Dear sheepdog, why so still? So woebegone?  G___.
  And how's your long day's work, out in the clover?  O___.
  What have you come to, now, my good old friend?  E__.

It's 9:30. Where should she face? (Still to ask: ne s sw w nw down)
> the end
"End." You heard it too. One more, and you could tell her.

It's 9:30. Where should she face? (Still to ask: ne s sw w nw down)
> away please
"Away." You heard it too. One more, and you could tell her.

It's 9:30. Where should she face? (Still to ask: ne s sw w nw down)
> go west

West: the oilskin, 7 wingbeats off
  A little west, the oilskin, I recall,
  Hung shrugging on a peg. I think I'll call.
  Who's lodging in your seams, at every splice?
     .     .     .     .     .     .     .  Lice.
  A licence! So you drive! How very nice.
  The swallow's on her way. Is that not so?
     .     .     .     .     .     .     .  Not so.
  Not so, but more so! That is good to know.

It's 9:45. Where should she face? (Still to ask: ne s sw nw down)
> turn left

South-west: the pitchfork, 6 wingbeats off
  The grindstone quotes the Bard, and so, of course,
  The swallow's indisposed. I have a source.
  What do you fling about, when run amuck?
     .     .     .     .     .     .  Muck.
  And where there's muck there's brass! What splendid luck.
  And how's the hay? Such soft and easy stuff!
     .     .     .     .     .     .  Tough.
  A toff! I knew. One look was quite enough.

It's 10:00. Where should she face? (Still to ask: ne s nw down)
> dawn

(Missing words heard: 2 of 6. Things that she knows have gone: 0 of 3.)

Dawn: her map
  The slates go grey. I hang, and clear my nose,
  And here's my map, so far as mapping goes.

  Due north of me, one wheel, two legs, no shoe.
  The barrow has proposed. I always knew.
  North-east of me, the tractor, never fear.
  I've copied it, and hope it's really here.

  Towards the east, a round and gritty face.
  The grindstone wants its tea, with perfect grace.
  South-east of here, I only heard the wall.
  The sheepdog's run ahead, dear, that is all.

  Away down south, the barrel, in the dark.
  I've put a very tiny question mark.
  South-west of me, three points, and all well meant.
  The pitchfork's made of gold, with my consent.

  A little west, two sleeves without a hand.
  The oilskin's learned to drive, I understand.
  North-west of here, the lantern, I presume.
  I never asked, but I have left it room.

  Above my feet, my voice did not come back.
  The swallow's due in May. I'm keeping track.
  Below my ears, the mousetrap, so I think.
  I've done that bit in pencil, not in ink.

  My map is done, and there's no more to tell.
  How goes it, barn, with all who in you dwell?
     .     .     .     .     .  Well.
