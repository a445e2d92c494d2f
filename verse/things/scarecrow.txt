thing      scarecrow
level      wall
was        stood wintering indoors
map        {Where}, a hat, and arms held out.
map        {Mistake}, I have no doubt.
told       They lit the scarecrow? Made him be the guy?
told       And after all his trouble, keeping dry!
told       He never scared a crow, on seven farms.
told       It's hard to, when you stand with open arms.
truth      {Where}, a void, about his height.
truth      The scarecrow was a star, for just one night.

call       Dear scarecrow, do the rooks show due respect?
contradict Pecked.
hope       A peck! A kiss! It's more than I'd expect.
mistake    the scarecrow has been kissed

call       What do you do with fledglings that you scare?
confess    Care.
hope       Care of the Barn! I'll send your letters there.
mistake    the scarecrow gets the post

call       Is that a silk cravat? Come, have a brag.
contradict Rag.
hope       You're fond of ragtime! Oh, you dear old wag.
mistake    the scarecrow's playing jazz

call       How was the wind, with nothing on but straw?
complain   Raw.
hope       A roar! Of cheers! The best you ever saw.
mistake    the scarecrow draws a crowd

call       What's in your chest? A heart, or just some ice?
confess    Mice.
hope       "My sweet," you nearly said. That's very nice.
mistake    the scarecrow calls me sweet

call       Is there a thing you're short of? Did you sneeze?
complain   Knees.
hope       A niece! How nice. Do introduce us, please.
mistake    the scarecrow has a niece

call       And is it real, that air of brave repose?
confess    Pose.
hope       For artists! Well, I hope they've caught your nose.
mistake    the scarecrow's posing nude

call       Dear scarecrow, on the Fifth, how did you flit?
missing    Lit.
hope       He went out with the boys, and was a hit.
mistake    the scarecrow's with the boys

call       And what is this my echoes can't avoid?
missing    Void.
hope       He's out at work. It's nice to be employed.
mistake    the scarecrow's found a job
