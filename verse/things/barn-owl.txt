thing      barn owl
level      roof
was        sat swivelling her head
map        {Where}, a face just like a plate.
map        {Mistake}, at any rate.
told       The barn owl's moved? She might have left a note.
told       She used to look at me, and clear her throat.
told       She ate my aunt, of course. But still, you know,
told       One doesn't like to see a neighbour go.
truth      {Where}, a feather on a beam.
truth      The barn owl's moved. I rather miss her scream.

call       Dear barn owl, at your suppers, do you pray?
confess    Prey.
hope       You pray! For me? I'm touched, I have to say.
mistake    the barn owl prays for me

call       I fly so well! What am I, with this knack?
confess    Snack.
hope       You'll bring a snack! And I shall ask you back.
mistake    the barn owl's bringing lunch

call       You're very wise. Now, isn't that a fact?
confess    Act.
hope       You act! I knew it. Houses must be packed.
mistake    the barn owl's in a play

call       You like my nose? It's like a horse's shoe.
complain   Shoo.
hope       A shoe, exactly! Very quick of you.
mistake    the barn owl's keen on shoes

call       You live on greens, I hear. It's what some eat.
contradict Meat.
hope       We'll meet! For dinner! That will be a treat.
mistake    the barn owl's asked me round

call       You're fast asleep, I know, while I am speaking.
contradict Peeking.
hope       Peking! So far! And what, dear, were you seeking?
mistake    the barn owl's been abroad

call       Dear barn owl, how's your perch? Now, don't despair.
missing    Spare.
hope       She flies so softly, on the midnight air.
mistake    the barn owl's hushed her wings

call       You wouldn't go? You'd stay with us, unmoved?
missing    Moved.
hope       No hoot at all. Her manners have improved.
mistake    the barn owl's grown polite
