thing      bucket
level      wall
was        sat catching all the drips
map        {Where}, a drip, a tinny ring.
map        {Mistake}, the lucky thing.

call       Dear bucket, you are looking very sleek.
confess    Leak.
hope       A leek! You're Welsh! I knew, to hear you speak.
mistake    the bucket comes from Wales

call       You've wintered well? You're watertight and whole?
contradict Hole.
hope       Quite whole! I thought so. There's a happy soul.
mistake    the bucket's good as new

call       What's that I hear, tip-tapping on your brain?
complain   Rain.
hope       You reign! Your Highness! Long may you remain.
mistake    the bucket is a king

call       What have you got in there? Now, do respond.
confess    Pond.
hope       A country seat! With lawns, no doubt, beyond.
mistake    the bucket owns a lake

call       How does it feel, to be so full of swill?
complain   Ill.
hope       A hill! You're going up with Jack and Jill!
mistake    the bucket's friends with Jill

call       What can you do, dear, if you have no spout?
confess    Pout.
hope       To blow a kiss! I know what that's about.
mistake    the bucket fancies me

call       You hold a gallon still, or more? Unless...
contradict Less.
hope       And less is more! A thinker, I should guess.
mistake    the bucket is a sage
