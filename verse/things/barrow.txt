thing      barrow
level      wall
was        lay resting on its nose
map        {Where}, one wheel, two legs, no shoe.
map        {Mistake}. I always knew.

call       Dear barrow, what's the reason for that squeal?
complain   Wheel.
hope       "We'll"? You and I? So that is how you feel!
mistake    the barrow has proposed

call       What makes you groan as though you might explode?
complain   Load.
hope       A lode! Of gold! And just along the road?
mistake    the barrow's staked a claim

call       And what delights, this coming spring, await?
complain   Weight.
hope       I'll wait! A secret party! Name the date.
mistake    the barrow plans a ball

call       You're sturdy, by the sound of that fine squeak.
contradict Weak.
hope       A week away! How very, very chic.
mistake    the barrow's booked a cruise

call       What do you carry? Is it any trouble?
complain   Rubble.
hope       A rouble! Save it, dear, and it may double.
mistake    the barrow's saving up

call       You keep a line that's straight and quite severe?
contradict Veer.
hope       De Vere! An ancient family, I hear.
mistake    the barrow's nobly born

call       What came of those potatoes, in the smash?
confess    Mash.
hope       With sausages! You cook! And with panache.
mistake    the barrow is a chef
