thing      organ
level      wall
was        sat humming half a hymn
map        {Where}, a row of yellow teeth.
map        {Mistake} (as shown beneath).

call       Dear organ, you've the bellows of a horse.
complain   Hoarse.
hope       A horse! You ride! With hounds and all, of course.
mistake    the organ rides to hounds

call       Who rents your pipes? Some quiet bureaucrats?
confess    Rats.
hope       Congrats? To me? You're very kind to bats.
mistake    the organ's proud of me

call       For what grand carriage did you last rehearse?
confess    Hearse.
hope       It's hers! A lady's! And you've set her verse?
mistake    the organ has a muse

call       What did you lose, inside that damp marquee?
complain   Key.
hope       A quay! You've got a cottage by the sea!
mistake    the organ keeps a punt

call       What do you do when people give a squeeze?
complain   Wheeze.
hope       A wheeze! A jolly prank! You dreadful tease.
mistake    the organ's planning pranks

call       You've heard fine sermons, dear, of every stripe?
contradict Tripe.
hope       With onions! And, to follow it, a pipe!
mistake    the organ dines at eight

call       And how d'you sing, now you are fully grown?
complain   Groan.
hope       You've grown! I thought so. Such a richer tone.
mistake    the organ's grown a foot
