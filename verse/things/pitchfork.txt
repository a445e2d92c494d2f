thing      pitchfork
level      wall
was        stood combing out the hay
map        {Where}, three points, and all well meant.
map        {Mistake}, with my consent.

call       What did you do, dear pitchfork, when we spoke?
confess    Poke.
hope       You polka! Oh, I do like dancing folk.
mistake    the pitchfork loves to dance

call       What rare and costly timber is your spine?
contradict Pine.
hope       You pine! For me? I never saw a sign.
mistake    the pitchfork pines for me

call       And how's the hay? Such soft and easy stuff!
contradict Tough.
hope       A toff! I knew. One look was quite enough.
mistake    the pitchfork is a toff

call       What comes of tossing hay so deep and rich?
complain   Itch.
hope       An itch to travel! Paris? Venice? Which?
mistake    the pitchfork's off to France

call       What do you fling about, when run amuck?
confess    Muck.
hope       And where there's muck there's brass! What splendid luck.
mistake    the pitchfork's made of gold

call       Your handle's fixed on firmly? Quite intact?
contradict Tacked.
hope       Such tact! So few have tact, and that's a fact.
mistake    the pitchfork's full of tact

call       What did you catch, last harvest, with your charm?
confess    Arm.
hope       You took an arm, and strolled about the farm!
mistake    the pitchfork's walking out
