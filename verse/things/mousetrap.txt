thing      mousetrap
level      floor
was        lay smiling by the sacks
map        {Where}, a spring, a crumb of cheese.
map        {Mistake}, now, if you please.

call       Dear mousetrap, what's the cheese for? Some debate?
confess    Bait.
hope       A fete! With cheese! Then I shall bring a plate.
mistake    the mousetrap plans a fete

call       What is that little seat, beneath the strap?
confess    Trap.
hope       A pony trap! We'll drive! I'll bring a wrap.
mistake    the mousetrap keeps a coach

call       What do you do for mice, with all your skill?
confess    Kill.
hope       A kilt! You dress them! Tartan, with a frill?
mistake    the mousetrap's sewing kilts

call       What do you do all day, between each snap?
confess    Nap.
hope       A map! You too? How clever, dear old chap.
mistake    the mousetrap's drawing maps

call       And do your guests go home? By ten? Whenever?
contradict Never.
hope       They stay! You're such a hostess, and so clever.
mistake    the mousetrap's taking guests

call       What's left of Mister Mouse? Do tell the tale.
confess    Tail.
hope       A tale! At bedtime! And you never fail?
mistake    the mousetrap's telling tales

call       Your aim is true? There's never much amiss?
contradict Miss.
hope       You call me Miss! And at my age! What bliss.
mistake    the mousetrap thinks I'm young
