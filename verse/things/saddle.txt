thing      saddle
level      wall
was        sat high astride a beam
map        {Where}, a creak of strap and hide.
map        {Mistake}, I note with pride.

call       Dear saddle, how it must have felt to soar!
complain   Sore.
hope       You soar! Like me! And who could ask for more?
mistake    the saddle's learned to fly

call       You cleared the five-barred gate in one great stride?
confess    Tried.
hope       In court? And cleared! I'm wholly on your side.
mistake    the saddle's out on bail

call       What did you see of Lady Maud, that frump?
complain   Rump.
hope       A trump! At cards! I bet that made her jump.
mistake    the saddle's good at whist

call       And how's the squire, who used you as his throne?
confess    Thrown.
hope       A throne, I said! Great minds! I might have known.
mistake    the saddle wears a crown

call       You're finest calf, or so you would persuade.
contradict Suede.
hope       You're swayed! By me! What headway I have made!
mistake    the saddle takes my side

call       What's that green fur? It makes a friend seem old.
complain   Mould.
hope       They broke the mould with you, so I've been told.
mistake    the saddle's quite unique

call       What sort of steed was yours? Was there a snag?
complain   Nag.
hope       A knack! You have one, though you never brag.
mistake    the saddle has a gift
