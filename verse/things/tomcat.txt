thing      tomcat
level      wall
was        lay folded on a sack
map        {Where}, a softness, with a tail.
map        {Mistake}. I'll spread the tale.
told       The tomcat's out of lives? But he had nine!
told       He wasted five or six in chasing mine.
told       He'd leap, and miss, and sit, and wash a toe.
told       I wish, just once, I'd flown a little low.
truth      {Where}, a sack, a dent, some fur.
truth      The tomcat's out of lives, and out of purr.

call       Dear tomcat, what's that cough? Would you prefer...
complain   Fur.
hope       A fir! For Christmas! Rather early, sir.
mistake    the tomcat's bought a tree

call       What's on your whiskers? Tell me, or I'll scream.
confess    Cream.
hope       For shaving! You're a dandy, it would seem.
mistake    the tomcat's had a shave

call       What do you live by, dear? Our public laws?
confess    Claws.
hope       A clause! You are a lawyer! Plead my cause.
mistake    the tomcat's at the Bar

call       And all those songs are hymns, I must conclude?
contradict Lewd.
hope       With lutes! A serenade! To set the mood.
mistake    the tomcat plays the lute

call       Whose barn is this? I would not undermine...
confess    Mine.
hope       A mine! Of gold? That's why your whiskers shine.
mistake    the tomcat owns a mine

call       Remember how we chatted, months ago?
complain   Go.
hope       You go! To what? The opera? Bravo!
mistake    the tomcat loves a show

call       You're kind to birds, and noted for restraint.
contradict Ain't.
hope       A saint! You said so! Fetch the golden paint.
mistake    the tomcat is a saint

call       Dear tomcat, are you in? Are you about?
missing    Out.
hope       He's snubbing me. He always did, the lout.
mistake    the tomcat's in a huff

call       How many lives are left, you furry nun?
missing    None.
hope       A vow of silence! Well, it can be done.
mistake    the tomcat's taken vows
