thing      sickle
level      wall
was        hung, curving like the moon
map        {Where}, a thin and hanging smile.
map        {Mistake}, and in some style.

call       Dear sickle, why so stealthy? Why this creeping?
confess    Reaping.
hope       You're reading! Well, good books are worth the keeping.
mistake    the sickle loves to read

call       What do you do when daisies come in bloom?
confess    Loom.
hope       A loom! You weave! So useful in a room.
mistake    the sickle's weaving rugs

call       What do you do to thumbs? A friendly snip?
confess    Nip.
hope       A nip! Of sherry? Just the smallest sip.
mistake    the sickle's pouring drinks

call       And how d'you treat the thistles, great and small?
confess    Maul.
hope       The Mall! You shop in London, hats and all?
mistake    the sickle shops in town

call       What have you lost? You mustn't disappoint.
complain   Point.
hope       On point! A ballerina, every joint!
mistake    the sickle's on her toes

call       Who gets the work, these days, while you relax?
complain   Axe.
hope       He acts! Your cousin! And he's earning stacks?
mistake    the sickle knows a star

call       You're kind at heart, and never would demean.
contradict Mean.
hope       You mean it! You're the kindest I have seen.
mistake    the sickle's sweet on me
