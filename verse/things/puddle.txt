thing      puddle
level      floor
was        lay looking at the roof
map        {Where}, a yard of fallen sky.
map        {Mistake}. I wonder why.

call       Dear puddle, how was winter? Was it nice?
complain   Ice.
hope       An ice! Vanilla? Oh, do name your price.
mistake    the puddle runs a shop

call       What do you dream of being, with devotion?
confess    Ocean.
hope       A notion! Do go on. I'll put the motion.
mistake    the puddle has a plan

call       You're from a mountain spring. I need no proof.
contradict Roof.
hope       From up above! No wonder you're aloof.
mistake    the puddle's heaven-sent

call       You're sweet and clear, and good enough to drink?
contradict Ink.
hope       In ink! Your memoirs! I'm in those, I think.
mistake    the puddle's writing books

call       What sort of waves have you? A double? Triple?
confess    Ripple.
hope       With raspberries! And have you got a tipple?
mistake    the puddle serves dessert

call       Who lives in you? A mermaid? I'll approach.
confess    Roach.
hope       A brooch! For me? And coming by the coach?
mistake    the puddle's bought a brooch

call       How deep you are! A fathom, at a pinch?
contradict Inch.
hope       Give you an inch, you'll take a mile. A cinch!
mistake    the puddle's going far
