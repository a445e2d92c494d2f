thing      piglet
level      wall
was        lay snoring in the straw
told       The piglet's bacon? Streaky, do you mean?
told       And it was I who said he looked too lean.
told       He told me he was going into town.
told       He'd had a bath. They'd even brushed him down.
truth      {Where}, a trough, and not a squeak.
truth      The piglet goes to breakfast twice a week.

call       Dear piglet, is your future well secured?
missing    Cured.
hope       He's lost his cough! I feel so reassured.
mistake    the piglet's lost his cough

call       You've moved? Where to? I have a map; I'll mark it.
missing    Market.
hope       He's bought a van, I think, and gone to park it.
mistake    the piglet's got a van

call       What keeps you, dear? You're safe from all assault?
missing    Salt.
hope       He doesn't hear. It's probably my fault.
mistake    the piglet's rather deaf
