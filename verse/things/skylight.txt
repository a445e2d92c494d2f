thing      skylight
level      roof
was        looked out on half a moon
map        {Where}, a square of thinning night.
map        {Mistake}, as is its right.

call       Dear skylight, what's that spot on you? A star?
contradict Tar.
hope       A tar! A sailor! Have you travelled far?
mistake    the skylight's sailed the seas

call       What dims you, dear? Come, give me one big rhyme.
complain   Grime.
hope       It rhymes! You are a poet in your prime.
mistake    the skylight's good at rhymes

call       What do you do when April showers sweep?
confess    Weep.
hope       For joy! I know. Your feelings run so deep.
mistake    the skylight weeps for joy

call       What do you do when courting pairs appear?
confess    Peer.
hope       A peer! My lord! I had no notion, dear.
mistake    the skylight is a lord

call       You laugh at draughts, I'm sure. You simply scoff.
complain   Cough.
hope       Some coffee! Thank you. Then I must be off.
mistake    the skylight's brewing up

call       What keeps you shut, right round and round the clock?
complain   Lock.
hope       A lock of hair! For me? Oh, what a shock!
mistake    the skylight sent a curl

call       What beats on you, and makes you so inhale?
complain   Hail.
hope       And hail to you, good fellow! Have some ale.
mistake    the skylight wished me well
