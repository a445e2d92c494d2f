thing      mangle
level      wall
was        stood wringing both its hands
map        {Where}, two lips, pressed thin and tight.
map        {Mistake}, to my delight.

call       Dear mangle, were the Sunday shirts impressed?
confess    Pressed.
hope       The Press! You're in the papers! I'd have guessed.
mistake    the mangle's in the news

call       And how were all the socks? You may be frank.
complain   Rank.
hope       A rank! A major? Have you got a tank?
mistake    the mangle's been to war

call       What do you do to nighties in your grip?
confess    Rip.
hope       A ripping time! I'm glad you liked the trip.
mistake    the mangle's had a ball

call       What does a Monday leave you? In a sweat?
complain   Wet.
hope       A wit! The driest one I ever met.
mistake    the mangle is a wit

call       You leave the linen smooth, without a crinkle?
contradict Wrinkle.
hope       A winkle! From the seaside! How you twinkle.
mistake    the mangle's bought a pier

call       You look well fed. In what do you invest?
confess    Vest.
hope       The West! Good shares out there. The very best.
mistake    the mangle's buying shares

call       And when they turn your handle, is it great?
complain   Grate.
hope       It's great! You said so! Let us celebrate.
mistake    the mangle's feeling great
