thing      barrel
level      wall
was        sat humming in the dark
map        {Where}, a boom, both round and low.
map        {Mistake}, and rightly so.

call       Dear barrel, what's your principal support?
confess    Port.
hope       A port! With ships! And you command the fort?
mistake    the barrel owns a fleet

call       What's in you? You may tell a mere outsider.
confess    Cider.
hope       Beside her! You're in love! Is it the spider?
mistake    the barrel is in love

call       And what, dear, is your noble origin?
confess    Gin.
hope       A djinn! Three wishes! Where shall I begin?
mistake    the barrel grants a wish

call       You're sober, and as empty as a drum?
contradict Rum.
hope       You've room! For guests! How kind. I'd love to come.
mistake    the barrel's letting rooms

call       Whatever has become of both your hoops?
confess    Oops.
hope       You're making soups! Enough to feed the troops!
mistake    the barrel's making soup

call       What do you do on stairs? You keep control?
contradict Roll.
hope       A role! In Shakespeare! Oh, you clever soul.
mistake    the barrel's playing Lear

call       Your beer is sparkling still? I've heard this tale.
contradict Stale.
hope       A sail! You're going boating! Mind the gale.
mistake    the barrel's bought a boat
