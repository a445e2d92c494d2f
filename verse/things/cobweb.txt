thing      cobweb
level      roof
was        hung knitting in the draught
map        {Where}, a whisper, hung on thread.
map        {Mistake}, or so it said.

call       Dear cobweb, up so high, and not afraid?
confess    Frayed.
hope       A fringe! The latest thing, and all hand-made.
mistake    the cobweb has a fringe

call       What do you do with callers? Stand a treat?
confess    Eat.
hope       You dine them! And you find them each a seat!
mistake    the cobweb's giving feasts

call       What's left of Mister Fly, who came to swing?
confess    Wing.
hope       A whole new wing! For guests! The very thing.
mistake    the cobweb's built a wing

call       You tell the gnats it's very safe for flying?
confess    Lying.
hope       A lion! And you've tamed it! Gratifying.
mistake    the cobweb tames wild beasts

call       Who taught you how to spin, and weave, and twitch?
confess    Witch.
hope       Which school? So many choices! You are rich.
mistake    the cobweb has degrees

call       What do you dread, up in your cobweb room?
complain   Broom.
hope       In bloom! You are! And shall I meet the groom?
mistake    the cobweb is a bride

call       How do you hold your friends? With appetite?
confess    Tight.
hope       In tights! Of silk! You must be quite a sight.
mistake    the cobweb's wearing tights
