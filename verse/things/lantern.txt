thing      lantern
level      wall
was        hung blinking on its nail
map        {Where}, a small, unlighted moon.
map        {Mistake}, and none too soon.

call       Dear lantern, how's your warm and merry glow?
complain   Low.
hope       Hello to you! It means a lot, you know.
mistake    the lantern said hello

call       What is it that you lack? Do tell me, quick.
complain   Wick.
hope       A wicket! And you'll need a bat. Good pick!
mistake    the lantern needs a bat

call       And what's the secret of your cheerful flicker?
confess    Liquor.
hope       A lick of paint! There's nothing does it quicker.
mistake    the lantern's painted red

call       What's left of moths who come to see you flash?
confess    Ash.
hope       They're up the ash tree? Thank you! I must dash.
mistake    the lantern's kind to moths

call       What do you never get, for all your toil?
complain   Oil.
hope       In oils! A portrait! Mind it doesn't spoil.
mistake    the lantern paints in oils

call       What do you do all day? I'm sure you blaze.
contradict Laze.
hope       Make lace! By hand! That merits every praise.
mistake    the lantern's making lace

call       I hear it's quite spectacular, your flame.
contradict Lame.
hope       A llama! Yours? And has it got a name?
mistake    the lantern keeps a zoo
