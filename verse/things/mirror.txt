thing      mirror
level      wall
was        leaned, copying the wall
map        {Where}, a bat who sounds like me.
map        {Mistake}, we both agree.
told       The mirror fell? And every piece is lost?
told       I heard it tinkle, but I blamed the frost.
told       And what about the bat who lived inside?
told       So plain, poor thing. But, goodness, how she tried.
truth      {Where}, some glitter, swept up small.
truth      The mirror fell. I'm one bat, after all.

call       Dear mirror, and how well do you reflect?
complain   Flecked.
hope       With freckles! What a fetching, fresh effect.
mistake    the mirror's caught the sun

call       What do you give the ladies? True replies?
confess    Lies.
hope       Lie in, then, dear. It's much too soon to rise.
mistake    the mirror's lying in

call       Am I not beautiful? Do please explain.
contradict Plain.
hope       It's plain I am! Oh, stop, you'll make me vain.
mistake    the mirror thinks I'm fair

call       My nose is like a rose, or some such shape?
contradict Ape.
hope       An apricot! Much nicer than a grape.
mistake    the mirror likes my nose

call       D'you show us as we are, my dear, or flatter?
confess    Latter.
hope       A letter! We can write, as well as chatter.
mistake    the mirror writes to me

call       How many cracks have you? You look benign.
confess    Nine.
hope       Nine lives! Like cats! And every one is fine.
mistake    the mirror's like a cat

call       And what's that tingle in you? Cold champagne?
complain   Pain.
hope       A pane! You'll be a window! What a gain.
mistake    the mirror wants a view

call       Dear mirror, are you polished up and glossed?
missing    Lost.
hope       No glint of sound. It must be all this frost.
mistake    the mirror's misted up

call       What happened, dear? What was it that befell?
missing    Fell.
hope       Reflecting, I expect. It does it well.
mistake    the mirror's deep in thought
