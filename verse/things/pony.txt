thing      pony
level      wall
was        stood sighing in his hay
map        {Where}, a warm and breathing hill.
map        {Mistake}. It's such a thrill.
told       The pony's sold? They took him to the fair,
told       And looked inside his mouth, with people there?
told       He never gave me much, except his sighs,
told       But no one ever kept such lovely flies.
truth      {Where}, a halter, hanging slack.
truth      The pony's sold. They never sell them back.

call       Dear pony, shall we see a matinee?
contradict Nay.
hope       A neigh! That's "yes" in Horse. Oh, happy day!
mistake    the pony's booked a box

call       What shall I bring you? Poems? Little notes?
complain   Oats.
hope       Wild oats! Dear me! Do mind the petticoats.
mistake    the pony's sowing oats

call       What's full of burrs? What tangles still remain?
complain   Mane.
hope       The Spanish Main! So you've been robbing Spain!
mistake    the pony's sacked Cadiz

call       You won your race? You galloped like a blast!
contradict Last.
hope       At last you won! I knew that you were fast.
mistake    the pony's won the cup

call       You're free to roam? On no one you depend?
contradict Penned.
hope       You've penned a line! To me, your oldest friend!
mistake    the pony's dropped a line

call       What weighs on you? Don't tell me it's defeat.
complain   Feet.
hope       A feat! You jumped the gate and cleared the street!
mistake    the pony jumped the gate

call       How are you feeling? Shall I come across?
complain   Cross.
hope       I'll cross at once! You have a lovely gloss.
mistake    the pony asked me in

call       Dear pony, are you sulking? Be consoled.
missing    Sold.
hope       He's got his nosebag on, against the cold.
mistake    the pony's having tea

call       Where did they lead you? Was it some affair?
missing    Fair.
hope       He's thinking what to say. I know he's there.
mistake    the pony's lost for words
