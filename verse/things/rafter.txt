thing      rafter
level      roof
was        stretched out from wall to wall
map        {Where}, the beam from which I've hung.
map        {Mistake}. Oh, to be young!

call       Dear rafter, you're so young, and good as gold.
contradict Old.
hope       "Hold on"? I will! I do as I am told.
mistake    the rafter wants my hand

call       What tickles you all winter? Acrobats?
complain   Bats.
hope       You love us best! Much better than the cats.
mistake    the rafter dotes on bats

call       What were you, dear, before you took the yoke?
confess    Oak.
hope       "Okay"! How modern! Like the younger folk.
mistake    the rafter's learning slang

call       Is there a course that you would recommend?
complain   Mend.
hope       Amen! How very pious, dear old friend.
mistake    the rafter's saying grace

call       What shakes you so, and fills you with disgust?
complain   Gust.
hope       A guest! That's me! And welcome here, I trust.
mistake    the rafter likes a guest

call       What do you say when, digging in, I crouch?
complain   Ouch.
hope       A couch! You are! The best, as I can vouch.
mistake    the rafter is a couch

call       You're sound all through? As tight as any knot?
contradict Not.
hope       You've tied the knot! And I had quite forgot.
mistake    the rafter's tied the knot
