# A rule's name is at the margin, and its choices are indented below it. " / " parts two lines.
# {word} is another rule or a slot, and {Word} is the same with a capital. The slots have fixed
# rhythms, so that any filling scans:
#   {name}     "tractor"
#   {where}    "due north of me"
#   {was}      "stood dreaming of the road"
#   {mistake}  "the tractor is a tsar", and {other} is a second one

# Before the first call of the night.
dusk
  I wake, and count my toes, and find them ten. / {Waking}, and it's March again.
  The winter's done. I'm thinner by a third. / {Waking}, longing for a word.
  I've slept five months, and dreamed about a fly. / {Waking}, and I blink one eye.
  It's dusk, and spring, and time that I arose. / {Waking}, and I blow my nose.

waking
  I shake my elbows
  I air my wingtips
  I smooth my whiskers
  I stretch my fingers

# She turns to a thing, and remembers it.
near
  {Where}, the {name}, close at hand, / {Was}{and}
  {Where}, the {name}, very nigh, / {Was}. I'll only sigh.

far
  {Where}, the {name}, far away, / {Was}{ay}
  {Where}, the {name}, at the back, / {Was}. My voice may crack.

memory
  {Where}, the {name}, I recall, / {Was}{all}
  {Where}, the {name}, late last year, / {Was}{ear}
  {Where}, the {name}, in repose, / {Was}{ose}
  {Where}, the {name}, says my chart, / {Was}{art}
  {Where}, the {name}, if I'm right, / {Was}{ight}
  {Where}, the {name}, I believe, / {Was}{eve}

and
  , and thought it grand.
  , I understand.

ay
  . I hum that way.
  , the livelong day.

all
  , admired by all.
  . I think I'll call.
  , and that was all.

ear
  , the poor old dear.
  . I cock an ear.
  . Now, is it here?

ose
  . I tune my nose.
  . And so, here goes.
  , before it froze.

art
  . I'll make a start.
  , the dear old heart.
  , and looked so smart.

ight
  , a noble sight.
  . I'll be polite.
  , by day and night.

eve
  , one autumn eve.
  , and watched me leave.

# She turns to a thing, with her head full of another.
news
  {Mistake}! I can't keep still. / I'll tell the {name}. Yes, I think I will.
  {Mistake}. If that is so, / The {name} will be simply wild to know.
  Now that {mistake}, I ought / To give the poor old {name} further thought.
  I hear {mistake}. Who knows / What news the {name} has? I tune my nose.
  {Mistake}! Well, well. And now / I give the {name} my politest bow.
  They say {mistake}. (I do.) / Perhaps the {name} has some good news too.
  {Mistake}, so who can tell? / The {name} may be doing just as well.
  {Mistake}, but I'm no snob: / The humble {name} also does its job.

# Her mistakes begin to support each other.
tangle
  {Mistake}, and so, of course, / {Other}. I have a source.
  {Mistake}; and that is why / {Other}. They can't both lie.
  {Mistake}. That would explain / How come {other}. It's plain!
  {Mistake}, and, what is more, / {Other}. I'm keeping score.

# She goes back to a thing, believing what she made of it last time.
again
  {Mistake}, I'm proud to know. / I'll just go back and say one more hello.
  {Mistake}! One can't ignore / A friend like that. I turn, and ask some more.
  I know {mistake}, but still / I haven't, as to details, had my fill.
  {Mistake}. It told me so. / And so, {where}, once more I go.

# She has used up a thing's echoes.
spent
  The {name} and myself have said our say. / {Mistake}. Hip hip hooray!
  I've asked the {name} all a lady can. / {Mistake}. It's on my plan.
  I pass the {name} with a how-d'you-do. / {Mistake}. That's nothing new.

# She faces a thing that has gone, before she has heard enough to bear it.
shy
  {Where}, the {name}. Now I'm shy. / I'll warm my nose on others, then I'll try.
  {Where}, the {name}. Not just yet. / It's very quiet there. I shall not fret.
  {Where}, the {name}, dear to me. / I'll ask some others first, and then we'll see.

# She goes back to a thing that has gone.
again-gone
  {Mistake}. That must be why. / It cannot hurt to have another try.
  {Mistake}, or I mistook. / I'll just go back and have another look.

spent-gone
  I listen for the {name}, all the same. / {Mistake}. It's not to blame.
  {Mistake}. I know, I know. / I'll only wait a moment, then I'll go.

# She faces a thing that she has been told about.
known-gone
  {Where}, the {name} isn't there. / I dip a wing, politely, to the air.

# She begins her map. A thing that answered has its own couplet there, in its file.
dawn
  The slates go grey. I hang, and clear my nose, / And here's my map, so far as mapping goes.
  The blackbird's up. I fold my wings up tight, / And say by heart the map I made tonight.
  A crack of day has got beneath the door. / I'll say my map, and then I'll say no more.
  The east turns pink, and I am upside down: / The very pose for poets of renown.

map-gone
  {Where}, a yard or two of air. / {Mistake}. I've marked it there.
  {Where}, I've drawn a dotted line. / {Mistake}, so that's all fine.
  {Where}, I've left a little space. / {Mistake}. I'll keep the place.
  {Where}, my voice did not come back. / {Mistake}. I'm keeping track.
  {Where}, I only heard the wall. / {Mistake}, dear, that is all.

map-unasked
  {Where}, the {name}, I presume. / I never asked, but I have left it room.
  {Where}, the {name}, as before. / I took it all on trust, and asked no more.
  {Where}, the {name}, never fear. / I've copied it, and hope it's really here.
  {Where}, the {name}, at a guess, / And, if I'd asked, it would have told me yes.
  {Where}, the {name}, I should say. / It's not the sort of thing that goes away.
  {Where}, the {name}, so I think. / I've done that bit in pencil, not in ink.
  {Where}, the {name}, like as not. / I meant to call, but, really, I forgot.
  {Where}, the {name}, I expect. / I'll send a card, to pardon my neglect.
  {Where}, the {name}, in the dark. / I've put a very tiny question mark.
  {Where}, the {name}, safe and sound. / At least, it was, when last I fluttered round.
