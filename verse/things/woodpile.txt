thing      woodpile
level      wall
was        stood stacked against the cold
told       The woodpile's burnt? The oak, the ash, the beech?
told       I'd like a moment, please, before my speech.
told       I thought the winter mild, and never guessed
told       That it was him. He always did his best.
truth      {Where}, some bark, a patch of dust.
truth      The woodpile kept us warm, as woodpiles must.

call       Dear woodpile, what's become of you? Remember?
missing    Ember.
hope       He's quiet. He was quiet in November.
mistake    the woodpile's lying low

call       To what, this bitter year, did you aspire?
missing    Pyre.
hope       He doesn't say. He's gone to join a choir.
mistake    the woodpile's joined a choir

call       And which way did you leave? They say you flew.
missing    Flue.
hope       He's rising in the world. I always knew.
mistake    the woodpile's going up
