thing      cradle
level      wall
was        stood rocking by itself
told       The cradle's gone? A baby, down the lane?
told       Then I am glad. I am. I shan't complain.
told       It's only that I thought it rocked for me.
told       They'll put the child the wrong way up, you'll see.
truth      {Where}, a hush, a knitted sock.
truth      The cradle's found a baby it can rock.

call       Dear cradle, won't you sing a lullaby?
missing    Bye.
hope       So hushed! They've got it off without a cry.
mistake    the cradle's keeping mum

call       What happened, dear? Did someone's heart relent?
missing    Lent.
hope       I hear the wall. I wonder what it meant.
mistake    the cradle's deep in thought

call       What news? This hush is hardly to be borne.
missing    Born.
hope       I think I heard a cry, across the corn.
mistake    the cradle's back at work
