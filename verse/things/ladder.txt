thing      ladder
level      wall
was        leaned, thinking of the loft
map        {Where}, twelve rungs that reach the hay.
map        {Mistake}, I'm glad to say.
told       The ladder's gone next door? Then that is that.
told       They've had our rake for years, and Grandpa's hat.
told       I never had to climb him, having wings,
told       But it was nice that someone leaned on things.
truth      {Where}, two dents, and nothing more.
truth      The ladder is on loan, and lives next door.

call       Dear ladder, why so tense and highly strung?
complain   Rung.
hope       You've rung the bells? A wedding! And so young!
mistake    the ladder's newly wed

call       You stand so straight, so upright and so clean.
contradict Lean.
hope       You are! The trimmest figure I have seen.
mistake    the ladder's losing weight

call       What happens if the farmer's boy should stumble?
confess    Tumble.
hope       An acrobat! And yet you stay so humble.
mistake    the ladder does the splits

call       What is it, in your joints, that makes you squirm?
complain   Worm.
hope       A bookworm! Are you studying this term?
mistake    the ladder's reading law

call       What do you do all day, on either stilt?
confess    Tilt.
hope       At tournaments! A knight, and finely built.
mistake    the ladder is a knight

call       Your rungs are sound? I'd take them at a trot.
contradict Rot.
hope       You wrote a book? Oh, don't reveal the plot!
mistake    the ladder wrote a book

call       Who's living in the straw beneath you, ladder?
confess    Adder.
hope       A friend who's good at sums! I can't be gladder.
mistake    the ladder's learning sums

call       Dear ladder, you are there? I'm not mistaken?
missing    Taken.
hope       He's lying down, and difficult to waken.
mistake    the ladder's lying down

call       What did the neighbour want, who came alone?
missing    Loan.
hope       He's gone to have a climb, all on his own.
mistake    the ladder's up a tree
