thing      oilskin
level      wall
was        hung shrugging on a peg
map        {Where}, two sleeves without a hand.
map        {Mistake}, I understand.

call       Dear oilskin, you're no common mackintosh.
contradict Tosh.
hope       Quite posh! I thought so. Far too grand to wash.
mistake    the oilskin's rather posh

call       What badge is that, which your lapels sustain?
confess    Stain.
hope       You're staying! Good. I hoped that you'd remain.
mistake    the oilskin's here to stay

call       You keep the farmer drier than a sweater?
contradict Wetter.
hope       A waiter! At the Ritz! It just gets better.
mistake    the oilskin's at the Ritz

call       Who's lodging in your seams, at every splice?
confess    Lice.
hope       A licence! So you drive! How very nice.
mistake    the oilskin's learned to drive

call       What's in your pockets? Rubies, all a-glitter?
confess    Litter.
hope       A litter! Puppies! Do you need a sitter?
mistake    the oilskin's having pups

call       How are your elbows? Do forgive my staring.
complain   Tearing.
hope       You're tearing off to town! How very daring.
mistake    the oilskin's off to town

call       And was the winter short? It skipped along?
contradict Long.
hope       You long for me! I hadn't read you wrong.
mistake    the oilskin longs for me
