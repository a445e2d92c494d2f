thing      anvil
level      wall
was        sat keeping very still
map        {Where}, a hundredweight of bell.
map        {Mistake}, and all is well.

call       Dear anvil, how's your head, now you're awake?
complain   Ache.
hope       A cake! For me? I didn't know you bake.
mistake    the anvil's baked a cake

call       And how's the hammer? Gentle as a cloud?
contradict Loud.
hope       Allowed to call! He's courting! You'll be proud.
mistake    the anvil has a beau

call       What does the blacksmith do? Do please expound.
complain   Pound.
hope       A pound! He pays you! That is very sound.
mistake    the anvil's earned a pound

call       You seem so calm. It isn't just pretence?
confess    Tense.
hope       In tents! You're going camping! That's immense.
mistake    the anvil's off to camp

call       What do you do when struck? May we discuss?
confess    Cuss.
hope       A kiss! Well, just a small one. Make no fuss.
mistake    the anvil blew a kiss

call       What was that song you sang to me just now?
complain   Ow.
hope       An hour of song! You ought to take a bow.
mistake    the anvil sings for hours

call       You have a mind where brilliant thoughts condense.
contradict Dense.
hope       A dance! With you? Then let the waltz commence!
mistake    the anvil loves to waltz
