thing      rooster
level      wall
was        stood tuning up for dawn
map        {Where}, a comb and one sharp eye.
map        {Mistake}. I cannot lie.

call       Dear rooster, you're the master here, you know.
contradict No.
hope       You know you are! It's nice to have it so.
mistake    the rooster runs the farm

call       Where do you live? A palace? Give the scoop.
contradict Coop.
hope       A coup! You've seized the yard, with all your troop!
mistake    the rooster's led a coup

call       How many wives have you? I've asked before.
confess    Four.
hope       "Fore!" So it's golf! And what a handsome score.
mistake    the rooster's playing golf

call       What do the hens do, dear, while you display?
complain   Lay.
hope       A lay! You are a minstrel! Sing away.
mistake    the rooster plays the harp

call       And what's your word at dawn? It's never crude?
confess    Rude.
hope       Rude health! It's all that sun, and country food.
mistake    the rooster's in the pink

call       You make the sun come up, as you suggest?
confess    Jest.
hope       You joust! So that is why you wear a crest.
mistake    the rooster likes to joust

call       You're up at five, the villagers relate.
contradict Late.
hope       A latte! Yes, with something on a plate.
mistake    the rooster's making toast
