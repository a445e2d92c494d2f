thing      turkey
level      wall
was        stood getting nicely plump
told       The turkey was the dinner? Not the guest?
told       He told me he was going to be dressed.
told       And then a crust? And then a week of stew?
told       They always said he'd go a long way, too.
truth      {Where}, a wishbone on a shelf.
truth      The turkey gave, at Christmas, of himself.

call       Dear turkey, how was Christmas? Still unbeaten?
missing    Eaten.
hope       No word. He must be boarding, then, at Eton.
mistake    the turkey's gone to school

call       What are you hiding in? I cannot spy.
missing    Pie.
hope       It's hide-and-seek. He always has been shy.
mistake    the turkey's only shy

call       And where were you invited? Name the spot.
missing    Pot.
hope       No answer. Somewhere nice, I hope, and hot.
mistake    the turkey's somewhere warm
