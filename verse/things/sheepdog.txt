thing      sheepdog
level      wall
was        lay twitching in a dream
told       The sheepdog's died? At Christmas? In his sleep?
told       But who has had the heart to tell the sheep?
told       He used to count them in, and count me too.
told       I hope that someone told him, "That'll do."
truth      {Where}, a collar on a hook.
truth      The sheepdog's day is done. The sheep still look.

call       Dear sheepdog, why so still? So woebegone?
missing    Gone.
hope       He's sleeping. I shall let him slumber on.
mistake    the sheepdog's fast asleep

call       And how's your long day's work, out in the clover?
missing    Over.
hope       He's out. He always was a dreadful rover.
mistake    the sheepdog's on a walk

call       What have you come to, now, my good old friend?
missing    End.
hope       He's run ahead. He's just around the bend.
mistake    the sheepdog's run ahead
