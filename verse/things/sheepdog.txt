thing      sheepdog
level      wall
was        lay twitching in a dream

call       Dear sheepdog, why so still? So woebegone?
missing    Gone.
hope       He's sleeping. I shall let him slumber on.
mistake    the sheepdog's fast asleep

call       And how's your long day's work, out in the clover?
missing    Over.
hope       He's out. He always was a dreadful rover.
mistake    the sheepdog's on a walk

call       What have you come to, now, my good old friend?
missing    End.
hope       He's run ahead. He's just around the bend.
mistake    the sheepdog's run ahead
