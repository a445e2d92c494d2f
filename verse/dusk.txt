# What the barn itself says when she wakes. These teach the trick.

call       Good evening, barn! It's only me. Don't scold.
complain   Cold.
hope       You called? For me? You have a heart of gold.

call       What have you kept for me, throughout my slumber?
confess    Lumber.
hope       A number of delights! Oh, any number.

call       What's new, dear barn? Come, tell me, what's the rage?
complain   Age.
hope       It's been an age! But now we turn the page.

call       Dear barn, how snug you are tonight, and cheery!
contradict Eerie.
hope       He calls me "dearie"! Now I'm not so weary.

call       What did the blizzards do to all your store?
complain   Tore.
hope       A tour! You'll give me one? Of every floor?

call       And how's the farm, dear barn? Is business growing?
contradict Owing.
hope       It's owing all to me? That's well worth knowing.

call       How were you, while I napped a short while only?
confess    Lonely.
hope       Lovely, you say? I feared you might be lonely.

call       What did you do, with me asleep inside?
confess    Sighed.
hope       You're on my side! It fills my heart with pride.

call       What's that I hear, dear barn? A brook? A creek?
complain   Creak.
hope       A creek! With midges! Dinners for a week!
