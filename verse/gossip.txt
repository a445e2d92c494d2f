# She passes an earlier mistake on, and anything in the barn may answer it.

call       {Mistake}. Is that not so?
contradict Not so.
hope       Not so, but more so! That is good to know.

call       {Mistake}. Is that not true?
contradict Not true.
hope       Not two, but three have said so, counting you.

call       {Mistake}. Am I not right?
contradict Not right.
hope       Not write? No, no, I'll tell them all tonight.

call       {Mistake}! Are you not glad?
complain   Not glad.
hope       Not glad, but thrilled! The finest news you've had.

call       {Mistake}; on that, rely.
contradict Lie.
hope       Lie down? You're overcome! And so was I.

call       {Mistake}, or so I've heard.
contradict Erred.
hope       You heard it too! And from a little bird?

call       {Mistake}, I've just found out.
contradict Doubt.
hope       No doubt! It's all that people talk about.

call       {Mistake}, let none debunk.
contradict Bunk.
hope       A bunk! For me? I'll go and fetch my trunk.

call       {Mistake}. My notes are spotty.
contradict Potty.
hope       A party, yes! And people call me dotty.

call       {Mistake}, and that's no hoax.
contradict Hoax.
hope       The oaks have heard? They are such nosy folks.

call       {Mistake}, as I believe.
complain   Leave.
hope       You give me leave to spread it, I perceive.

call       {Mistake}! I'll talk nonstop!
complain   Stop.
hope       Stop here the night? I'd love to, but must hop.

call       {Mistake}. I've such quick wit!
complain   Quit.
hope       Yes, quite! You do agree with every bit.

call       {Mistake}. I'll say no more.
complain   No more.
hope       You'd know some more? I've plenty still in store.

call       {Mistake}. That's clear enough.
complain   Enough.
hope       Enough to make you weep! It's moving stuff.

call       {Mistake}. But there, I prattle.
contradict Rattle.
hope       A rattle! There's a baby! Tell the cattle!
