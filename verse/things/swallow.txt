thing      swallow
level      roof
was        sat packing for a trip
told       The swallow's left? For Africa? That far?
told       Without a coat? You know what swallows are.
told       We shared the gnats. She did the days, you see,
told       And always left the slowest ones for me.
truth      {Where}, a cup of mud, to let.
truth      The swallow's south, and hasn't written yet.

call       Dear swallow, is my verse a shade high-flown?
missing    Flown.
hope       No word. She likes a little time alone.
mistake    the swallow's indisposed

call       And where are you, you little stowaway?
missing    Away.
hope       She's planning some surprise for me, in May.
mistake    the swallow's due in May

call       What are you, dear, when all I hear is mist?
missing    Missed.
hope       I'll keep her, all the same, upon my list.
mistake    the swallow's on her way
