thing      grindstone
level      wall
was        stood waiting for a nose
map        {Where}, a round and gritty face.
map        {Mistake}, with perfect grace.

call       Dear grindstone, where d'you go? You cover ground?
complain   Round.
hope       Right round the world! And came home safe and sound.
mistake    the grindstone's toured the world

call       You're good as new, or so I could have sworn.
contradict Worn.
hope       You're being worn! A fashion has been born.
mistake    the grindstone's all the rage

call       Your manner's smooth, although your voice is gruff?
contradict Rough.
hope       A ruff! Like Good Queen Bess! In lacy stuff!
mistake    the grindstone wears a ruff

call       What would you like, for years of such suspension?
complain   Pension.
hope       A penthouse! With a view too good to mention.
mistake    the grindstone's moving up

call       What do you do all day, to earn your grub?
complain   Rub.
hope       Ay, there's the rub! You've joined a drama club!
mistake    the grindstone quotes the Bard

call       You're never cross. I never hear you grumble.
contradict Rumble.
hope       You're hungry! Shall I send for apple crumble?
mistake    the grindstone wants its tea

call       And what d'you earn? A fortune? Such suspense!
complain   Pence.
hope       A prince! Disguised! It all makes perfect sense.
mistake    the grindstone is a prince
