thing      dungheap
level      floor
was        lay gently giving off
map        {Where}, a hill, both rich and ripe.
map        {Mistake}. It's just the type.

call       Dear dungheap, what's that scent? It's French? It's Greek?
confess    Reek.
hope       Eureka! Just the word I came to seek.
mistake    the dungheap's speaking Greek

call       What rises from you, dear? Your self-esteem?
confess    Steam.
hope       A Turkish bath! It's always been my dream.
mistake    the dungheap runs a spa

call       How do you feel, amid your little swarm?
confess    Warm.
hope       Towards me? Dear, you take my heart by storm.
mistake    the dungheap's fond of me

call       You're made of rose leaves, dear, and French shampoo?
contradict Pooh.
hope       The bear! I've read him. So you know him too?
mistake    the dungheap knows a bear

call       And are you, dear, a mountain, grown so plump?
contradict Lump.
hope       One lump, and milk, please. Shall I work the pump?
mistake    the dungheap's pouring tea

call       And what comes out of you? The latest news?
confess    Ooze.
hope       The Ouse! A river! With delightful views.
mistake    the dungheap owns a stream

call       What do the ladies say? You're looking snug?
complain   Ugh.
hope       A hug! Well, if you'll meet me on the rug.
mistake    the dungheap wants a hug
