thing      milk churn
level      wall
was        stood cool and very grand
map        {Where}, a shoulder, round and cold.
map        {Mistake}, or so I'm told.

call       Dear milk churn, what's the thing that makes you shudder?
complain   Udder.
hope       You're going boating? Yes, you'll want a rudder.
mistake    the milk churn has a yacht

call       What's left in you, now cream has gone away?
confess    Whey.
hope       This way? You'll show me round? Oh, happy day!
mistake    the milk churn offers tours

call       What does your milk do when the weather's stern?
confess    Turn.
hope       You do a turn! On stage! I'd love to learn.
mistake    the milk churn's on the stage

call       You smell a little odd. Has much occurred?
confess    Curd.
hope       Of lemon! And for tea! I'll spread the word.
mistake    the milk churn's making tarts

call       What fun, to hear the cart, and climb aboard!
contradict Bored.
hope       You're on the Board! And next they'll make you Lord.
mistake    the milk churn chairs the Board

call       What do you weigh? A figure that would stun?
complain   Ton.
hope       A tan! You've been abroad, and had some sun.
mistake    the milk churn's been to Spain

call       You're silver, dear. I've read the bulletin.
contradict Tin.
hope       Tin wedding! Ten years married! Do come in.
mistake    the milk churn has a wife
