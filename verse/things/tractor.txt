thing      tractor
level      wall
was        stood dreaming of the road
map        {Where}, four wheels and one bad brake.
map        {Mistake}, and no mistake.
told       The tractor's towed? Not driven? On a chain?
told       And backwards, I suppose, and in the rain.
told       He always said he'd see the road one day.
told       I hope they let him steer, a little way.
truth      {Where}, some oil, and lots of air.
truth      The tractor's towed. I swerve as if he's there.

call       Dear tractor, are you something I can trust?
confess    Rust.
hope       A Russian! So polite, and so robust.
mistake    the tractor is a tsar

call       You're running well, I take it? All correct?
contradict Wrecked.
hope       A shipwreck! You're a sailor, I suspect.
mistake    the tractor's been to sea

call       How grand you look! How handsomely attired!
complain   Tired.
hope       You mean new tyres! They're very much admired.
mistake    the tractor's newly shod

call       What clever trick did Massey's men install?
confess    Stall.
hope       A stall! With jam, and chutney, cakes and all?
mistake    the tractor's selling jam

call       What is it in the meadows you admire?
complain   Mire.
hope       Ah, Myra! She's the daughter of the squire.
mistake    the tractor has a girl

call       What favour could a little bat bestow?
confess    Tow.
hope       A toe? I've ten. I'll gladly let one go.
mistake    the tractor wants my toe

call       And which way lies your glorious career?
confess    Rear.
hope       You mean to rear a family! My dear!
mistake    the tractor's having twins

call       They tell me you're magnificently strong.
contradict Wrong.
hope       A gong! You should have had one all along.
mistake    the tractor won a gong

call       Dear tractor, what new honour's been bestowed?
missing    Towed.
hope       Too proud to speak! Or idling down the road.
mistake    the tractor's just popped out

call       And what is in your place, so big and square?
missing    Air.
hope       I hear right through him. Slimming, I declare!
mistake    the tractor's very slim
