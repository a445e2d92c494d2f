# The last couplet of a night in which she has been told about all three things. As in dawn.txt, her
# hope comes first.

call       What have you left, old barn, now friends are few?
confess    You.
hope       That is my map. It's sadder, but it's true.
