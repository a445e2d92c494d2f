# The last couplet of the night. Here her hope comes first, so that the barn has the last word.

call       What holds us two together, hand in glove?
confess    Love.
hope       The day comes leaking through the slates above.

call       What now, old barn, when I am all undressed?
confess    Rest.
hope       That is my map, and I have done my best.

call       What am I, barn, to you? Do I endear?
confess    Dear.
hope       And that's my map, to last me for a year.

call       How did I do? The sky is getting bright.
confess    Right.
hope       And that's the barn, as I have heard tonight.

call       How goes it, barn, with all who in you dwell?
confess    Well.
hope       My map is done, and there's no more to tell.
