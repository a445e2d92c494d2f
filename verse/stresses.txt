# The words that aren't in sounds.txt, by shape: / is the stressed syllable, and x is any other.

/ a ah and are bat been cakes can could did girl gong grand had has have how i i'll i've in is it
/ jam let lies look me mean men much my new of one road sea she's shoes should so stood take tell
/ ten the they they're to toe trick tsar twins tyres wants way well what which with won yes you
/ you're your

/x chutney clever daughter dreaming favour gladly having little massey's meadows myra running
/x russian sailor selling shipwreck something tractor tractor's very

x/ polite

/xx family glorious handsomely

x/xxx magnificently
