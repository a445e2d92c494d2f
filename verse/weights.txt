# How much stress a word of one syllable has. Any that isn't listed here is heavy, as a noun, a verb
# or an adjective is. src/prosody.stet says where each weight may fall in a line.

# These never take a beat.
article a an the

# Conjunctions, prepositions, pronouns and helping verbs. These take a beat only in light company.
light and as at but by for from if in like nor of or some than to with
light he her him his i it its me my our she their them they us we you your
light am are be been can could is may might must shall should was were will would
light d'you he'd he's i'd i'll i'm i've it's she's they'd they'll they're they've we'll we're you'd
light you'll you're you've

# These are stressed or not, as the line needs. "Owl" and "churn" are the weak halves of names.
# The ear can't refuse one of these anywhere, so a word belongs here only if plain speech has it both
# ways. "Too" and a negative such as "can't" always keep their stress.
either all both each no not one such that that's these this those
either here here's how how's now then there there's what what's when where which who who's whom whose
either why
either down off on once out past round though through up while
either did do does had has have
either ah ay dear just oh so well yes yet
either churn churn's owl owl's
