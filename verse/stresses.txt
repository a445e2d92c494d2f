# The words that aren't in sounds.txt, by shape: / is the stressed syllable, and x is any other.

/ a ah an and are as at ball bat be been bells blow book booked born bought boy brass breathe by
/ cakes came can can't catch chef claim come comes cook could cruise dance day de deep did do does
/ don't done doubt drips few fills fine fixed fling for france friend friends from full get girl
/ gold gong good got grand groan had has have hay hill hold how how's hung i i'd i'll i'm i've if in
/ is it it's its jack jam joints just keep keeps kind king kiss knew knight lack lake last law lawns
/ lay leaned leek left let lick lies like line lode loft long look lot loves made makes may me mean
/ means men might mind more moths much must my nail need needs new no nose now of off oh oils on one
/ or out owns paint paints pines plans quite rare reign run rungs sage said sat save saw scent sea
/ seat see she's shoes should so soft sound splits spring staked stand stay still stood straight
/ straw strolled such sums sure tact take tell ten tense thank that that's the them there there's
/ they they're this those though thought tip to toe toff too took tree trick tsar twins tyres up
/ vere wait wales wants warm was way we we'll wed week well welsh what what's when where who who's
/ whom why with won wrote yes yet you you'll you're you've your yours zoo

/x ancient any barrow barrow's blinking bookworm bucket bucket's carry catching cheerful chutney
/x clever combing coming costly country dancing daughter doesn't dreaming easy either fancies
/x farmer's favour figure finely firmly gallon gladly going handle's happens happy harvest having
/x highly highness ladder's lantern lantern's learning little living llama looking losing massey's
/x meadows merry myra never newly nobly nothing paris party pitchfork pitchfork's polka portrait
/x reading reason resting rouble running russian sailor saving secret selling shipwreck something
/x splendid sturdy tapping thinker thinking timber tossing tractor tractor's travel trimmest upright
/x venice very walking wedding wicket wintered

x/ away beneath delights hello polite proposed reveal

/xx acrobat delicate family glorious handsomely sausages studying tournaments watertight

x/x potatoes

x/xx spectacular

x/xxx magnificently
