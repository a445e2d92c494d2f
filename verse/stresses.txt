# The words that aren't in sounds.txt, by shape: / is the stressed syllable, and x is any other.

/ a ah am an and are arms as ask asked at bad bail ball barn barred bat be beam been bells bet big
/ blink blow book booked books born both bought box boy boys brass brave breathe bring broke brooch
/ brook burrs but by cakes calf called calls came can't card cards catch caught cheers chef chest
/ claim clear cleared climb close cock come comes cook couch could count court crack crowd crown
/ cruise cup dance dare day's de deep did dig does don't done dotes drawn draws dream dreamed drip
/ drips dropped due dusk ears east far feared feat felt fetch few fifth fills find first five fixed
/ fling fold fond for four france free friends from full fur gales gate get gets gift girl give gong
/ good got grace great green grey groan guest hang has hat have he he's held her here's high him hip
/ his hold holds hope horse how how's hurt i'd i'll i'm i've if in is it it's its jack jam jazz
/ joints jumped just keep keeps kept kind king kiss kissed knack knight lack lake late law lawns lay
/ lead leaned learned least leek left legs let lick lies like likes lives lode loft long looked lost
/ lot loves main make makes map march marked maud mean means men might mile mind minds months moths
/ much must my nail napped need needs neigh news niece none north note nude oaks of off oh oils once
/ one or our owns paint paints pass past peck pines pink plans plump points poor popped post proud
/ put quite race rare reach real reign roam roar rooks run rungs runs sacked safe sage said sat save
/ says scent school sea seat seek send sent serves shade shake shakes shall she she's shoes shop
/ short should show sides silk slang slates slept slim small smooth snug soft sort south splits
/ spread spring staked stand stay steed stood straight strap stretch stretched strolled such sums
/ sure swayed sweet tact take takes talk tea tense than thank that that's the them then there's they
/ they're they've things this those though three thrilled through tick tied time tip to toe toes
/ toff took tour tree trick trip trump tsar tune turn turns twelve twins tyres up us used vere verse
/ voice wait wake wales walk want wants warm was waves way we we'll we're wears wed weep weighs
/ welsh went were west what what's wheels when where whist who who's whom wild wind wings with won
/ words work worth would write wrote yard you'd you'll you're you've your yours zoo

/x also always ancient answer any artists autumn baby barrow barrow's being better blackbird's
/x blinking boarding bookworm breathing bucket bucket's business cannot carry catching cheerful
/x christmas chutney clever combing coming copied costly counting country dancing daughter dearie
/x details dinners doesn't doing dotted dreadful dreaming easy echoes either elbows evening ever
/x every fallen fancies farmer's fathom favour feeling figure finely finest fingers firmly
/x fledglings gallon galloped getting gladly going handle's happens happy harvest haven't having
/x headway heaven hiding highly highness honour's idling keeping ladder's lady lantern lantern's
/x leaking learning letters listen little livelong living llama longing looking losing lovely lucky
/x lying mapping massey's meadows memoirs mermaid merry midges modern moment mountain moving myra
/x nearly neighbour never newly nicely nobly nodding nosebag nosy nothing notion oldest others
/x packing pardon paris party pencil people pester pious pitchfork pitchfork's planning playing
/x plenty poems poets polka pony pony's portrait posing puddle puddle's question quiet rafter
/x rafter's ragtime reading really reason resting robbing rouble running russian saddle saddle's
/x sailor saving saying scarecrow scarecrow's secret selling sheepdog sheepdog's shipwreck sighing
/x simply sleeping slimming something somewhere sowing spanish splendid sturdy sulking swallow
/x swallow's talking tangles tapping thinker thinking thinner tickles timber tinny tiny tossing
/x tractor tractor's travel trimmest turkey turkey's twitching upright upside venice very walking
/x wedding welcome whiskers wholly wicket wingtips winter winter's wintered wonder wouldn't writing
/x younger

x/ against agree ahead amen around asleep astride below beneath cadiz cravat delights dessert
x/ indoors myself okay perhaps proposed reveal surprise throughout towards unique upon

/xx acrobat delicate difficult family glorious handsomely raspberries sausages studying tournaments
/xx watertight wintering

x/x another invited politest potatoes together unlighted vanilla

xx/ indisposed introduce overcome

x/xx spectacular

x/xxx magnificently
