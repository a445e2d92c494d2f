# The words that aren't in sounds.txt, by shape: / is the stressed syllable, and x is any other.

/ a ah am an and are as ask asked at back bail ball barn barred bat be beam been bells best bet big
/ blink blow book booked books born both bought box boy boys brass brave breathe bring broke brooch
/ brook burrs but by cakes calf called calls came can't cards catch caught cheers chef chest claim
/ clear cleared climb close cock come comes cook couch could count court crowd crown cruise cup
/ dance day's de deep did dig does don't done dotes down draws dream dreamed drips dropped due dusk
/ ears east far feared feat felt fetch few fifth fills find fine first five fixed fling fond for
/ france free friends from full fur gales gate get gets gift girl give gong good got grace great
/ green groan guest has have hay he he's her hide high hill him hip his hold hope horse how how's
/ hung hurt i'd i'll i'm i've if in is it it's its jack jam jazz joints jumped just keep keeps kept
/ kind king kiss kissed knack knew knight lack lake late law lawns lay lead leaned learned leek left
/ let lick lies like likes line lives lode loft long looked lost lot love loves main make makes
/ march maud mean means men might mile mind minds months moths much must my nail napped need needs
/ neigh news niece none north nude oaks of off oh oils once one or our owns paint paints pass past
/ peck pines plans plump poor popped post proud put quite race rare real reign roam roar rooks run
/ rungs runs sacked sage said sat save says scent school sea seat seek send sent serves shade shake
/ shakes shall she she's shoes shop short should show sides silk slang slept slim smooth snug soft
/ sort sound south splits spread spring staked stand stay steed stood straight stretch stretched
/ strolled such sums sure swayed sweet tact take takes talk tea tense than thank that that's the
/ them then there's they they're they've thing things this those though three thrilled through tick
/ tied tight time tip to toe toes toff took tour tree trick trip trump tsar tune turn twins tyres up
/ us used vere verse wait wake wales walk wall want wants warm was waves way we we'll we're wears
/ wed weep weighs welsh went were west what what's when where whist who who's whom wild wind with
/ won words work worth would write wrote yes you'd you'll you're you've your yours zoo

/x also always ancient answer any artists autumn baby barrow barrow's being better blinking boarding
/x bookworm bucket bucket's business cannot carry catching cheerful christmas chutney clever combing
/x coming costly counting country dancing daughter dearie details dinners doesn't doing dreadful
/x dreaming easy echoes either elbows evening ever every fancies farmer's fathom favour feeling
/x figure finely finest fingers firmly fledglings gallon galloped getting gladly going handle's
/x happens happy harvest haven't having headway heaven hiding highly highness honour's idling
/x keeping ladder's lady lantern lantern's learning letters listen little livelong living llama
/x longing looking losing lovely lying massey's meadows memoirs mermaid merry midges modern moment
/x mountain moving myra nearly neighbour never newly nicely nobly nodding nosebag nosy nothing
/x notion oldest others packing paris party people pester pious pitchfork pitchfork's planning
/x playing plenty poems polka pony pony's portrait posing puddle puddle's quiet rafter rafter's
/x ragtime reading reason resting robbing rouble running russian saddle saddle's sailor saving
/x saying scarecrow scarecrow's secret selling sheepdog sheepdog's shipwreck sighing simply sleeping
/x slimming something somewhere sowing spanish splendid sturdy sulking swallow swallow's talking
/x tangles tapping thinker thinking thinner tickles timber tossing tractor tractor's travel trimmest
/x turkey turkey's twitching upright venice very walking wedding welcome whiskers wholly wicket
/x wingtips winter winter's wintered wonder wouldn't writing younger

x/ above against agree ahead amen around asleep astride before below beneath cadiz cravat delights
x/ dessert indoors myself okay perhaps proposed reveal surprise throughout towards unique upon

/xx acrobat delicate difficult family glorious handsomely raspberries sausages studying tournaments
/xx watertight wintering

x/x another invited politest potatoes vanilla

xx/ indisposed introduce overcome

x/xx spectacular

x/xxx magnificently
