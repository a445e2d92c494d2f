# The words that aren't in sounds.txt, by shape: / is the stressed syllable, and x is any other.

/ a ah am an and are arms as ask asked at bad bail baked ball barn barred bat be beam beau been beer
/ bells bet big blew blink blow board boat book booked books boom born both bought box boy boys
/ brass brave breathe bring broke brooch brook burrs but by cake cakes calf called calls calm came
/ camp can't card cards cart catch caught chairs cheers chef chest churn churn's claim clear cleared
/ climb close cock comes cook cool couch could count court crack cracks cream crowd crown cruise cup
/ dance dare day's de deep did dig djinn does don't done dotes drawn draws dream dreamed drip drips
/ dropped due dusk earned ears east far feared feat fed feed felt fetch few fifth fills find first
/ five fixed fleet fling fold fond for four france free fresh friends from full fun fur gales gate
/ get gets gift girl give glint gong good got grace grants green grey groan guest guests hands hang
/ has hat have he he's head held her here's high him hip his hold holds hope horse hour hours how
/ how's hurt i'd i'll i'm i've if is it it's its jack jam jazz joints jumped just keep keeps kept
/ kind king kiss kissed knack knight lack lake late law lawns lay lead leaned lear learned least
/ leek left legs let lick like liked likes lips lives lode loft long looked lot loves main make
/ makes map march marked maud mean means men mere might mile milk mind minds months moths much must
/ my nail napped need needs neigh news next niece none north note nude oaks odd of off oh oils once
/ one or our owns paint paints pane pass past pays peck pier pines pink plans plump points poor
/ popped post press put quite race rare reach read real reign roam roar role rooks rooms rose run
/ rungs runs sacked safe sage said sail sang sat save says scent school sea seat seek send sent
/ serves shade shake shakes shall shares she she's ships shirts shoes shop short should show sides
/ silk sings slang slates slept slim small smell smooth snug socks soft song sort sounds soup soups
/ south splits spread spring stage stairs staked stand stay steed stood straight strap stretch
/ stretched strolled struck such sums sure swayed sweet tact take takes talk tan tarts tea tents
/ than thank that that's the them then there's they they'll they're they've thin things thinks those
/ though thoughts three thrilled through tick tied time tip to toe toes toff took tour tours tree
/ trick trump tsar tune turns twelve twins tyres up us used vere verse view voice wait wake wales
/ walk waltz want wants war warm was waves way we we'll we're wears wed weep weigh weighs welsh went
/ were west what what's wheels when where whist who who's whom wife wild wind wings wish with won
/ words work worth would write writes wrote yacht yard years you'd you'll you're you've your yours
/ zoo

/x also always ancient answer anvil anvil's any artists autumn baby barrel barrel's barrow barrow's
/x being better blackbird's blacksmith blinking boarding boating bookworm breathing brilliant bucket
/x bucket's business buying camping cannot carry catching cheerful christmas chutney clever combing
/x coming copied costly counting country courting dancing daughter dearie details didn't dinners
/x doesn't doing dotted dreadful dreaming driest easy echoes either elbows empty evening ever every
/x fallen fancies farmer's fathom favour feeling fetching figure finely finest fingers firmly
/x fledglings freckles gallon galloped gentle getting gladly going hammer handle handle's happened
/x happens happy harvest haven't having headway heaven hiding highly highness honour's humming
/x idling isn't keeping ladder's ladies lady lantern lantern's leaking learning lemon letter letters
/x letting linen listen little livelong living llama longing looking losing lovely lucky lying major
/x making mangle mangle's many mapping married massey's meadows memoirs mermaid merry midges mirror
/x mirror's misted modern moment monday mountain moving myra nearly neighbour never newly nicely
/x nicer nighties noble nobly nodding nosebag nosy nothing notion offers oldest others packing
/x papers pardon paris party pencil people pester pious pitchfork pitchfork's planning playing
/x plenty poems poets polished polka pony pony's portrait posing puddle puddle's question quiet
/x rafter rafter's ragtime reading really reason resting rightly ripping robbing rouble running
/x russian saddle saddle's sailor saving saying scarecrow scarecrow's seaside secret selling
/x shakespeare sheepdog sheepdog's shipwreck shoulder sighing silver simply sleeping slimming sober
/x something somewhere sowing spanish sparkling splendid sturdy sulking sunday swallow swallow's
/x talking tangles tapping thinker thinking thinner tickles timber tingle tinny tiny tossing tractor
/x tractor's travel trimmest truly turkey turkey's twitching upright upside venice very walking
/x weather's wedding welcome whiskers wholly wicket window wingtips winkle winter winter's wintered
/x wishes wonder wouldn't wringing writing younger

x/ abroad against ahead allowed amen around asleep astride become below beneath beside cadiz command
x/ cravat delights dessert indoors myself okay perhaps proposed reveal surprise throughout towards
x/ unique upon without

/xx acrobat apricot beautiful copying delicate difficult family glorious handsomely hundredweight
/xx principal raspberries sausages studying tournaments watertight wintering

x/x another invited politest potatoes reflecting together unlighted vanilla whatever

xx/ indisposed introduce overcome

x/xx spectacular

x/xxx magnificently
