# The words that aren't in sounds.txt, by shape: / is the stressed syllable, and x is any other.

/ a acts ah aim am an and are arms as ask asked at ay bad badge bail baked ball bard barn barred bat
/ bath be beam bear beasts beats beau been beer bells bess bet blew blink blow board boat book
/ booked books boom both bought box boy boys brass brave breathe bride bring broke brooch brook
/ burrs but by cake cakes calf called calls calm came camp can't card cards cart catch caught chairs
/ cheers chef chest churn churn's claim clear cleared climb close cock comes cook cool couch could
/ count court crack cracks cream crowd crown cruise crumb cup curl d'you damp dance dare day's days
/ de did dig dims dine dines djinn does don't done dotes draught draughts drawn draws dread dreamed
/ dress drinks drip drips drive dropped due dusk each earn earned ears east eight feared feasts feat
/ fed feed felt fetch fete few fifth fills find first five fixed fleet flies fling fold fond foot
/ for four france free french fresh friends fringe from full fun fur gales gate get gets gift girl
/ give glint gnats gong good got grants green greens grey guest guests hair half hands hang has hat
/ hats have he he's head held her here's hers high him hip his hold holds home hoot hope hoped
/ hounds hour hours how how's hug hurt hushed hymn i'd i'll i'm i've if is it it's its jack jam jazz
/ joined joints joy jumped just keen keep keeps kept kilt kilts kind king kiss kissed knight lack
/ lake late laugh law lawns lay lead leaned lear learned least leaves leek legs let lick like liked
/ likes lips live lives lode loft longs looked lose lot loves lunch main make makes mall map maps
/ march marked maud means meet men mere might mile milk mind minds months moths mouse much muse must
/ my nail napped need needs neigh next niece none north note nude oaks odd of oh oils once one or
/ our ouse owl owl's owns paint paints pairs pane pass past pays peck peg pier pines pink pipes
/ plans play points poor popped posh post prank pranks prays press prince punt pups put quay queen
/ quite quotes race rare reach read real reign rents rhymes ride rides ritz roam roar role rooks
/ rooms rose row ruff rugs run rungs runs sacked sacks safe sage sail sailed sang sat save says
/ scent school seams seas self send sent serves set shade shake shakes shall shares she she's ships
/ shirts shoes shop shops short should show shut sides silk sing sings skipped slang slates sleeves
/ slept slim smell smooth socks soft song sort sounds soup soups south spa spin splits spread spring
/ stage stairs staked stand stay steed stood straight stream stretch stretched strolled struck such
/ sums sure swayed sweet tact take takes tales talk tamed tames tan tarts taught tea tents than
/ thank that that's the them then there's these they they'll they're they've thin things thinks
/ those though thoughts three thrilled through thumbs tick tied tights time tip to toe toes toff
/ took touched tour toured tours town tree trick trump tsar tune turns twelve twins tyres up us used
/ vere view voice wait wake wales walk waltz want wants war was waves way we we'll we're wears weave
/ wed weeps weigh weighs welsh went were west what what's wheels when where whist who who's whom
/ wife wild wind wings wise wish wished with won words work world worth would write writes wrote
/ yacht yard years you'd you'll you're you've your yours zoo

/x also always ancient answer anvil anvil's any apple april artists autumn baby barrel barrel's
/x barrow barrow's bedtime being bellows blackbird's blacksmith blinking boarding boating bookworm
/x breathing brewing brilliant bringing bucket bucket's business buying callers camping cannot
/x carriage carry catching cheerful choices christmas chutney cobweb's coffee combing coming common
/x copied costly cottage counting country courting cousin cover curving daisies dancing daughter
/x dearie details didn't dinner dinners doesn't doing dotted drama drawing dreadful dreaming drier
/x driest dungheap dungheap's earning easy echoes either elbows empty evening ever every fallen
/x fancies farmer farmer's fashion fathom favour feeling feelings fellow fetching figure finely
/x finest fingers firmly fledglings follow fortune freckles friendly fully gallon galloped gentle
/x gently getting giving gladly going grindstone grindstone's gritty hadn't hammer handle handle's
/x hanging happened happens happy harvest haven't having headway heaven hiding highly highness
/x honour's horse's hostess houses humming hungry idling isn't jolly kindest knitting lacy ladder's
/x ladies lady lady's lantern lantern's latest leaking learning lemon letter letters letting licence
/x linen lion listen little livelong living llama lodging london longing looking losing lovely lucky
/x major making mangle mangle's manner's manners many mapping married massey's meadows memoirs
/x mermaid merry midges mirror mirror's misted mister modern moment monday mountain mousetrap
/x mousetrap's moving mustn't myra nearly neighbour newly nicely nicer nighties noble nobly nodding
/x nosebag nosy nothing notion offers oilskin oilskin's oldest onions organ organ's others packing
/x papers pardon paris party pencil penthouse people perfect pester pious pitchfork pitchfork's
/x planning playing plenty pockets poems poet poets polished polka pony pony's portrait posing
/x pouring puddle puddle's puppies question quiet rafter rafter's ragtime rather reading really
/x reason resting richer rightly ripping river robbing rouble rubies running russian saddle saddle's
/x sailor saving saying scarecrow scarecrow's seaside secret selling sermons sewing shakespeare
/x sheepdog sheepdog's sherry shipwreck shoulder showers shrugging sickle sickle's sighing silver
/x simply skylight skylight's sleeping slimming smallest smiling sober softly something somewhere
/x sowing spanish sparkling splendid staying stealthy sturdy sulking sunday suppers swallow
/x swallow's taking talking tangles tapping tartan telling thinker thinking thinner thinning
/x thistles tickles timber tingle tinny tiny tossing tractor tractor's travel travelled trimmest
/x truly turkey turkey's turkish twitching upright upside useful venice very waiter waiting walking
/x wearing weather's weaving wedding welcome whiskers whisper wholly wicket window wingtips winkle
/x winter winter's wintered wishes wonder wouldn't wringing writing yellow younger

x/ abroad against ahead allowed although amen amid around asleep astride become below beneath beside
x/ between cadiz command congrats cravat degrees delights dessert disguised forgive indoors lapels
x/ myself okay peking perhaps proposed reveal surprise throughout towards unique upon without

/xx acrobat apricot beautiful copying delicate difficult family glorious handsomely hundredweight
/xx principal raspberries sausages studying swivelling tournaments watertight wintering

x/x another delightful eureka exactly invited politest potatoes reflecting together unlighted
x/x vanilla whatever

xx/ indisposed introduce overcome

x/xx spectacular

xx/x ballerina

x/xxx magnificently
