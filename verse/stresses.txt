# The words that aren't in sounds.txt, by shape: / is the stressed syllable, and x is any other.

/ a acts ah aim am an and as ask asked at ate
/ aunt ay bad badge bail baked ball bar bard bark barn barred
/ bat bath be bear beasts beats beau been beer bells bess bet birds blamed blew blink blow board boat
/ book booked books boom both bought box boy boys
/ brass brave bride bring broke brooch brook brushed burnt
/ burrs but cake cakes calf called calls calm came camp can't card cards cart cat catch caught chairs
/ cheers chef chest child churn churn's claim clause clear
/ cleared climb close coat cock comb comes cook cool
/ couch could count coup court cracks crow crowd crown
/ cruise crumb crust cup curl d'you damp dance dare dawn
/ day's days de deaf dent dents did died dig dims
/ dine dines dip djinn does don't dotes draught draughts drawn draws
/ dread dreamed dress drinks drip drips drive dropped due dusk each earn earned ears east eight
/ feared feasts feat fed feed felt fetch fete fifth fills find fir first five fixed fleet
/ fling fold fond foot for fore france free french fresh friends fringe from full fun gate gave get
/ gets gift girl give glint gnats golf gong good got grants green greens grey guests hair half
/ hands hang hard harp has hats have he he'd he's head health held hens her here's hers him hip his hold
/ holds home hoot hope hoped hounds hour hours how how's huff hug hum hurt hush hushed hymn hymns
/ i'd i'll i'm i've if is it's its jack jam jazz join joined joints joust joy jumped just keen keep
/ keeps kept kilt kilts kind king kiss kissed knight
/ lace lack lake laugh law lawns lead leaned leap lear
/ learned least leaves led leek legs lick like liked likes lips live lived lives lode loft longs
/ looked lose lot lots loves lunch lute lutes main make makes mall map maps march marked maud means meet
/ men mere might mild mile milk mind minds months moths
/ mouse mouth much mud mum muse my nail napped need
/ needs neigh next niece nor north nude oaks odd of oh oils once one ones or our ouse owl owl's owns
/ paints pairs pane pass past patch pays peck peg perch piece
/ pier pines pink pipes plans play plays plead points poor
/ popped posh post prank pranks prays press prince punt pups put quay queen quite quotes race rake rare
/ reach read real red reign rents rhymes ride rides ritz
/ roam roar rocked role rooks rooms rose row ruff rugs
/ run rungs runs sack sacked sacks safe sage sail
/ sailed saint sang sat save says scared scent school seams
/ seas seized self sell send sent serves set shade
/ shake shakes shall shan't shared shares sharp shave she she's ships
/ shirts shod shoes shop shops short should show shown
/ shut sides silk sing sings sit six skipped slang slates sleeves
/ slept slim smell smooth socks soft song songs sort sounds soup soups south spa spin splits spread
/ spring stacked stage stairs staked stand stay steed steer stood straight stream stretch stretched
/ strolled struck such sums sure swayed sweet swept swerve
/ tact take takes tales talk tamed tames tan tarts
/ taught tea tents than thank that's the their
/ them then there's these they they'd they'll they're they've
/ thin thinks those though thoughts three thrilled through thumbs tick tied tights time tip
/ to toast toes toff took touched tour toured tours tree trick trough trump tsar tune turns twelve twice
/ twins tyres up us used van vere view voice vow vows wait wake wales walk waltz want wants war was
/ watched waves we we'll we're wear wears weave wed weeps weigh weighs welsh went were west what what's
/ wheels when where whist who who's whom whose wife wild wind wise wish wished with wives won
/ won't words work world worth would write writes wrote yacht yard years you'd you'll you're you've
/ your yours zoo

/x after also always ancient answer anvil anvil's any
/x apple april artists autumn baby backwards bacon barrel barrel's
/x barrow barrow's bedtime being bellows bitter blackbird's blacksmith blinking blizzards boarding boating
/x bookworm breakfast breathing brewing brilliant bringing
/x bucket bucket's business buying callers camping
/x cannot carriage carry catching chasing chatted
/x cheerful choices christmas chutney cobweb's coffee collar combing
/x coming common copied costly cottage counting country courting cousin cover cradle cradle's
/x curving daisies dancing dandy daughter dearie details didn't digging dinner dinners doesn't doing dotted
/x drama drawing dreadful dreaming drier driest driven
/x dungheap dungheap's early earning easy echoes either
/x elbows empty even evening ever every fallen
/x fancies farmer farmer's fashion fathom favour feather feeling
/x feelings fellow fetching figure finely finest fingers firmly fledglings fluttered folded follow fortune
/x freckles friendly fully furry further future gallon galloped gentle gently getting giving gladly going
/x golden goodness grandpa's grindstone grindstone's gritty hadn't halter
/x hammer handle handle's handsome hanging happened
/x happens happy hardly harvest hasn't haven't having headway heaven hiding highly highness honour's
/x horse's hostess houses humming hungry idling into
/x isn't jolly kindest knitted knitting lacy ladder's ladies
/x lady lady's lantern lantern's latest latte lawyer leaking learning lemon letter letters letting
/x licence linen lion listen little livelong living llama lodging london longing looking losing
/x lovely lucky major making mangle mangle's manner's manners many mapping married massey's master
/x meadows memoirs merits mermaid merry midges midnight minstrel mirror mirror's misted mister modern moment monday
/x mountain mousetrap mousetrap's moving mustn't myra nearly neighbour newly nicely nicer nighties
/x noble nobly nodding nosebag nosy noted nothing notion offers oilskin oilskin's oldest onions open
/x organ organ's others packing painted palace papers pardon paris party pencil penthouse people perfect
/x pester piglet piglet's pious pitchfork pitchfork's planning playing plenty pockets poems poet
/x poets polished polka pony pony's portrait posing pouring puddle puddle's puppies question quiet
/x rafter rafter's ragtime rather reading really reason resting richer rightly ripping rises rising river
/x robbing rocking rooster rooster's rouble rubies running russian sadder saddle saddle's sailor saving
/x saying scarecrow scarecrow's seaside secret selling sermons seven sewing shakespeare shaving sheepdog
/x sheepdog's sherry shipwreck shoulder showers shrugging sickle sickle's sighing silence silver
/x simply skylight skylight's sleeping slimming slowest smallest smiling snoring snubbing sober softly
/x softness someone someone's something somewhere sowing
/x spanish sparkling splendid staying stealthy streaky sturdy
/x sulking sunday sunshine suppers swallow swallow's
/x swallows taking talking tangles tapping tartan telling that'll
/x thinker thinking thinner thinning thistles tickles timber tingle tinkle tinny tiny tomcat tomcat's
/x tossing tractor tractor's travel travelled trimmest truly tuning turkey turkey's turkish
/x twitching upright upside useful venice very waiter waiting walking wasted wearing weather's weaving
/x wedding welcome whiskers whisper wholly wicket
/x window wingtips winkle winter winter's wintered wishbone
/x wishes wonder woodpile woodpile's woodpiles wouldn't wringing writing written yellow younger

x/ abroad against ahead allowed although amen amid around asleep astride become below beside
x/ between cadiz command congrats cravat degrees
x/ delights dessert disguised except forgive indoors itself
x/ lapels myself okay peking perhaps proposed reveal
x/ suppose surprise throughout towards unique upon without

/xx acrobat africa apricot beautiful copying difficult family glorious handsomely hundredweight
/xx opera principal probably raspberries sausages studying swivelling tournaments villagers
/xx watertight wintering

x/x another delightful eureka exactly invited politely politest potatoes reflecting together unlighted
x/x vanilla whatever

xx/ indisposed introduce overcome serenade

x/xx spectacular

xx/x ballerina

x/xxx magnificently
