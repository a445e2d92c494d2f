# The words that aren't in sounds.txt, by shape: / is the stressed syllable, and x is any other.

/ a ah air am an and are as ask asked at back bail ball barn barred bat be beam been bells best bet
/ blink blow book booked books born both bought box boy brass brave breathe bring broke brooch brook
/ burrs but by cakes calf called calls came can't cards catch caught cheers chef chest claim clear
/ cleared close cock come comes cook couch could count court crowd crown cruise cup dance de deep
/ did dig does don't done dotes down draws dream dreamed drips dropped due dusk ears east far feared
/ feat felt fetch few fills find fine five fixed fling fond for france free friends from full fur
/ gales gate get gets gift girl give gong good got grace great green groan guest has have hay he her
/ high hill hip his hold hope horse how how's hung i'd i'll i'm i've if in is it it's its jack jam
/ jazz joints jumped just keep keeps kept kind king kiss kissed knack knew knight lack lake late law
/ lawns lay leaned learned leek left let lick lies like likes line lives lode loft long look looked
/ lot love loves main make makes march maud may me mean means men might mile mind minds months moths
/ much must my nail napped need needs neigh news niece none north nude oaks of off oh oils on once
/ one or our owns paint paints pass past peck pines plans poor post put quite race rare real reign
/ roam roar rooks run rungs runs sacked sage said sat save says scent sea seat see send sent serves
/ shake shakes shall she's shoes shop short should show silk slang slept smooth snug soft sort sound
/ south splits spread spring staked stand stay steed stood straight stretch stretched strolled such
/ sums sure swayed sweet tact take takes talk tense than thank that that's the them there's they
/ they're they've thing things this those though three thrilled through tick tied tight time tip to
/ toe toes toff took tour tree trick trump tsar tune turn twins tyres up us used vere wait wake
/ wales wall wants warm was waves way we we'll we're wears wed weep weighs welsh were west what
/ what's when where whist who who's whom wild wind with won worth would write wrote yes yet you'd
/ you'll you're you've your yours zoo

/x also ancient any artists autumn baby barrow barrow's being better blinking bookworm bucket
/x bucket's business carry catching cheerful chutney clever combing coming costly counting country
/x dancing daughter dearie details dinners doesn't doing dreaming easy either elbows evening ever
/x every fancies farmer's fathom favour feeling figure finely finest fingers firmly fledglings
/x gallon galloped gladly going handle's happens happy harvest haven't having headway heaven highly
/x highness keeping ladder's lady lantern lantern's learning letters little livelong living llama
/x longing looking losing lovely massey's meadows memoirs mermaid merry midges modern mountain
/x moving myra nearly never newly nobly nodding nosy nothing notion oldest paris party people pester
/x pious pitchfork pitchfork's playing plenty poems polka pony pony's portrait posing puddle
/x puddle's rafter rafter's ragtime reading reason resting robbing rouble running russian saddle
/x saddle's sailor saving saying scarecrow scarecrow's secret selling shipwreck sighing simply
/x something sowing spanish splendid sturdy talking tangles tapping thinker thinking thinner tickles
/x timber tossing tractor tractor's travel trimmest upright venice very walking wedding welcome
/x whiskers wholly wicket wingtips winter winter's wintered wonder wouldn't writing younger

x/ above agree amen asleep astride before below beneath cadiz cravat delights dessert indoors myself
x/ okay perhaps proposed reveal throughout towards unique upon

/xx acrobat delicate family glorious handsomely raspberries sausages studying tournaments watertight
/xx wintering

x/x politest potatoes vanilla

xx/ introduce overcome

x/xx spectacular

x/xxx magnificently
