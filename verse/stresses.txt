# The words that aren't in sounds.txt, by shape: / is the stressed syllable, and x is any other.

/ a ah air am an and are as ask asked at bail ball barn barred bat be beam been bells best bet blink
/ blow book booked books born bought bow box boy brass brave breathe bring broke brooch brook burrs
/ but by cakes calf called calls came can't cards catch caught cheers chef chest claim clear cleared
/ close cock come comes cook couch could count course court crowd crown cruise cup dance de deep did
/ dig does don't done dotes doubt down draws dream dreamed drips dropped due dusk ears east far
/ feared feat felt few fills find fine five fixed fling fond for france free friends from full fur
/ gales gate get gets gift girl give gong good got grace great green groan guest had has have hay he
/ her high hill his hold hope horse how how's hung i i'd i'll i'm i've if in is it it's its jack jam
/ jazz joints jumped just keep keeps kept kind king kiss kissed knack knew knight lack lake late law
/ lawns lay leaned learned leek left let lick lies like likes line lives lode loft long look looked
/ lot love loves main make makes march maud may me mean means men might mile mind minds months moths
/ much must my nail napped need needs neigh new niece no north now nude of off oh oils on once one
/ or our out owns paint paints pass past peck pines plans poor post put quite race rare real reign
/ roam roar rooks run rungs runs sacked sage said sat save says scent sea seat see send sent serves
/ shake shakes shall she's shoes shop short should show silk slang slept smooth snug so soft sort
/ sound south splits spring staked stand stay steed still stood straight stretch stretched strolled
/ such sums sure swayed sweet tact take takes tell tense than thank that that's the them there's
/ they they're they've thing things this those though thought through tick tied tight time tip to
/ toe toes toff too took tour tree trick trump tsar tune turn twins tyres up us used vere wait wake
/ wales wall wants warm was waves way we we'll we're wears wed weighs well welsh were west what
/ what's when where whist who who's whom why wild will wind with won worth would wrote yes yet you
/ you'll you're you've your yours zoo

/x ancient any artists autumn barrow barrow's being better blinking bookworm bucket bucket's
/x business carry catching cheerful chutney clever combing coming costly country dancing daughter
/x dearie dinners doesn't dreaming easy either elbows evening ever every fancies farmer's fathom
/x favour feeling figure finely finest fingers firmly fledglings gallon galloped gladly going
/x handle's happens happy harvest having headway heaven highly highness ladder's lady lantern
/x lantern's learning letters little livelong living llama longing looking losing lovely massey's
/x meadows memoirs mermaid merry midges modern mountain myra nearly never newly nobly nodding
/x nothing notion oldest paris party pester pious pitchfork pitchfork's playing poems polka pony
/x pony's portrait posing puddle puddle's rafter rafter's ragtime reading reason resting robbing
/x rouble running russian saddle saddle's sailor saving saying scarecrow scarecrow's secret selling
/x shipwreck sighing something sowing spanish splendid sturdy talking tangles tapping thinker
/x thinking thinner tickles timber tossing tractor tractor's travel trimmest upright venice very
/x walking wedding welcome whiskers wholly wicket wingtips winter winter's wintered wonder wouldn't
/x writing younger

x/ above amen asleep astride before below beneath cadiz cravat delights dessert hello indoors myself
x/ okay proposed reveal throughout tonight towards unique upon

/xx acrobat delicate family glorious handsomely raspberries sausages studying tournaments watertight
/xx wintering

x/x potatoes vanilla

xx/ introduce

x/xx spectacular

x/xxx magnificently
