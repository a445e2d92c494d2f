# The words that aren't in sounds.txt, by shape: / is the stressed syllable, and x is any other.

/ a age ah air am an and are as ask asked at bail ball barn barred bat be beam been bells best bet
/ blink blow book booked books born bought box boy brass brave breathe bring broke brooch burrs but
/ by cakes calf calls came can can't cards catch caught cheers chef chest claim clear cleared close
/ cock come comes cook couch could count course court crowd crown cruise cup dance de deep did dig
/ do does don't done dotes doubt down draws dream dreamed drips dropped due dusk ears east far feat
/ felt few fills find fine five fixed fling fond for france free friends from full fur gate get gets
/ gift girl give gong good got grace great green groan guest had has have hay her high hill his hold
/ hope horse how how's hung i i'd i'll i'm i've if in is it it's its jack jam jazz joints jumped
/ just keep keeps kind king kiss kissed knack knew knight lack lake late law lawns lay leaned
/ learned leek left let lick lies like likes line lives lode loft long look looked lot love loves
/ main make makes march maud may me mean means men might mile mind minds months moths much must my
/ nail need needs neigh new niece no north now nude of off oh oils on once one or out owns paint
/ paints peck pines plan plans poor post put quite race rare real reign roam roar rooks run rungs
/ runs sacked sage said sat save say says scent sea seat see send sent serves shake shakes shall
/ she's shoes shop short should show silk slang slept smooth so soft sort sound south splits spring
/ staked stand stay steed still stood straight stretch stretched strolled such sums sure swayed
/ sweet tact take takes tell tense than thank that that's the them there's they they're they've
/ thing this those though thought through tied tight time tip to toe toes toff too took tree trick
/ trump tsar tune twins tyres up us used vere wait wake wales wall wants warm was waves way we we'll
/ wears wed week weighs well welsh were west what what's when where whist who who's whom why wild
/ will wind with won would wrote yes yet you you'll you're you've your yours zoo

/x ancient any artists autumn barrow barrow's being better blinking bookworm bucket bucket's carry
/x catching cheerful chutney clever combing coming costly country dancing daughter doesn't dreaming
/x easy either elbows ever fancies farmer's fathom favour feeling figure finely finest fingers
/x firmly fledglings gallon galloped gladly going handle's happens happy harvest having headway
/x heaven highly highness ladder's lady lantern lantern's learning letters little livelong living
/x llama longing looking losing lovely massey's meadows memoirs mermaid merry modern mountain myra
/x nearly never newly nobly nothing notion oldest paris party pious pitchfork pitchfork's playing
/x poems polka pony pony's portrait posing puddle puddle's rafter rafter's ragtime reading reason
/x resting robbing rouble running russian saddle saddle's sailor saving saying scarecrow scarecrow's
/x secret selling shipwreck sighing something sowing spanish splendid sturdy tangles tapping thinker
/x thinking thinner tickles timber tossing tractor tractor's travel trimmest upright venice very
/x walking wedding welcome whiskers wholly wicket wingtips winter winter's wintered wonder writing
/x younger

x/ above amen astride before below beneath cadiz cravat delights dessert hello indoors okay proposed
x/ reveal towards unique

/xx acrobat delicate family glorious handsomely raspberries sausages studying tournaments watertight
/xx wintering

x/x potatoes vanilla

xx/ introduce

x/xx spectacular

x/xxx magnificently
