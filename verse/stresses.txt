# The words that aren't in sounds.txt, by shape: / is the stressed syllable, and x is any other.

/ a age ah air am an and are as ask asked at bail ball barn barred bat be beam been bells best bet
/ blow book booked books born bought box boy brass brave breathe bring broke brooch burrs but by
/ cakes calf calls came can can't cards catch caught cheers chef chest claim clear cleared come
/ comes cook couch could course court crowd crown cruise cup dance de deep did dig do does don't
/ done dotes doubt draws dream drips dropped due far feat felt few fills fine five fixed fling fly
/ fond for france free friends from full fur gate get gets gift girl give gong good got grace grand
/ great green groan guest had hand has have hay heart her here high hill his hold hope horse how
/ how's hung i i'd i'll i'm i've if in is it it's its jack jam jazz joints jumped just keep keeps
/ kind king kiss kissed knack knew knight lack lake law lawns lay leaned learned leek left let lick
/ lies like likes line lives lode loft long look lot love loves main makes maud may me mean means
/ men might mile mind minds moths much must my nail need needs neigh new niece no now nude of off oh
/ oils on once one or out owns paint paints peck pines plan plans post put quite race rare real
/ reign roam roar rooks run rungs runs sacked sage said sat save say scent sea seat see send sent
/ serves shakes shall she's shoes shop short should show silk slang so soft sort sound splits spring
/ staked stand stay steed still stood straight stretched strolled such sums sure swayed sweet tact
/ take takes tell ten tense than thank that that's the them there's they they're they've thing this
/ those though thought through tied tight tip to toe toff too took tree trick trump tsar twins tyres
/ up us used vere wait wales wall wants warm was waves way we we'll wears wed week weighs well welsh
/ were what what's when where whist who who's whom why wild will wind with won would wrote yes yet
/ you you'll you're you've your yours zoo

/x ancient any artists barrow barrow's being better blinking bookworm bucket bucket's carry catching
/x cheerful chutney clever combing coming costly country dancing daughter doesn't dreaming easy
/x either ever fancies farmer's fathom favour feeling figure finely finest firmly fledglings gallon
/x galloped gladly going handle's happens happy harvest having headway heaven highly highness
/x ladder's lady lantern lantern's learning letters little living llama looking losing lovely
/x massey's meadows memoirs mermaid merry modern mountain myra nearly never newly nobly nothing
/x notion oldest paris party pious pitchfork pitchfork's playing poems polka pony pony's portrait
/x posing puddle puddle's rafter rafter's ragtime reading reason resting robbing rouble running
/x russian saddle saddle's sailor saving saying scarecrow scarecrow's secret selling shipwreck
/x sighing something sowing spanish splendid sturdy tangles tapping thinker thinking tickles timber
/x tossing tractor tractor's travel trimmest upright venice very walking wedding welcome wholly
/x wicket winter wintered wonder writing younger

x/ above amen astride away before beneath cadiz cravat delights dessert hello indoors okay polite
x/ proposed reveal unique

/xx acrobat delicate family glorious handsomely raspberries sausages studying tournaments watertight
/xx wintering

x/x potatoes vanilla

xx/ introduce

x/xx spectacular

x/xxx magnificently
