#!/bin/sh
# Plays the nights that the owner wrote out, and compares each with its transcript in test/nights/.
set -e

nights=$(dirname "$0")/nights

# Takes the transcript's name, the seed, and the lines to type with commas between them.
# A comma with a space after it is part of its line.
night() {
  echo "$3" | sed 's/, /; /g' | tr ',;' '\n,' | "$PROGRAM" --seed "$2" --quick > played
  diff -u "$nights/$1.txt" played
}

easts() { yes e | head -n "$1" | paste -s -d , -; }

night hints 2 'hint,tell,tell w,tell ne,ne,e,w,hint,flew,flue,tell,smoke,hint,ember,smoke,hint,help,dawn'
night woodpile 2 'ne,e,w,flue,ember,tell her about the woodpile,map,w,tell w,flue,pyre,dawn'
night third-blank 2 'ne,e,w,n,w,loan,hint,taken,ember,pyre,tell,flue,hint,tell barn owl,dawn'
night all-three 2 'ne,e,w,flue,ember,n,taken,loan,up,spare,moved,tell w,tell her,tell ladder,map,dawn'
night turning 7 'n,e,w,ember,flue,pyre,nw,loan,taken,tell woodpile,left,dawn'
night no-blank 194 'nw,sw,dawn'
night hint-one 2 'ne,e,w,n,hint woodpile,hint n,hint,dawn'
night hint-new-blank 2 'ne,e,w,flew,hint about the woodpile,ember,hint w,w,Please, HINT: wood-pile!,pyre,hint west,dawn'
night hint-told 2 'ne,e,w,flue,ember,tell,hint woodpile,help,dawn'
night hint-told-waiting 2 'ne,e,w,w,flue,ember,tell,hint w,dawn'
night hint-refused 2 'ne,e,hint bucket,hint left,hint tractor,w,hintw,hint about,hint north-east,again,dawn'
night hint-owl 5 'ne,se,up,n,hint barn owl,spare,hint above,hint piglet,left,dawn'
night tell-words 2 'ne,e,w,ember,flue,tell her "go west",tell her go,tell the,go tell her,tell her: look at the woodpile,tell woodpile the,w,Please, tell her about the wood-pile!,dawn'
night hint-words 2 'ne,e,w,hint go west,hint go,hint to,go to hint,hint the,hint the woodpile, please,hint w?,h int,dawn'
night tell-marks 2 'tell ?,ne,e,n,w,loan,taken,ember,flue?,tell ?,tell 🪜,tell ↑,tell ^,tell w?,"tell",Tell her: ‘ladder’.,dawn'
night last-turn-finished 2 ",,,,,,,,,,ember,flue,$(easts 29),hint w,tell"
night last-turn 2 "ne,e,w,$(easts 36),hint w,w"
night apostrophes 1 "n,e,e'er,'ne',e'er,E’er!,'toad',tell 'tractor',dawn"
night look-away 1 'n,e,up,up,se,se,look away,turn over,go away,hint,the end,away please,go west,turn left,dawn'
night to-market 5 "ne,se,up,n,go to market,to market,'salt',tell her please,dawn"
