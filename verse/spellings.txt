# The other ways in which a player may spell a blank's word. Each has to be in sounds.txt, with just
# the sound of the word before the colon.

air: heir, ere, e'er
away: aweigh
born: borne
bye: by, buy
eaten: Eton
fair: fare
flue: flew, flu
lent: leant
loan: lone
market: mark it
missed: mist
none: nun
pie: pi
sold: soled
towed: toad, toed
