# How the words that end a line or make an echo are said, in IPA. A word of several syllables marks
# its stress. Every r is written, and so is every difference of vowel that southern English or
# General American makes, so that an echo which passes here is true in both.

about=əˈbaʊt adder=ˈædər admire=ədˈmaɪr admired=ədˈmaɪrd all=ɔl along=əˈlɒŋ amok=əˈmʌk arm=ɑrm
ash=æʃ attired=əˈtaɪrd await=əˈweɪt

bestow=bɪˈstoʊ beyond=biˈjɒnd brain=breɪn built=bɪlt

career=kəˈrɪr charm=tʃɑrm chic=ʃik clean=klin correct=kəˈrɛkt

dash=dæʃ date=deɪt dear=dɪr double=ˈdʌbəl

enough=ɪˈnʌf explode=ɪkˈsploʊd

fact=fækt farm=fɑrm feel=fil flame=fleɪm flash=flæʃ flicker=ˈflɪkər folk=foʊk fume=fjum

gladder=ˈglædər glow=gloʊ go=goʊ guess=gɛs

hear=hɪr hole=hoʊl humble=ˈhʌmbəl

ill=ɪl install=ɪnˈstɔl intact=ɪnˈtækt itch=ɪtʃ

jill=dʒɪl

know=noʊ

ladder=ˈlædər lame=leɪm leak=lik lean=lin less=lɛs liquor=ˈlɪkər load=loʊd low=loʊ luck=lʌk

mash=mæʃ mire=maɪr muck=mʌk

name=neɪm

oil=ɔɪl

panache=pəˈnæʃ perfume=pərˈfjum pick=pɪk pine=paɪn plot=plɒt poke=poʊk pond=pɒnd pout=paʊt

quick=kwɪk quicker=ˈkwɪkər

rain=reɪn rear=rɪr remain=rɪˈmeɪn respond=rɪˈspɒnd rich=rɪtʃ road=roʊd robust=roʊˈbʌst room=rum
rot=rɒt rubble=ˈrʌbəl rung=rʌŋ rust=rʌst

seen=sin severe=sɪˈvɪr sign=saɪn sleek=slik smash=smæʃ soul=soʊl speak=spik spine=spaɪn spoil=spɔɪl
spoke=spoʊk spout=spaʊt squeak=skwik squeal=skwil squire=skwaɪr squirm=skwɜrm stall=stɔl stilt=stɪlt
strong=strɒŋ strung=strʌŋ stuff=stʌf stumble=ˈstʌmbəl suspect=səˈspɛkt swill=swɪl

tacked=tækt term=tɜrm tilt=tɪlt tired=taɪrd toil=tɔɪl tough=tʌf tow=toʊ trot=trɒt trouble=ˈtrʌbəl
trust=trʌst tumble=ˈtʌmbəl

unless=ənˈlɛs

veer=vɪr

weak=wik weight=weɪt wheel=wil which=wɪtʃ whole=hoʊl wick=wɪk worm=wɜrm wrecked=rɛkt wrong=rɒŋ

young=jʌŋ
