# How the words that end a line or make an echo are said, in IPA. A word of several syllables marks
# its stress. Every r is written, and so is every difference of vowel that southern English or
# General American makes, so that an echo which passes here is true in both.

about=əˈbaʊt acrobats=ˈækrəbæts across=əˈkrɒs adder=ˈædər admire=ədˈmaɪr admired=ədˈmaɪrd all=ɔl
along=əˈlɒŋ aloof=əˈluf amok=əˈmʌk approach=əˈproʊtʃ arm=ɑrm ash=æʃ attired=əˈtaɪrd await=əˈweɪt

bats=bæts bestow=bɪˈstoʊ beyond=biˈjɒnd blast=blɑst brag=bræg brain=breɪn built=bɪlt

care=kɛr career=kəˈrɪr cats=kæts charm=tʃɑrm chic=ʃik cinch=sɪntʃ clean=klin coach=koʊtʃ
correct=kəˈrɛkt cross=krɒs crouch=kraʊtʃ

dash=dæʃ date=deɪt day=deɪ dear=dɪr defeat=dɪˈfit depend=dɪˈpɛnd devotion=dɪˈvoʊʃən disgust=dɪsˈgʌst
double=ˈdʌbəl drink=drɪŋk

enough=ɪˈnʌf expect=ɪkˈspɛkt explode=ɪkˈsploʊd

fact=fækt farm=fɑrm fast=fɑst feel=fil feet=fit flame=fleɪm flash=flæʃ flicker=ˈflɪkər folk=foʊk
forgot=fərˈgɒt friend=frɛnd frump=frʌmp fume=fjum

gladder=ˈglædər gloss=glɒs glow=gloʊ go=goʊ gold=goʊld guess=gɛs gust=gʌst

hear=hɪr hole=hoʊl humble=ˈhʌmbəl

ice=aɪs ill=ɪl inch=ɪntʃ ink=ɪŋk install=ɪnˈstɔl intact=ɪnˈtækt itch=ɪtʃ

jill=dʒɪl jump=dʒʌmp

knees=niz knot=nɒt know=noʊ known=noʊn

ladder=ˈlædər lame=leɪm last=lɑst leak=lik lean=lin less=lɛs liquor=ˈlɪkər load=loʊd low=loʊ
luck=lʌk

made=meɪd mane=meɪn mash=mæʃ matinee=ˈmætɪneɪ mend=mɛnd mice=maɪs mire=maɪr more=mɔr motion=ˈmoʊʃən
mould=moʊld muck=mʌk

nag=næg name=neɪm nay=neɪ nice=naɪs nose=noʊz not=nɒt notes=noʊts

oak=oʊk oats=oʊts ocean=ˈoʊʃən oil=ɔɪl old=oʊld ouch=aʊtʃ

panache=pəˈnæʃ pecked=pɛkt penned=pɛnd perfume=pərˈfjum persuade=pərˈsweɪd petticoats=ˈpɛtikoʊts
pick=pɪk pinch=pɪntʃ pine=paɪn please=pliz plot=plɒt poke=poʊk pond=pɒnd pose=poʊz pout=paʊt
price=praɪs proof=pruf

quick=kwɪk quicker=ˈkwɪkər

rag=ræg rain=reɪn raw=rɔ rear=rɪr recommend=rɛkəˈmɛnd remain=rɪˈmeɪn repose=rɪˈpoʊz respect=rɪˈspɛkt
respond=rɪˈspɒnd rich=rɪtʃ ripple=ˈrɪpəl roach=roʊtʃ road=roʊd robust=roʊˈbʌst roof=ruf room=rum
rot=rɒt rubble=ˈrʌbəl rump=rʌmp rung=rʌŋ rust=rʌst

saw=sɔ scare=skɛr seem=sim seen=sin severe=sɪˈvɪr side=saɪd sign=saɪn sleek=slik smash=smæʃ
snag=snæg sneeze=sniz soar=sɔr some=sʌm sore=sɔr soul=soʊl spain=speɪn speak=spik spine=spaɪn
spoil=spɔɪl spoke=spoʊk spout=spaʊt squeak=skwik squeal=skwil squire=skwaɪr squirm=skwɜrm stall=stɔl
stilt=stɪlt straw=strɔ street=strit stride=straɪd strong=strɒŋ strung=strʌŋ stuff=stʌf
stumble=ˈstʌmbəl suede=sweɪd suspect=səˈspɛkt swill=swɪl

tacked=tækt term=tɜrm there=ðɛr think=θɪŋk throne=θroʊn thrown=θroʊn tilt=tɪlt tipple=ˈtɪpəl
tired=taɪrd toil=tɔɪl told=toʊld tough=tʌf tow=toʊ tried=traɪd triple=ˈtrɪpəl trot=trɒt
trouble=ˈtrʌbəl trust=trʌst tumble=ˈtʌmbəl

unless=ənˈlɛs

veer=vɪr vouch=vaʊtʃ

wag=wæg weak=wik weight=weɪt wheel=wil which=wɪtʃ whole=hoʊl wick=wɪk worm=wɜrm wrecked=rɛkt
wrong=rɒŋ

yoke=joʊk young=jʌŋ
