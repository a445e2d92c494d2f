# How the words that end a line or make an echo are said, in IPA. A word of several syllables marks
# its stress. Every r is written, and so is every difference of vowel that southern English or
# General American makes, so that an echo which passes here is true in both.

about=əˈbaʊt acrobats=ˈækrəbæts across=əˈkrɒs adder=ˈædər admire=ədˈmaɪr admired=ədˈmaɪrd
again=əˈgɛn age=eɪdʒ all=ɔl along=əˈlɒŋ aloof=əˈluf amok=əˈmʌk approach=əˈproʊtʃ arm=ɑrm
arose=əˈroʊz ash=æʃ attired=əˈtaɪrd await=əˈweɪt away=əˈweɪ

bats=bæts believe=bɪˈliv bestow=bɪˈstoʊ beyond=biˈjɒnd blast=blɑst brag=bræg brain=breɪn bray=breɪ
built=bɪlt

call=kɔl can=kæn care=kɛr career=kəˈrɪr cats=kæts charm=tʃɑrm chart=tʃɑrt cheery=ˈtʃɪri chic=ʃik
cinch=sɪntʃ clean=klin coach=koʊtʃ cold=koʊld correct=kəˈrɛkt creak=krik creek=krik cross=krɒs
crouch=kraʊtʃ

dash=dæʃ date=deɪt day=deɪ dear=dɪr defeat=dɪˈfit depend=dɪˈpɛnd devotion=dɪˈvoʊʃən disgust=dɪsˈgʌst
do=du double=ˈdʌbəl drink=drɪŋk

ear=ɪr eerie=ˈɪri enough=ɪˈnʌf eve=iv expect=ɪkˈspɛkt explode=ɪkˈsploʊd eye=aɪ

fact=fækt farm=fɑrm fast=fɑst feel=fil feet=fit flame=fleɪm flash=flæʃ flicker=ˈflɪkər flight=flaɪt
floor=flɔr fly=flaɪ folk=foʊk forgot=fərˈgɒt friend=frɛnd froze=froʊz frump=frʌmp fume=fjum

gladder=ˈglædər gloss=glɒs glow=gloʊ go=goʊ goes=goʊz gold=goʊld grand=grænd growing=ˈgroʊɪŋ
guess=gɛs gust=gʌst

hand=hænd hear=hɪr heart=hɑrt here=hɪr hole=hoʊl humble=ˈhʌmbəl

ice=aɪs ill=ɪl inch=ɪntʃ ink=ɪŋk inside=ɪnˈsaɪd install=ɪnˈstɔl intact=ɪnˈtækt itch=ɪtʃ

jill=dʒɪl jump=dʒʌmp

knees=niz knot=nɒt know=noʊ knowing=ˈnoʊɪŋ known=noʊn

ladder=ˈlædər lame=leɪm last=lɑst leak=lik lean=lin leave=liv less=lɛs liquor=ˈlɪkər load=loʊd
lonely=ˈloʊnli low=loʊ luck=lʌk lumber=ˈlʌmbər

made=meɪd mane=meɪn mash=mæʃ matinee=ˈmætɪneɪ mend=mɛnd mice=maɪs mire=maɪr more=mɔr motion=ˈmoʊʃən
mould=moʊld muck=mʌk

nag=næg name=neɪm nay=neɪ nice=naɪs night=naɪt nose=noʊz not=nɒt notes=noʊts number=ˈnʌmbər

oak=oʊk oats=oʊts ocean=ˈoʊʃən oil=ɔɪl old=oʊld only=ˈoʊnli ouch=aʊtʃ owing=ˈoʊɪŋ

page=peɪdʒ panache=pəˈnæʃ pecked=pɛkt penned=pɛnd perfume=pərˈfjum persuade=pərˈsweɪd
petticoats=ˈpɛtikoʊts pick=pɪk pinch=pɪntʃ pine=paɪn plan=plæn please=pliz plot=plɒt poke=poʊk
polite=pəˈlaɪt pond=pɒnd pose=poʊz pout=paʊt price=praɪs pride=praɪd proof=pruf

quick=kwɪk quicker=ˈkwɪkər

rag=ræg rage=reɪdʒ rain=reɪn raw=rɔ rear=rɪr recall=rɪˈkɔl recommend=rɛkəˈmɛnd remain=rɪˈmeɪn
repose=rɪˈpoʊz respect=rɪˈspɛkt respond=rɪˈspɒnd rich=rɪtʃ right=raɪt ripple=ˈrɪpəl roach=roʊtʃ
road=roʊd robust=roʊˈbʌst roof=ruf room=rum rot=rɒt rubble=ˈrʌbəl rump=rʌmp rung=rʌŋ rust=rʌst

saw=sɔ say=seɪ scare=skɛr scold=skoʊld seem=sim seen=sin severe=sɪˈvɪr side=saɪd sighed=saɪd
sign=saɪn sleek=slik slumber=ˈslʌmbər smart=smɑrt smash=smæʃ snag=snæg sneeze=sniz soar=sɔr some=sʌm
sore=sɔr soul=soʊl spain=speɪn speak=spik spine=spaɪn spoil=spɔɪl spoke=spoʊk spout=spaʊt
squeak=skwik squeal=skwil squire=skwaɪr squirm=skwɜrm stall=stɔl start=stɑrt stilt=stɪlt store=stɔr
straw=strɔ street=strit stride=straɪd strong=strɒŋ strung=strʌŋ stuff=stʌf stumble=ˈstʌmbəl
suede=sweɪd suspect=səˈspɛkt swill=swɪl

tacked=tækt ten=tɛn term=tɜrm there=ðɛr think=θɪŋk third=θɜrd throne=θroʊn thrown=θroʊn tilt=tɪlt
tipple=ˈtɪpəl tired=taɪrd toil=tɔɪl told=toʊld tore=tɔr tough=tʌf tow=toʊ tried=traɪd triple=ˈtrɪpəl
trot=trɒt trouble=ˈtrʌbəl trust=trʌst tumble=ˈtʌmbəl two=tu

understand=ʌndərˈstænd unless=ənˈlɛs

veer=vɪr vouch=vaʊtʃ

wag=wæg weak=wik weary=ˈwɪri week=wik weight=weɪt wheel=wil which=wɪtʃ while=waɪl whole=hoʊl
wick=wɪk word=wɜrd worm=wɜrm wrecked=rɛkt wrong=rɒŋ

year=jɪr yoke=joʊk young=jʌŋ
