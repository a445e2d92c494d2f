# How the words that end a line or make an echo are said, in IPA. A word of several syllables marks
# its stress. Every r is written, and so is every difference of vowel that southern English or
# General American makes, so that an echo which passes here is true in both.

about=əˈbaʊt acrobats=ˈækrəbæts across=əˈkrɒs adder=ˈædər admire=ədˈmaɪr admired=ədˈmaɪrd
affair=əˈfɛr again=əˈgɛn age=eɪdʒ air=ɛr all=ɔl alone=əˈloʊn along=əˈlɒŋ aloof=əˈluf amok=əˈmʌk
approach=əˈproʊtʃ arm=ɑrm arose=əˈroʊz ash=æʃ attired=əˈtaɪrd avoid=əˈvɔɪd await=əˈweɪt away=əˈweɪ

bats=bæts believe=bɪˈliv bend=bɛnd bestow=bɪˈstoʊ bestowed=bɪˈstoʊd beyond=biˈjɒnd bird=bɜrd bit=bɪt
blame=bleɪm blast=blɑst bow=baʊ brag=bræg brain=breɪn bray=breɪ built=bɪlt bunk=bʌŋk

call=kɔl can=kæn care=kɛr career=kəˈrɪr cats=kæts cattle=ˈkætəl charm=tʃɑrm chart=tʃɑrt
cheery=ˈtʃɪri chic=ʃik cinch=sɪntʃ clean=klin clover=ˈkloʊvər coach=koʊtʃ cold=koʊld
consoled=kənˈsoʊld correct=kəˈrɛkt course=kɔrs creak=krik creek=krik cross=krɒs crouch=kraʊtʃ

dash=dæʃ date=deɪt day=deɪ dear=dɪr debunk=diˈbʌŋk declare=dɪˈklɛr defeat=dɪˈfit depend=dɪˈpɛnd
devotion=dɪˈvoʊʃən disgust=dɪsˈgʌst do=du dotty=ˈdɒti double=ˈdʌbəl doubt=daʊt drink=drɪŋk

ear=ɪr eaten=ˈitən eerie=ˈɪri employed=ɪmˈplɔɪd end=ɛnd enough=ɪˈnʌf erred=ɜrd eton=ˈitən eve=iv
expect=ɪkˈspɛkt explain=ɪkˈspleɪn explode=ɪkˈsploʊd eye=aɪ

fact=fækt fair=fɛr farm=fɑrm fast=fɑst feel=fil feet=fit fill=fɪl flame=fleɪm flash=flæʃ
flicker=ˈflɪkər flight=flaɪt floor=flɔr flown=floʊn fly=flaɪ folk=foʊk folks=foʊks forgot=fərˈgɒt
found=faʊnd fret=frɛt friend=frɛnd froze=froʊz frump=frʌmp fume=fjum

glad=glæd gladder=ˈglædər gloss=glɒs glow=gloʊ go=goʊ goes=goʊz gold=goʊld gone=gɒn grand=grænd
growing=ˈgroʊɪŋ guess=gɛs gust=gʌst

had=hæd hand=hænd hear=hɪr heard=hɜrd heart=hɑrt hello=həˈloʊ here=hɪr hit=hɪt hoax=hoʊks hole=hoʊl
hooray=həˈreɪ hop=hɒp hot=hɒt humble=ˈhʌmbəl

i=aɪ ice=aɪs ignore=ɪgˈnɔr ill=ɪl inch=ɪntʃ ink=ɪŋk inside=ɪnˈsaɪd install=ɪnˈstɔl intact=ɪnˈtækt
itch=ɪtʃ

jill=dʒɪl job=dʒɒb jump=dʒʌmp

knees=niz knot=nɒt know=noʊ knowing=ˈnoʊɪŋ known=noʊn knows=noʊz

ladder=ˈlædər lame=leɪm last=lɑst leak=lik lean=lin leave=liv less=lɛs lie=laɪ liquor=ˈlɪkər
list=lɪst lit=lɪt load=loʊd loan=loʊn lonely=ˈloʊnli look=lʊk low=loʊ luck=lʌk lumber=ˈlʌmbər

made=meɪd mane=meɪn mash=mæʃ matinee=ˈmætɪneɪ may=meɪ me=mi mend=mɛnd mice=maɪs mire=maɪr
missed=mɪst mist=mɪst mistaken=mɪˈsteɪkən mistook=mɪˈstʊk more=mɔr motion=ˈmoʊʃən mould=moʊld
muck=mʌk

nag=næg name=neɪm nay=neɪ new=nju nice=naɪs night=naɪt no=noʊ nonstop=nɒnˈstɒp nose=noʊz not=nɒt
notes=noʊts now=naʊ number=ˈnʌmbər

oak=oʊk oats=oʊts ocean=ˈoʊʃən oil=ɔɪl old=oʊld on=ɒn only=ˈoʊnli ouch=aʊtʃ ought=ɔt out=aʊt
over=ˈoʊvər owing=ˈoʊɪŋ own=oʊn

page=peɪdʒ panache=pəˈnæʃ pecked=pɛkt penned=pɛnd perceive=pərˈsiv perfume=pərˈfjum
persuade=pərˈsweɪd petticoats=ˈpɛtikoʊts pick=pɪk pie=paɪ pinch=pɪntʃ pine=paɪn plain=pleɪn
plan=plæn please=pliz plot=plɒt poke=poʊk polite=pəˈlaɪt pond=pɒnd pose=poʊz pot=pɒt potty=ˈpɒti
pout=paʊt prattle=ˈprætəl price=praɪs pride=praɪd proof=pruf

quick=kwɪk quicker=ˈkwɪkər quit=kwɪt

rag=ræg rage=reɪdʒ rain=reɪn rattle=ˈrætəl raw=rɔ rear=rɪr recall=rɪˈkɔl recommend=rɛkəˈmɛnd
rely=rɪˈlaɪ remain=rɪˈmeɪn repose=rɪˈpoʊz respect=rɪˈspɛkt respond=rɪˈspɒnd rich=rɪtʃ right=raɪt
ripple=ˈrɪpəl roach=roʊtʃ road=roʊd robust=roʊˈbʌst roof=ruf room=rum rot=rɒt rover=ˈroʊvər
rubble=ˈrʌbəl rump=rʌmp rung=rʌŋ rust=rʌst

same=seɪm saw=sɔ say=seɪ scare=skɛr scold=skoʊld score=skɔr see=si seem=sim seen=sin severe=sɪˈvɪr
shy=ʃaɪ side=saɪd sighed=saɪd sign=saɪn sleek=slik slumber=ˈslʌmbər smart=smɑrt smash=smæʃ snag=snæg
sneeze=sniz snob=snɒb so=soʊ soar=sɔr sold=soʊld some=sʌm sore=sɔr soul=soʊl source=sɔrs spain=speɪn
speak=spik spine=spaɪn split=splɪt spoil=spɔɪl spoke=spoʊk spot=spɒt spotty=ˈspɒti spout=spaʊt
spy=spaɪ square=skwɛr squeak=skwik squeal=skwil squire=skwaɪr squirm=skwɜrm stall=stɔl start=stɑrt
still=stɪl stilt=stɪlt stop=stɒp store=stɔr stowaway=ˈstoʊəweɪ straw=strɔ street=strit stride=straɪd
strong=strɒŋ strung=strʌŋ stuff=stʌf stumble=ˈstʌmbəl suede=sweɪd suspect=səˈspɛkt swill=swɪl

tacked=tækt taken=ˈteɪkən tell=tɛl ten=tɛn term=tɜrm there=ðɛr think=θɪŋk third=θɜrd thought=θɔt
throne=θroʊn thrown=θroʊn tilt=tɪlt tipple=ˈtɪpəl tired=taɪrd toil=tɔɪl told=toʊld tonight=təˈnaɪt
too=tu tore=tɔr tough=tʌf tow=toʊ towed=toʊd tried=traɪd triple=ˈtrɪpəl trot=trɒt trouble=ˈtrʌbəl
true=tru trunk=trʌŋk trust=trʌst try=traɪ tumble=ˈtʌmbəl two=tu

unbeaten=ʌnˈbitən understand=ʌndərˈstænd unless=ənˈlɛs

veer=vɪr void=vɔɪd vouch=vaʊtʃ

wag=wæg waken=ˈweɪkən weak=wik weary=ˈwɪri week=wik weight=weɪt well=wɛl wheel=wil which=wɪtʃ
while=waɪl whole=hoʊl why=waɪ wick=wɪk will=wɪl wit=wɪt woebegone=ˈwoʊbɪgɒn word=wɜrd worm=wɜrm
wrecked=rɛkt wrong=rɒŋ

year=jɪr yet=jɛt yoke=joʊk you=ju young=jʌŋ
