# How the words that end a line or make an echo are said, in IPA. A word of several syllables marks
# its stress. Every r is written, and so is every difference of vowel that southern English or
# General American makes, so that an echo which passes here is true in both.

about=əˈbaʊt above=əˈbʌv acrobats=ˈækrəbæts across=əˈkrɒs adder=ˈædər admire=ədˈmaɪr
admired=ədˈmaɪrd affair=əˈfɛr again=əˈgɛn age=eɪdʒ air=ɛr all=ɔl alone=əˈloʊn along=əˈlɒŋ
aloof=əˈluf amok=əˈmʌk approach=əˈproʊtʃ arm=ɑrm arose=əˈroʊz ash=æʃ attired=əˈtaɪrd avoid=əˈvɔɪd
await=əˈweɪt away=əˈweɪ

back=bæk bats=bæts before=bɪˈfɔr believe=bɪˈliv bend=bɛnd best=bɛst bestow=bɪˈstoʊ bestowed=bɪˈstoʊd
beyond=biˈjɒnd bird=bɜrd bit=bɪt blame=bleɪm blast=blɑst bow=baʊ brag=bræg brain=breɪn brake=breɪk
bray=breɪ bright=braɪt built=bɪlt bunk=bʌŋk

call=kɔl can=kæn care=kɛr career=kəˈrɪr cats=kæts cattle=ˈkætəl charm=tʃɑrm chart=tʃɑrt
cheery=ˈtʃɪri chic=ʃik cinch=sɪntʃ clean=klin clover=ˈkloʊvər coach=koʊtʃ cold=koʊld
consent=kənˈsɛnt consoled=kənˈsoʊld correct=kəˈrɛkt course=kɔrs creak=krik creek=krik cross=krɒs
crouch=kraʊtʃ

dark=dɑrk dash=dæʃ date=deɪt day=deɪ dear=dɪr debunk=diˈbʌŋk declare=dɪˈklɛr defeat=dɪˈfit
depend=dɪˈpɛnd devotion=dɪˈvoʊʃən disgust=dɪsˈgʌst do=du door=dɔr dotty=ˈdɒti double=ˈdʌbəl
doubt=daʊt down=daʊn drink=drɪŋk dwell=dwɛl

ear=ɪr eaten=ˈitən eerie=ˈɪri employed=ɪmˈplɔɪd end=ɛnd endear=ɪnˈdɪr enough=ɪˈnʌf erred=ɜrd
eton=ˈitən eve=iv expect=ɪkˈspɛkt explain=ɪkˈspleɪn explode=ɪkˈsploʊd eye=aɪ

fact=fækt fair=fɛr farm=fɑrm fast=fɑst feel=fil feet=fit fill=fɪl fine=faɪn flame=fleɪm flash=flæʃ
flicker=ˈflɪkər flight=flaɪt floor=flɔr flown=floʊn fly=flaɪ folk=foʊk folks=foʊks forgot=fərˈgɒt
found=faʊnd fret=frɛt friend=frɛnd froze=froʊz frump=frʌmp fume=fjum

glad=glæd gladder=ˈglædər gloss=glɒs glove=glʌv glow=gloʊ go=goʊ goes=goʊz gold=goʊld gone=gɒn
grand=grænd growing=ˈgroʊɪŋ guess=gɛs gust=gʌst

had=hæd hand=hænd hay=heɪ hear=hɪr heard=hɜrd heart=hɑrt hello=həˈloʊ here=hɪr hide=haɪd hill=hɪl
hit=hɪt hoax=hoʊks hole=hoʊl hooray=həˈreɪ hop=hɒp hot=hɒt humble=ˈhʌmbəl hung=hʌŋ

i=aɪ ice=aɪs ignore=ɪgˈnɔr ill=ɪl inch=ɪntʃ ink=ɪŋk inside=ɪnˈsaɪd install=ɪnˈstɔl intact=ɪnˈtækt
itch=ɪtʃ

jill=dʒɪl job=dʒɒb jump=dʒʌmp

knees=niz knew=nju knot=nɒt know=noʊ knowing=ˈnoʊɪŋ known=noʊn knows=noʊz

ladder=ˈlædər lame=leɪm last=lɑst leak=lik lean=lin leave=liv less=lɛs lie=laɪ line=laɪn
liquor=ˈlɪkər list=lɪst lit=lɪt load=loʊd loan=loʊn lonely=ˈloʊnli look=lʊk love=lʌv low=loʊ
luck=lʌk lumber=ˈlʌmbər

made=meɪd mane=meɪn mark=mɑrk mash=mæʃ matinee=ˈmætɪneɪ may=meɪ me=mi meant=mɛnt mend=mɛnd mice=maɪs
mire=maɪr missed=mɪst mist=mɪst mistake=mɪˈsteɪk mistaken=mɪˈsteɪkən mistook=mɪˈstʊk moon=mun
more=mɔr motion=ˈmoʊʃən mould=moʊld muck=mʌk

nag=næg name=neɪm nay=neɪ neglect=nɪˈglɛkt new=nju nice=naɪs night=naɪt no=noʊ nonstop=nɒnˈstɒp
nose=noʊz not=nɒt notes=noʊts now=naʊ number=ˈnʌmbər

oak=oʊk oats=oʊts ocean=ˈoʊʃən oil=ɔɪl old=oʊld on=ɒn only=ˈoʊnli ouch=aʊtʃ ought=ɔt out=aʊt
over=ˈoʊvər owing=ˈoʊɪŋ own=oʊn

page=peɪdʒ panache=pəˈnæʃ pecked=pɛkt penned=pɛnd perceive=pərˈsiv perfume=pərˈfjum
persuade=pərˈsweɪd petticoats=ˈpɛtikoʊts pick=pɪk pie=paɪ pinch=pɪntʃ pine=paɪn place=pleɪs
plain=pleɪn plan=plæn please=pliz plot=plɒt poke=poʊk polite=pəˈlaɪt pond=pɒnd pose=poʊz pot=pɒt
potty=ˈpɒti pout=paʊt prattle=ˈprætəl presume=prɪˈzum price=praɪs pride=praɪd proof=pruf

quick=kwɪk quicker=ˈkwɪkər quit=kwɪt

rag=ræg rage=reɪdʒ rain=reɪn rattle=ˈrætəl raw=rɔ rear=rɪr recall=rɪˈkɔl recommend=rɛkəˈmɛnd
rely=rɪˈlaɪ remain=rɪˈmeɪn renown=rɪˈnaʊn repose=rɪˈpoʊz respect=rɪˈspɛkt respond=rɪˈspɒnd rest=rɛst
rich=rɪtʃ right=raɪt ring=rɪŋ ripple=ˈrɪpəl roach=roʊtʃ road=roʊd robust=roʊˈbʌst roof=ruf room=rum
rot=rɒt round=raʊnd rover=ˈroʊvər rubble=ˈrʌbəl rump=rʌmp rung=rʌŋ rust=rʌst

same=seɪm saw=sɔ say=seɪ scare=skɛr scold=skoʊld score=skɔr see=si seem=sim seen=sin severe=sɪˈvɪr
shoe=ʃu shy=ʃaɪ side=saɪd sighed=saɪd sign=saɪn sky=skaɪ sleek=slik slumber=ˈslʌmbər smart=smɑrt
smash=smæʃ snag=snæg sneeze=sniz snob=snɒb so=soʊ soar=sɔr sold=soʊld some=sʌm soon=sun sore=sɔr
soul=soʊl sound=saʊnd source=sɔrs space=speɪs spain=speɪn speak=spik spine=spaɪn split=splɪt
spoil=spɔɪl spoke=spoʊk spot=spɒt spotty=ˈspɒti spout=spaʊt spy=spaɪ square=skwɛr squeak=skwik
squeal=skwil squire=skwaɪr squirm=skwɜrm stall=stɔl start=stɑrt still=stɪl stilt=stɪlt stop=stɒp
store=stɔr stowaway=ˈstoʊəweɪ straw=strɔ street=strit stride=straɪd strong=strɒŋ strung=strʌŋ
stuff=stʌf stumble=ˈstʌmbəl suede=sweɪd suspect=səˈspɛkt swill=swɪl

tacked=tækt taken=ˈteɪkən tell=tɛl ten=tɛn term=tɜrm there=ðɛr thing=θɪŋ think=θɪŋk third=θɜrd
thought=θɔt thrill=θrɪl throne=θroʊn thrown=θroʊn tight=taɪt tilt=tɪlt tipple=ˈtɪpəl tired=taɪrd
toil=tɔɪl told=toʊld tonight=təˈnaɪt too=tu tore=tɔr tough=tʌf tow=toʊ towed=toʊd track=træk
tried=traɪd triple=ˈtrɪpəl trot=trɒt trouble=ˈtrʌbəl true=tru trunk=trʌŋk trust=trʌst try=traɪ
tumble=ˈtʌmbəl two=tu

unbeaten=ʌnˈbitən understand=ʌndərˈstænd undressed=ʌnˈdrɛst unless=ənˈlɛs

veer=vɪr void=vɔɪd vouch=vaʊtʃ

wag=wæg waken=ˈweɪkən wall=wɔl weak=wik weary=ˈwɪri week=wik weight=weɪt well=wɛl wheel=wil
which=wɪtʃ while=waɪl whole=hoʊl why=waɪ wick=wɪk will=wɪl wit=wɪt woebegone=ˈwoʊbɪgɒn word=wɜrd
worm=wɜrm wrecked=rɛkt wrong=rɒŋ

year=jɪr yes=jɛs yet=jɛt yoke=joʊk you=ju young=jʌŋ
