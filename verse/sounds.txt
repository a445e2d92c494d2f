# How the words that end a line or make an echo are said, in IPA. A word of several syllables marks
# its stress. Every r is written, and so is every difference of vowel that southern English or
# General American makes, so that an echo which passes here is true in both.

about=əˈbaʊt acrobats=ˈækrəbæts across=əˈkrɒs adder=ˈædər admire=ədˈmaɪr admired=ədˈmaɪrd
again=əˈgɛn age=eɪdʒ all=ɔl along=əˈlɒŋ aloof=əˈluf amok=əˈmʌk approach=əˈproʊtʃ arm=ɑrm
arose=əˈroʊz ash=æʃ attired=əˈtaɪrd await=əˈweɪt away=əˈweɪ

bats=bæts believe=bɪˈliv bestow=bɪˈstoʊ beyond=biˈjɒnd bird=bɜrd bit=bɪt blast=blɑst bow=baʊ
brag=bræg brain=breɪn bray=breɪ built=bɪlt bunk=bʌŋk

call=kɔl can=kæn care=kɛr career=kəˈrɪr cats=kæts cattle=ˈkætəl charm=tʃɑrm chart=tʃɑrt
cheery=ˈtʃɪri chic=ʃik cinch=sɪntʃ clean=klin coach=koʊtʃ cold=koʊld correct=kəˈrɛkt course=kɔrs
creak=krik creek=krik cross=krɒs crouch=kraʊtʃ

dash=dæʃ date=deɪt day=deɪ dear=dɪr debunk=diˈbʌŋk defeat=dɪˈfit depend=dɪˈpɛnd devotion=dɪˈvoʊʃən
disgust=dɪsˈgʌst do=du dotty=ˈdɒti double=ˈdʌbəl doubt=daʊt drink=drɪŋk

ear=ɪr eerie=ˈɪri enough=ɪˈnʌf erred=ɜrd eve=iv expect=ɪkˈspɛkt explain=ɪkˈspleɪn explode=ɪkˈsploʊd
eye=aɪ

fact=fækt farm=fɑrm fast=fɑst feel=fil feet=fit fill=fɪl flame=fleɪm flash=flæʃ flicker=ˈflɪkər
flight=flaɪt floor=flɔr fly=flaɪ folk=foʊk folks=foʊks forgot=fərˈgɒt found=faʊnd friend=frɛnd
froze=froʊz frump=frʌmp fume=fjum

glad=glæd gladder=ˈglædər gloss=glɒs glow=gloʊ go=goʊ goes=goʊz gold=goʊld grand=grænd
growing=ˈgroʊɪŋ guess=gɛs gust=gʌst

had=hæd hand=hænd hear=hɪr heard=hɜrd heart=hɑrt hello=həˈloʊ here=hɪr hoax=hoʊks hole=hoʊl
hooray=həˈreɪ hop=hɒp humble=ˈhʌmbəl

i=aɪ ice=aɪs ignore=ɪgˈnɔr ill=ɪl inch=ɪntʃ ink=ɪŋk inside=ɪnˈsaɪd install=ɪnˈstɔl intact=ɪnˈtækt
itch=ɪtʃ

jill=dʒɪl job=dʒɒb jump=dʒʌmp

knees=niz knot=nɒt know=noʊ knowing=ˈnoʊɪŋ known=noʊn knows=noʊz

ladder=ˈlædər lame=leɪm last=lɑst leak=lik lean=lin leave=liv less=lɛs lie=laɪ liquor=ˈlɪkər
load=loʊd lonely=ˈloʊnli low=loʊ luck=lʌk lumber=ˈlʌmbər

made=meɪd mane=meɪn mash=mæʃ matinee=ˈmætɪneɪ mend=mɛnd mice=maɪs mire=maɪr more=mɔr motion=ˈmoʊʃən
mould=moʊld muck=mʌk

nag=næg name=neɪm nay=neɪ new=nju nice=naɪs night=naɪt no=noʊ nonstop=nɒnˈstɒp nose=noʊz not=nɒt
notes=noʊts now=naʊ number=ˈnʌmbər

oak=oʊk oats=oʊts ocean=ˈoʊʃən oil=ɔɪl old=oʊld only=ˈoʊnli ouch=aʊtʃ ought=ɔt out=aʊt owing=ˈoʊɪŋ

page=peɪdʒ panache=pəˈnæʃ pecked=pɛkt penned=pɛnd perceive=pərˈsiv perfume=pərˈfjum
persuade=pərˈsweɪd petticoats=ˈpɛtikoʊts pick=pɪk pinch=pɪntʃ pine=paɪn plain=pleɪn plan=plæn
please=pliz plot=plɒt poke=poʊk polite=pəˈlaɪt pond=pɒnd pose=poʊz potty=ˈpɒti pout=paʊt
prattle=ˈprætəl price=praɪs pride=praɪd proof=pruf

quick=kwɪk quicker=ˈkwɪkər quit=kwɪt

rag=ræg rage=reɪdʒ rain=reɪn rattle=ˈrætəl raw=rɔ rear=rɪr recall=rɪˈkɔl recommend=rɛkəˈmɛnd
rely=rɪˈlaɪ remain=rɪˈmeɪn repose=rɪˈpoʊz respect=rɪˈspɛkt respond=rɪˈspɒnd rich=rɪtʃ right=raɪt
ripple=ˈrɪpəl roach=roʊtʃ road=roʊd robust=roʊˈbʌst roof=ruf room=rum rot=rɒt rubble=ˈrʌbəl
rump=rʌmp rung=rʌŋ rust=rʌst

saw=sɔ say=seɪ scare=skɛr scold=skoʊld score=skɔr seem=sim seen=sin severe=sɪˈvɪr side=saɪd
sighed=saɪd sign=saɪn sleek=slik slumber=ˈslʌmbər smart=smɑrt smash=smæʃ snag=snæg sneeze=sniz
snob=snɒb so=soʊ soar=sɔr some=sʌm sore=sɔr soul=soʊl source=sɔrs spain=speɪn speak=spik spine=spaɪn
spoil=spɔɪl spoke=spoʊk spotty=ˈspɒti spout=spaʊt squeak=skwik squeal=skwil squire=skwaɪr
squirm=skwɜrm stall=stɔl start=stɑrt still=stɪl stilt=stɪlt stop=stɒp store=stɔr straw=strɔ
street=strit stride=straɪd strong=strɒŋ strung=strʌŋ stuff=stʌf stumble=ˈstʌmbəl suede=sweɪd
suspect=səˈspɛkt swill=swɪl

tacked=tækt tell=tɛl ten=tɛn term=tɜrm there=ðɛr think=θɪŋk third=θɜrd thought=θɔt throne=θroʊn
thrown=θroʊn tilt=tɪlt tipple=ˈtɪpəl tired=taɪrd toil=tɔɪl told=toʊld tonight=təˈnaɪt too=tu
tore=tɔr tough=tʌf tow=toʊ tried=traɪd triple=ˈtrɪpəl trot=trɒt trouble=ˈtrʌbəl true=tru trunk=trʌŋk
trust=trʌst tumble=ˈtʌmbəl two=tu

understand=ʌndərˈstænd unless=ənˈlɛs

veer=vɪr vouch=vaʊtʃ

wag=wæg weak=wik weary=ˈwɪri week=wik weight=weɪt well=wɛl wheel=wil which=wɪtʃ while=waɪl
whole=hoʊl why=waɪ wick=wɪk will=wɪl wit=wɪt word=wɜrd worm=wɜrm wrecked=rɛkt wrong=rɒŋ

year=jɪr yoke=joʊk you=ju young=jʌŋ
