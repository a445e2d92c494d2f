# How the words that end a line or make an echo are said, in IPA. A word of several syllables marks
# its stress. Every r is written, and so is every difference of vowel that southern English or
# General American makes, so that an echo which passes here is true in both.

aboard=əˈbɔrd about=əˈbaʊt above=əˈbʌv ache=eɪk acrobats=ˈækrəbæts across=əˈkrɒs adder=ˈædər
admire=ədˈmaɪr admired=ədˈmaɪrd affair=əˈfɛr again=əˈgɛn age=eɪdʒ agree=əˈgri air=ɛr all=ɔl
alone=əˈloʊn along=əˈlɒŋ aloof=əˈluf amok=əˈmʌk ape=eɪp approach=əˈproʊtʃ arm=ɑrm arose=əˈroʊz
ash=æʃ attired=əˈtaɪrd avoid=əˈvɔɪd await=əˈweɪt awake=əˈweɪk away=əˈweɪ

back=bæk bake=beɪk bats=bæts befell=bɪˈfɛl before=bɪˈfɔr begin=bɪˈgɪn believe=bɪˈliv bell=bɛl
bend=bɛnd benign=bɪˈnaɪn best=bɛst bestow=bɪˈstoʊ bestowed=bɪˈstoʊd beyond=biˈjɒnd bird=bɜrd bit=bɪt
blame=bleɪm blast=blɑst bored=bɔrd bow=baʊ brag=bræg brain=breɪn brake=breɪk bray=breɪ bright=braɪt
built=bɪlt bulletin=ˈbʊlətɪn bunk=bʌŋk

call=kɔl can=kæn care=kɛr career=kəˈrɪr cats=kæts cattle=ˈkætəl celebrate=ˈsɛlɪbreɪt
champagne=ʃæmˈpeɪn charm=tʃɑrm chart=tʃɑrt chatter=ˈtʃætər cheery=ˈtʃɪri chic=ʃik cider=ˈsaɪdər
cinch=sɪntʃ clean=klin cloud=klaʊd clover=ˈkloʊvər coach=koʊtʃ cold=koʊld come=kʌm commence=kəˈmɛns
condense=kənˈdɛns consent=kənˈsɛnt consoled=kənˈsoʊld control=kənˈtroʊl correct=kəˈrɛkt course=kɔrs
creak=krik creek=krik crinkle=ˈkrɪŋkəl cross=krɒs crouch=kraʊtʃ curd=kɜrd cuss=kʌs

dark=dɑrk dash=dæʃ date=deɪt day=deɪ dear=dɪr debunk=diˈbʌŋk declare=dɪˈklɛr defeat=dɪˈfit
delight=dɪˈlaɪt dense=dɛns depend=dɪˈpɛnd devotion=dɪˈvoʊʃən discuss=dɪˈskʌs disgust=dɪsˈgʌst do=du
door=dɔr dotty=ˈdɒti double=ˈdʌbəl doubt=daʊt down=daʊn drink=drɪŋk drum=drʌm dwell=dwɛl

ear=ɪr eaten=ˈitən eerie=ˈɪri effect=ɪˈfɛkt employed=ɪmˈplɔɪd end=ɛnd endear=ɪnˈdɪr enough=ɪˈnʌf
erred=ɜrd eton=ˈitən eve=iv expect=ɪkˈspɛkt explain=ɪkˈspleɪn explode=ɪkˈsploʊd expound=ɪkˈspaʊnd
eye=aɪ

fact=fækt fair=fɛr farm=fɑrm fast=fɑst feel=fil feet=fit fell=fɛl fill=fɪl fine=faɪn flame=fleɪm
flash=flæʃ flatter=ˈflætər flecked=flɛkt flicker=ˈflɪkər flight=flaɪt floor=flɔr flown=floʊn
fly=flaɪ folk=foʊk folks=foʊks forgot=fərˈgɒt fort=fɔrt found=faʊnd frank=fræŋk fret=frɛt
friend=frɛnd frost=frɒst froze=froʊz frump=frʌmp fume=fjum fuss=fʌs

gain=geɪn gale=geɪl gin=dʒɪn glad=glæd gladder=ˈglædər gloss=glɒs glossed=glɒst glove=glʌv glow=gloʊ
go=goʊ goes=goʊz gold=goʊld gone=gɒn grand=grænd grape=greɪp grate=greɪt great=greɪt grip=grɪp
growing=ˈgroʊɪŋ guess=gɛs guessed=gɛst gust=gʌst

had=hæd hand=hænd hay=heɪ hear=hɪr heard=hɜrd heart=hɑrt hello=həˈloʊ here=hɪr hide=haɪd hill=hɪl
hit=hɪt hoax=hoʊks hole=hoʊl hoops=hups hooray=həˈreɪ hop=hɒp hot=hɒt humble=ˈhʌmbəl hung=hʌŋ

i=aɪ ice=aɪs ignore=ɪgˈnɔr ill=ɪl immense=ɪˈmɛns impressed=ɪmˈprɛst in=ɪn inch=ɪntʃ ink=ɪŋk
inside=ɪnˈsaɪd install=ɪnˈstɔl intact=ɪnˈtækt invest=ɪnˈvɛst itch=ɪtʃ

jill=dʒɪl job=dʒɒb jump=dʒʌmp

knees=niz knew=nju knot=nɒt know=noʊ knowing=ˈnoʊɪŋ known=noʊn knows=noʊz

ladder=ˈlædər lame=leɪm last=lɑst latter=ˈlætər leak=lik lean=lin learn=lɜrn leave=liv less=lɛs
lie=laɪ lies=laɪz line=laɪn liquor=ˈlɪkər list=lɪst lit=lɪt load=loʊd loan=loʊn lonely=ˈloʊnli
look=lʊk lord=lɔrd lost=lɒst loud=laʊd love=lʌv low=loʊ luck=lʌk lumber=ˈlʌmbər

made=meɪd mane=meɪn mark=mɑrk mash=mæʃ matinee=ˈmætɪneɪ may=meɪ me=mi meant=mɛnt mend=mɛnd met=mɛt
mice=maɪs mire=maɪr missed=mɪst mist=mɪst mistake=mɪˈsteɪk mistaken=mɪˈsteɪkən mistook=mɪˈstʊk
moon=mun more=mɔr motion=ˈmoʊʃən mould=moʊld muck=mʌk

nag=næg name=neɪm nay=neɪ neglect=nɪˈglɛkt new=nju nice=naɪs night=naɪt nine=naɪn no=noʊ
nonstop=nɒnˈstɒp nose=noʊz not=nɒt notes=noʊts now=naʊ number=ˈnʌmbər

oak=oʊk oats=oʊts occurred=əˈkɜrd ocean=ˈoʊʃən oil=ɔɪl old=oʊld on=ɒn only=ˈoʊnli oops=ups
origin=ˈɒrɪdʒɪn ouch=aʊtʃ ought=ɔt out=aʊt outsider=aʊtˈsaɪdər over=ˈoʊvər ow=aʊ owing=ˈoʊɪŋ own=oʊn

page=peɪdʒ pain=peɪn panache=pəˈnæʃ pecked=pɛkt penned=pɛnd perceive=pərˈsiv perfume=pərˈfjum
persuade=pərˈsweɪd petticoats=ˈpɛtikoʊts pick=pɪk pie=paɪ pinch=pɪntʃ pine=paɪn place=pleɪs
plain=pleɪn plan=plæn please=pliz plot=plɒt poke=poʊk polite=pəˈlaɪt pond=pɒnd port=pɔrt pose=poʊz
pot=pɒt potty=ˈpɒti pound=paʊnd pout=paʊt prattle=ˈprætəl pressed=prɛst presume=prɪˈzum
pretence=prɪˈtɛns price=praɪs pride=praɪd proof=pruf proud=praʊd

quick=kwɪk quicker=ˈkwɪkər quit=kwɪt

rag=ræg rage=reɪdʒ rain=reɪn rank=ræŋk rattle=ˈrætəl raw=rɔ rear=rɪr recall=rɪˈkɔl
recommend=rɛkəˈmɛnd reflect=rɪˈflɛkt rely=rɪˈlaɪ remain=rɪˈmeɪn renown=rɪˈnaʊn replies=rɪˈplaɪz
repose=rɪˈpoʊz respect=rɪˈspɛkt respond=rɪˈspɒnd rest=rɛst rich=rɪtʃ right=raɪt ring=rɪŋ rip=rɪp
ripple=ˈrɪpəl rise=raɪz roach=roʊtʃ road=roʊd robust=roʊˈbʌst roll=roʊl roof=ruf room=rum rot=rɒt
round=raʊnd rover=ˈroʊvər rubble=ˈrʌbəl rudder=ˈrʌdər rum=rʌm rump=rʌmp rung=rʌŋ rust=rʌst

same=seɪm saw=sɔ say=seɪ scare=skɛr scold=skoʊld score=skɔr see=si seem=sim seen=sin severe=sɪˈvɪr
shape=ʃeɪp shoe=ʃu shudder=ˈʃʌdər shy=ʃaɪ side=saɪd sighed=saɪd sign=saɪn sky=skaɪ sleek=slik
slumber=ˈslʌmbər smart=smɑrt smash=smæʃ snag=snæg sneeze=sniz snob=snɒb so=soʊ soar=sɔr sold=soʊld
some=sʌm soon=sun sore=sɔr soul=soʊl sound=saʊnd source=sɔrs space=speɪs spain=speɪn speak=spik
spider=ˈspaɪdər spine=spaɪn split=splɪt spoil=spɔɪl spoke=spoʊk spot=spɒt spotty=ˈspɒti spout=spaʊt
spy=spaɪ square=skwɛr squeak=skwik squeal=skwil squire=skwaɪr squirm=skwɜrm stale=steɪl stall=stɔl
start=stɑrt stern=stɜrn still=stɪl stilt=stɪlt stop=stɒp store=stɔr stowaway=ˈstoʊəweɪ straw=strɔ
street=strit stride=straɪd strong=strɒŋ strung=strʌŋ stuff=stʌf stumble=ˈstʌmbəl stun=stʌn
suede=sweɪd sun=sʌn support=səˈpɔrt suspect=səˈspɛkt sweat=swɛt swill=swɪl

tacked=tækt taken=ˈteɪkən tale=teɪl tank=tæŋk tell=tɛl ten=tɛn tense=tɛns term=tɜrm there=ðɛr
thing=θɪŋ think=θɪŋk third=θɜrd this=ðɪs thought=θɔt thrill=θrɪl throne=θroʊn thrown=θroʊn
tight=taɪt tilt=tɪlt tin=tɪn tipple=ˈtɪpəl tired=taɪrd toil=tɔɪl told=toʊld ton=tʌn tonight=təˈnaɪt
too=tu tore=tɔr tough=tʌf tow=toʊ towed=toʊd track=træk tried=traɪd trip=trɪp triple=ˈtrɪpəl
troops=trups trot=trɒt trouble=ˈtrʌbəl true=tru trunk=trʌŋk trust=trʌst try=traɪ tumble=ˈtʌmbəl
turn=tɜrn twinkle=ˈtwɪŋkəl two=tu

udder=ˈʌdər unbeaten=ʌnˈbitən understand=ʌndərˈstænd undressed=ʌnˈdrɛst unless=ənˈlɛs

vain=veɪn veer=vɪr vest=vɛst void=vɔɪd vouch=vaʊtʃ

wag=wæg waken=ˈweɪkən wall=wɔl weak=wik weary=ˈwɪri week=wik weight=weɪt well=wɛl wet=wɛt wheel=wil
whey=weɪ which=wɪtʃ while=waɪl whole=hoʊl why=waɪ wick=wɪk will=wɪl wit=wɪt woebegone=ˈwoʊbɪgɒn
word=wɜrd worm=wɜrm wrecked=rɛkt wrinkle=ˈrɪŋkəl wrong=rɒŋ

year=jɪr yes=jɛs yet=jɛt yoke=joʊk you=ju young=jʌŋ
