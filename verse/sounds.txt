# How the words that end a line, make an echo or spell a blank are said, in IPA. A word of several
# syllables marks its stress. Every r is written, and so is every difference of vowel that southern
# English or General American makes, so that an echo which passes here is true in both.

aboard=əˈbɔrd about=əˈbaʊt above=əˈbʌv ache=eɪk acrobats=ˈækrəbæts across=əˈkrɒs act=ækt adder=ˈædər
admire=ədˈmaɪr admired=ədˈmaɪrd affair=əˈfɛr afraid=əˈfreɪd again=əˈgɛn age=eɪdʒ ago=əˈgoʊ
agree=əˈgri ain't=eɪnt air=ɛr ale=eɪl all=ɔl alone=əˈloʊn along=əˈlɒŋ aloof=əˈluf amiss=əˈmɪs
amuck=əˈmʌk ape=eɪp appear=əˈpɪr appetite=ˈæpɪtaɪt approach=əˈproʊtʃ are=ɑr arm=ɑrm arms=ɑrmz
arose=əˈroʊz ash=æʃ aspire=əˈspaɪr assault=əˈsɔlt attired=əˈtaɪrd avoid=əˈvɔɪd await=əˈweɪt
awake=əˈweɪk away=əˈweɪ aweigh=əˈweɪ axe=æks

back=bæk bait=beɪt bake=beɪk bats=bæts beam=bim
beech=bitʃ befell=bɪˈfɛl before=bɪˈfɔr begin=bɪˈgɪn believe=bɪˈliv
bell=bɛl bend=bɛnd beneath=bɪˈniθ benign=bɪˈnaɪn best=bɛst bestow=bɪˈstoʊ bestowed=bɪˈstoʊd better=ˈbɛtər
beyond=biˈjɒnd big=bɪg bird=bɜrd bit=bɪt blame=bleɪm blast=blɑst blaze=bleɪz bliss=blɪs bloom=blum bored=bɔrd
born=bɔrn borne=bɔrn bow=baʊ brag=bræg brain=breɪn brake=breɪk bravo=brɑˈvoʊ bright=braɪt broom=brum
built=bɪlt bulletin=ˈbʊlətɪn bunk=bʌŋk bureaucrats=ˈbjʊrəkræts buy=baɪ by=baɪ bye=baɪ

call=kɔl can=kæn care=kɛr career=kəˈrɪr
cats=kæts cattle=ˈkætəl cause=kɔz celebrate=ˈsɛlɪbreɪt chain=tʃeɪn
champagne=ʃæmˈpeɪn chap=tʃæp charm=tʃɑrm chart=tʃɑrt chatter=ˈtʃætər cheery=ˈtʃɪri cheese=tʃiz
chic=ʃik choir=kwaɪr cider=ˈsaɪdər cinch=sɪntʃ claws=klɔz clean=klin clever=ˈklɛvər
clock=klɒk cloud=klaʊd clover=ˈkloʊvər club=klʌb coach=koʊtʃ cobweb=ˈkɒbwɛb cold=koʊld come=kʌm
commence=kəˈmɛns complain=kəmˈpleɪn conclude=kənˈklud
condense=kənˈdɛns consent=kənˈsɛnt consoled=kənˈsoʊld
control=kənˈtroʊl coop=kup corn=kɔrn correct=kəˈrɛkt cough=kɒf course=kɔrs crack=kræk creak=krik
cream=krim creek=krik creeping=ˈkripɪŋ crest=krɛst crinkle=ˈkrɪŋkəl cross=krɒs crouch=kraʊtʃ
crude=krud crumble=ˈkrʌmbəl cry=kraɪ curd=kɜrd cured=kjʊrd cuss=kʌs

daring=ˈdɛrɪŋ dark=dɑrk dash=dæʃ date=deɪt day=deɪ dear=dɪr debate=dɪˈbeɪt debunk=diˈbʌŋk
declare=dɪˈklɛr deep=dip defeat=dɪˈfit delight=dɪˈlaɪt demean=dɪˈmin dense=dɛns
depend=dɪˈpɛnd despair=dɪˈspɛr devotion=dɪˈvoʊʃən disappoint=dɪsəˈpɔɪnt discuss=dɪˈskʌs disgust=dɪsˈgʌst
display=dɪˈspleɪ do=du done=dʌn door=dɔr dotty=ˈdɒti
double=ˈdʌbəl doubt=daʊt down=daʊn dream=drim dressed=drɛst
drink=drɪŋk drum=drʌm dry=draɪ dust=dʌst dwell=dwɛl

e'er=ɛr ear=ɪr eat=it eaten=ˈitən eerie=ˈɪri effect=ɪˈfɛkt ember=ˈɛmbər employed=ɪmˈplɔɪd end=ɛnd
endear=ɪnˈdɪr enough=ɪˈnʌf ere=ɛr erred=ɜrd esteem=ɪˈstim eton=ˈitən eve=iv expect=ɪkˈspɛkt
explain=ɪkˈspleɪn explode=ɪkˈsploʊd expound=ɪkˈspaʊnd eye=aɪ

face=feɪs fact=fækt fail=feɪl fair=fɛr far=fɑr
fare=fɛr farm=fɑrm farms=fɑrmz fast=fɑst fault=fɔlt fear=fɪr
feel=fil feet=fit
fell=fɛl few=fju fill=fɪl fine=faɪn flame=fleɪm flash=flæʃ flatter=ˈflætər flecked=flɛkt flew=flu
flicker=ˈflɪkər flies=flaɪz flight=flaɪt flit=flɪt floor=flɔr
flown=floʊn flu=flu flue=flu fly=flaɪ flying=ˈflaɪɪŋ folk=foʊk
folks=foʊks food=fud forgot=fərˈgɒt fort=fɔrt found=faʊnd four=fɔr frank=fræŋk frayed=freɪd
fret=frɛt friend=frɛnd frill=frɪl frost=frɒst froze=froʊz frump=frʌmp fur=fɜr fuss=fʌs

gain=geɪn gale=geɪl gin=dʒɪn glad=glæd gladder=ˈglædər glitter=ˈglɪtər gloss=glɒs glossed=glɒst
glove=glʌv glow=gloʊ go=goʊ goes=goʊz gold=goʊld gone=gɒn grace=greɪs grand=grænd grape=greɪp
grate=greɪt gratifying=ˈgrætɪfaɪɪŋ great=greɪt greek=grik grime=graɪm grip=grɪp groan=groʊn
groom=grum ground=graʊnd growing=ˈgroʊɪŋ grown=groʊn grub=grʌb gruff=grʌf grumble=ˈgrʌmbəl guess=gɛs
guessed=gɛst guest=gɛst gust=gʌst guy=gaɪ

had=hæd hail=heɪl hand=hænd hat=hæt hay=heɪ hear=hɪr
heard=hɜrd hearse=hɜrs heart=hɑrt height=haɪt heir=ɛr hello=həˈloʊ here=hɪr
hide=haɪd high=haɪ hill=hɪl himself=hɪmˈsɛlf hit=hɪt
hoarse=hɔrs hoax=hoʊks hole=hoʊl hook=hʊk hoops=hups hooray=həˈreɪ
hop=hɒp horse=hɔrs hot=hɒt humble=ˈhʌmbəl hung=hʌŋ

i=aɪ ice=aɪs ignore=ɪgˈnɔr ill=ɪl immense=ɪˈmɛns impressed=ɪmˈprɛst improved=ɪmˈpruvd in=ɪn
inch=ɪntʃ inhale=ɪnˈheɪl ink=ɪŋk inside=ɪnˈsaɪd install=ɪnˈstɔl intact=ɪnˈtækt invest=ɪnˈvɛst it=ɪt
itch=ɪtʃ

jest=dʒɛst jill=dʒɪl job=dʒɒb joint=dʒɔɪnt jump=dʒʌmp

keeping=ˈkipɪŋ key=ki kill=kɪl knack=næk knees=niz knew=nju knot=nɒt know=noʊ knowing=ˈnoʊɪŋ
known=noʊn knows=noʊz

ladder=ˈlædər lame=leɪm lane=leɪn last=lɑst late=leɪt latter=ˈlætər laws=lɔz lay=leɪ laze=leɪz leak=lik
lean=lin leant=lɛnt
learn=lɜrn leave=liv left=lɛft lent=lɛnt less=lɛs let=lɛt lewd=lud lice=laɪs lie=laɪ lies=laɪz line=laɪn
liquor=ˈlɪkər list=lɪst lit=lɪt litter=ˈlɪtər load=loʊd loan=loʊn lock=lɒk lone=loʊn lonely=ˈloʊnli long=lɒŋ
look=lʊk loom=lum lord=lɔrd lost=lɒst loud=laʊd lout=laʊt love=lʌv low=loʊ luck=lʌk lullaby=ˈlʌləbaɪ
lumber=ˈlʌmbər lump=lʌmp lying=ˈlaɪɪŋ

mackintosh=ˈmækɪntɒʃ made=meɪd mane=meɪn mark=mɑrk market=ˈmɑrkɪt marquee=mɑrˈki mash=mæʃ
matinee=ˈmætɪneɪ maul=mɔl may=meɪ me=mi mean=min meant=mɛnt meat=mit mend=mɛnd mention=ˈmɛnʃən
met=mɛt mice=maɪs mine=maɪn mire=maɪr miss=mɪs missed=mɪst mist=mɪst mistake=mɪˈsteɪk
mistaken=mɪˈsteɪkən mistook=mɪˈstʊk mood=mud moon=mun more=mɔr motion=ˈmoʊʃən mould=moʊld moved=muvd
muck=mʌk must=mʌst

nag=næg name=neɪm nap=næp nay=neɪ neglect=nɪˈglɛkt never=ˈnɛvər new=nju news=njuz nice=naɪs nigh=naɪ
night=naɪt nine=naɪn nip=nɪp no=noʊ none=nʌn nonstop=nɒnˈstɒp nose=noʊz not=nɒt note=noʊt notes=noʊts
november=noʊˈvɛmbər now=naʊ number=ˈnʌmbər nun=nʌn

oak=oʊk oats=oʊts occurred=əˈkɜrd ocean=ˈoʊʃən off=ɒf oil=ɔɪl old=oʊld on=ɒn only=ˈoʊnli oops=ups
ooze=uz origin=ˈɒrɪdʒɪn ouch=aʊtʃ ought=ɔt out=aʊt outsider=aʊtˈsaɪdər over=ˈoʊvər ow=aʊ owing=ˈoʊɪŋ
own=oʊn

packed=pækt page=peɪdʒ pain=peɪn paint=peɪnt panache=pəˈnæʃ park=pɑrk pecked=pɛkt peeking=ˈpikɪŋ
peer=pɪr pence=pɛns penned=pɛnd pension=ˈpɛnʃən perceive=pərˈsiv persuade=pərˈsweɪd
petticoats=ˈpɛtikoʊts pi=paɪ pick=pɪk pie=paɪ pinch=pɪntʃ pine=paɪn pipe=paɪp place=pleɪs plain=pleɪn
plan=plæn plate=pleɪt please=pliz plot=plɒt plump=plʌmp point=pɔɪnt poke=poʊk polite=pəˈlaɪt
pond=pɒnd pooh=pu port=pɔrt pose=poʊz pot=pɒt potty=ˈpɒti pound=paʊnd pout=paʊt praise=preɪz prattle=ˈprætəl
pray=preɪ prefer=prɪˈfɜr pressed=prɛst presume=prɪˈzum pretence=prɪˈtɛns prey=preɪ price=praɪs
pride=praɪd prime=praɪm proof=pruf proud=praʊd public=ˈpʌblɪk pump=pʌmp purr=pɜr pyre=paɪr

quick=kwɪk quicker=ˈkwɪkər quit=kwɪt

rag=ræg rage=reɪdʒ rain=reɪn rank=ræŋk rate=reɪt rats=ræts rattle=ˈrætəl raw=rɔ reaping=ˈripɪŋ
rear=rɪr reassured=riəˈʃʊrd recall=rɪˈkɔl recommend=rɛkəˈmɛnd reek=rik reflect=rɪˈflɛkt
rehearse=rɪˈhɜrs relate=rɪˈleɪt relax=rɪˈlæks relent=rɪˈlɛnt rely=rɪˈlaɪ remain=rɪˈmeɪn
remember=rɪˈmɛmbər renown=rɪˈnaʊn replies=rɪˈplaɪz repose=rɪˈpoʊz respect=rɪˈspɛkt respond=rɪˈspɒnd
rest=rɛst restraint=rɪˈstreɪnt rhyme=raɪm rich=rɪtʃ right=raɪt ring=rɪŋ rip=rɪp ripe=raɪp
ripple=ˈrɪpəl rise=raɪz roach=roʊtʃ road=roʊd robust=roʊˈbʌst
rock=rɒk roll=roʊl roof=ruf room=rum rot=rɒt
rough=rʌf round=raʊnd rover=ˈroʊvər rub=rʌb rubble=ˈrʌbəl rudder=ˈrʌdər rude=rud rug=rʌg rum=rʌm
rumble=ˈrʌmbəl rump=rʌmp rung=rʌŋ rust=rʌst

said=sɛd salt=sɔlt same=seɪm saw=sɔ say=seɪ scare=skɛr scoff=skɒf scold=skoʊld scoop=skup score=skɔr
scream=skrim sea=si seat=sit secured=sɪˈkjʊrd see=si seek=sik seeking=ˈsikɪŋ seem=sim seen=sin
sense=sɛns severe=sɪˈvɪr shampoo=ʃæmˈpu shape=ʃeɪp sheep=ʃip
shelf=ʃɛlf shine=ʃaɪn shock=ʃɒk shoe=ʃu shoo=ʃu
shudder=ˈʃʌdər shy=ʃaɪ side=saɪd sigh=saɪ sighed=saɪd sighs=saɪz sight=saɪt sign=saɪn sip=sɪp sir=sɜr
sitter=ˈsɪtər skill=skɪl sky=skaɪ slack=slæk
sleek=slik sleep=slip slumber=ˈslʌmbər small=smɔl smart=smɑrt smash=smæʃ
smile=smaɪl snack=snæk snag=snæg snap=snæp sneeze=sniz
snip=snɪp snob=snɒb snug=snʌg so=soʊ soar=sɔr sock=sɒk
sold=soʊld soled=soʊld some=sʌm soon=sun sore=sɔr soul=soʊl sound=saʊnd source=sɔrs space=speɪs
spain=speɪn spare=spɛr
speak=spik speaking=ˈspikɪŋ speech=spitʃ spider=ˈspaɪdər
spine=spaɪn splice=splaɪs split=splɪt spoil=spɔɪl
spoke=spoʊk spot=spɒt spotty=ˈspɒti spout=spaʊt spy=spaɪ square=skwɛr squeak=skwik squeal=skwil
squeeze=skwiz squire=skwaɪr squirm=skwɜrm stacks=stæks stain=steɪn stale=steɪl stall=stɔl star=stɑr
staring=ˈstɛrɪŋ start=stɑrt steam=stim stern=stɜrn stew=stju still=stɪl stilt=stɪlt stop=stɒp store=stɔr
storm=stɔrm stowaway=ˈstoʊəweɪ strap=stræp straw=strɔ street=strit stride=straɪd stripe=straɪp
strong=strɒŋ strung=strʌŋ stuff=stʌf stumble=ˈstʌmbəl stun=stʌn style=staɪl suede=sweɪd
suggest=səˈdʒɛst sun=sʌn support=səˈpɔrt suspect=səˈspɛkt suspense=səˈspɛns suspension=səˈspɛnʃən
sustain=səˈsteɪn swarm=swɔrm sweat=swɛt sweater=ˈswɛtər sweep=swip swill=swɪl swing=swɪŋ sworn=swɔrn

tacked=tækt tail=teɪl taken=ˈteɪkən tale=teɪl tank=tæŋk tar=tɑr tearing=ˈtɛrɪŋ tease=tiz teeth=tiθ
tell=tɛl ten=tɛn tense=tɛns term=tɜrm that=ðæt
there=ðɛr thing=θɪŋ things=θɪŋz think=θɪŋk third=θɜrd this=ðɪs thought=θɔt
thread=θrɛd thrill=θrɪl throat=θroʊt throne=θroʊn
thrown=θroʊn tight=taɪt tilt=tɪlt tin=tɪn tipple=ˈtɪpəl
tired=taɪrd toad=toʊd toe=toʊ toed=toʊd toil=tɔɪl told=toʊld
ton=tʌn tone=toʊn tonight=təˈnaɪt too=tu tore=tɔr tosh=tɒʃ
tough=tʌf tow=toʊ towed=toʊd town=taʊn track=træk trap=træp treat=trit tried=traɪd trip=trɪp tripe=traɪp
triple=ˈtrɪpəl troop=trup troops=trups trot=trɒt trouble=ˈtrʌbəl true=tru trunk=trʌŋk trust=trʌst
try=traɪ tumble=ˈtʌmbəl turn=tɜrn twinkle=ˈtwɪŋkəl twitch=twɪtʃ two=tu type=taɪp

udder=ˈʌdər ugh=ʌg unbeaten=ʌnˈbitən undermine=ʌndərˈmaɪn
understand=ʌndərˈstænd undressed=ʌnˈdrɛst unless=ənˈlɛs unmoved=ʌnˈmuvd

vain=veɪn veer=vɪr verse=vɜrs vest=vɛst views=vjuz void=vɔɪd vouch=vaʊtʃ

wag=wæg waken=ˈweɪkən wall=wɔl warm=wɔrm wash=wɒʃ way=weɪ weak=wik weary=ˈwɪri week=wik weep=wip
weight=weɪt well=wɛl wet=wɛt wetter=ˈwɛtər wheel=wil wheeze=wiz whenever=wɛnˈɛvər whey=weɪ
which=wɪtʃ while=waɪl whole=hoʊl why=waɪ wick=wɪk will=wɪl wing=wɪŋ wings=wɪŋz wit=wɪt witch=wɪtʃ
woebegone=ˈwoʊbɪgɒn word=wɜrd worm=wɜrm worn=wɔrn wrap=ræp wrecked=rɛkt wrinkle=ˈrɪŋkəl wrong=rɒŋ

year=jɪr yes=jɛs yet=jɛt yoke=joʊk you=ju young=jʌŋ
