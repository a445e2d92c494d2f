# How the words that end a line or make an echo are said, in IPA. A word of several syllables marks
# its stress. Every r is written, and so is every difference of vowel that southern English or
# General American makes, so that an echo which passes here is true in both.

admire=ədˈmaɪr admired=ədˈmaɪrd all=ɔl along=əˈlɒŋ attired=əˈtaɪrd

bestow=bɪˈstoʊ

career=kəˈrɪr correct=kəˈrɛkt

dear=dɪr

go=goʊ

install=ɪnˈstɔl

mire=maɪr

rear=rɪr robust=roʊˈbʌst rust=rʌst

squire=skwaɪr stall=stɔl strong=strɒŋ suspect=səˈspɛkt

tired=taɪrd tow=toʊ trust=trʌst

wrecked=rɛkt wrong=rɒŋ
