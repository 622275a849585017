file,length_ms,ends_sentence,words
good-morning.wav,956,no,Good morning
good-evening.wav,956,no,Good evening
ladies-and-gentlemen.wav,1420,no,Ladies and gentlemen
this-is-the-final-call.wav,1768,no,This is the final call for
passengers-on.wav,1014,no,Passengers on
flight.wav,608,no,flight
to.wav,376,no,to
from.wav,492,no,from
at.wav,376,no,at
and.wav,434,no,and
gate.wav,492,no,gate
rows.wav,492,no,rows
minutes.wav,666,no,minutes
is-now-boarding-at.wav,1304,no,is now boarding at
is-now-boarding-at-gate.wav,1594,no,is now boarding at gate
is-delayed-until.wav,1188,no,is delayed until
is-delayed-by.wav,1014,no,is delayed by
will-depart-at.wav,1072,no,will depart at
please-proceed-to.wav,1246,no,Please proceed to
please-proceed-to-gate.wav,1536,no,Please proceed to gate
amsterdam.wav,782,no,Amsterdam
london.wav,608,no,London
london-heathrow.wav,1130,no,London Heathrow
new-york.wav,724,no,New York
paris.wav,550,no,Paris
z-rich.wav,608,no,Zürich
a.wav,318,no,A
b.wav,318,no,B
k.wav,318,no,K
l.wav,318,no,L
m.wav,318,no,M
p.wav,318,no,P
oh.wav,376,no,oh
hundred.wav,666,no,hundred
your-attention-please-end.wav,1618,yes,Your attention please
thank-you-end.wav,922,yes,Thank you
is-now-boarding-end.wav,1270,yes,is now boarding
has-been-canceled-end.wav,1386,yes,has been canceled
immediately-end.wav,1038,yes,immediately
minutes-end.wav,806,yes,minutes
o-clock-end.wav,806,yes,o'clock
hundred-end.wav,806,yes,hundred
we-apologize-for-the-delay-end.wav,1908,yes,We apologize for the delay
please-have-your-boarding-pass-end.wav,2488,yes,Please have your boarding pass ready
do-not-leave-baggage-unattended-end.wav,3300,yes,Do not leave baggage unattended. It may be removed
zero.wav,492,no,zero
one.wav,434,no,one
two.wav,434,no,two
three.wav,550,no,three
four.wav,492,no,four
five.wav,492,no,five
six.wav,434,no,six
seven.wav,550,no,seven
eight.wav,550,no,eight
nine.wav,492,no,nine
ten.wav,434,no,ten
eleven.wav,608,no,eleven
twelve.wav,608,no,twelve
thirteen.wav,724,no,thirteen
fourteen.wav,724,no,fourteen
fifteen.wav,666,no,fifteen
sixteen.wav,666,no,sixteen
seventeen.wav,782,no,seventeen
eighteen.wav,724,no,eighteen
nineteen.wav,724,no,nineteen
twenty.wav,608,no,twenty
thirty.wav,608,no,thirty
forty.wav,550,no,forty
fifty.wav,550,no,fifty
one-end.wav,574,yes,one
two-end.wav,574,yes,two
three-end.wav,690,yes,three
four-end.wav,632,yes,four
five-end.wav,632,yes,five
six-end.wav,574,yes,six
seven-end.wav,690,yes,seven
eight-end.wav,690,yes,eight
nine-end.wav,632,yes,nine
ten-end.wav,574,yes,ten
eleven-end.wav,748,yes,eleven
twelve-end.wav,748,yes,twelve
