stage,home,overall,bass
Main,Mill Lane,30,25
Dub Tent,Mill Lane,38,31.5
Dub Tent,Church Farm,40,28
