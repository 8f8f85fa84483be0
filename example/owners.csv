owner,parent
Acorn,
Birch,
Birch Local,Birch
Cedar,
Cedar Express,Cedar
Damson,
Elder,
Fir,
Newcomer,
