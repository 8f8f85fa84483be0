store,town,owner,sales
A1,Ashby,Acorn,30
B1,Ashby,Birch,20
C1,Ashby,Cedar,25
C2,Ashby,Cedar Express,5
D1,Ashby,Damson,20
A2,Brill,Acorn,12
B2,Brill,Birch Local,4
C3,Brill,Cedar,22
D2,Brill,Damson,22
E1,Brill,Elder,20
F1,Brill,Fir,20
A3,Colne,Acorn,18
B3,Colne,Birch Local,6
E2,Colne,Elder,16
A4,Dent,Acorn,9
F2,Dent,Fir,3
