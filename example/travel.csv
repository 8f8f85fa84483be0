from,to,minutes
A1,B1,4
A1,C1,6
A1,C2,3
A1,D1,9
B1,C1,7
B1,C2,5
B1,D1,8
C1,C2,4
C1,D1,11
C2,D1,10
A2,B2,3
A2,C3,4
A2,D2,7
A2,E1,8
A2,F1,9.5
B2,C3,5
B2,D2,6
B2,E1,9
B2,F1,8
C3,D2,5
C3,E1,6
C3,F1,12
D2,E1,7
D2,F1,10
E1,F1,13
A3,B3,8
A3,E2,5
B3,E2,6
A3,C3,14
A3,D2,13
A3,F1,15
B3,C3,12
B3,D2,14
B3,F1,13
A4,F2,2
A4,B3,19
