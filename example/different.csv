first,second
A2,C1
