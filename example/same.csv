first,second
A1,B1
