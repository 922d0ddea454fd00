id,description
A1,Acme steel kettle 1.5 L
A2,Oak cutting board
B1,Wasserkocher Edelstahl
C1,Acme Wasserkocher Edelstahl
