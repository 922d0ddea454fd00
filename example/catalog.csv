id,description
A1,Acme steel kettle 1.5 L
A2,Red ceramic tea mug 350 ml
A3,Oak cutting board
B1,"KETTLE, steel, cordless, 1.5L (Acme)"
B2,Ceramic tea mug 350ml
C1,Blue ceramic tea mug 350 ml
