attribute,word,means
color,red,
color,blue,
color,grey,
color,gray,grey
size,#ml,
size,#l,
size,1000 ml,1 L
