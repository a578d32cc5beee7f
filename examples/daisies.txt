# Daisies on 10 strings
G = #2f8f5b
Y = gold

G G W G G
 G W W G
G W Y W G
 G W W G
G G W G G
 G G G G
