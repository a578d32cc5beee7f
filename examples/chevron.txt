# The first bracelet that everyone learns
R = tomato
Y = gold
G = mediumseagreen

R G G R
 R G R
Y R R Y
 Y R Y
B Y Y B
 B Y B
G B B G
 G B G
