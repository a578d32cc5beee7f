# This one can't be tied. A level stripe takes half of the strings, so there's no room for three.
R R R R
 R R R
W W W W
 W W W
B B B B
 B B B
