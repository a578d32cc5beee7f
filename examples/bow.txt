# A bow, which is the same on both sides
W R R W
 B R B
B B B B
 B R B
W W W W
 W R W
