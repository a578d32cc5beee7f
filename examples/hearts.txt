# Hearts on 12 strings
R = crimson
W = #fff3dc

W W W W W W
 W R W R W
W R R R R W
 R R R R R
W R R R R W
 W R R R W
W W R R W W
 W W R W W
W W W W W W
 W W W W W
