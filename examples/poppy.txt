# A poppy with a black center
G G G G
 G R G
R R R R
 R K R
R R R R
 G R G
G G G G
 G G G
