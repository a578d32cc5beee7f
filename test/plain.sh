#!/bin/sh
# Runs the built program, $PROGRAM, on mostly plain drawings, which have to get their verdicts
# within the default limit on a real clock.
set -eu
. "$(dirname "$0")/helpers.sh"

# Writes a drawing of this many strings and rows. It's plain W, but for rows such as 3=WWYYWW.
on_plain() {
  awk -v strings="$1" -v rows="$2" -v drawn="$3" 'BEGIN {
    for (at = split(drawn, parts, "[ =]"); at > 0; at -= 2) letters[parts[at - 1]] = parts[at]
    for (row = 1; row <= rows; row++) {
      print (row in letters) ? letters[row] : substr("WWWWWW", 1, (strings - 1 + row % 2) / 2)
    }
  }'
}

# Compares what was printed, as far as the key, with standard input.
expect_steps() {
  sed '/^An indented row/,$d' out | sed '$d' > steps
  diff - steps
}

on_plain 10 24 '5=WWRWW 6=WRRW 7=WRYRW 8=WRRW 9=WWRWW 10=GWWG 12=WGGW' > flower.txt
on_plain 6 32 '1=WRW 9=WOW 17=WYW 25=WGW' > spots.txt
on_plain 12 40 '3=WWYYWW 4=WBWBW 14=BWWWB 15=WWBBWW' > buds.txt

# A clash is no help unless it leaves out much of the drawing.
for name in flower spots; do
  expect_exit 1 $name.txt
  expect_line '^These knots clash'
  [ $(($(grep '^Row' out | tr -cd . | wc -c) * 2)) -gt "$(tr -cd A-Z < $name.txt | wc -c)" ]
done

expect_exit 0 buds.txt
expect_line '^12 strings, repeating every '
mv out without
expect_exit 0 buds.txt --nearest
cmp out without

expect_exit 1 flower.txt --nearest --keep GRWY
expect_line '^Impossible: with those knots kept, no recoloring makes this motif repeat.$'

expect_exit 0 flower.txt --nearest
expect_steps <<'END'
Impossible as drawn. Changed 1 knot, the fewest that will do:
Row 7, knot 3: Y becomes G
No Y is left. Try --keep Y.

10 strings, repeating every 48 rows (the motif 2 times)
Strings: W: 6 white, R: 2 red, G: 2 forestgreen
Start, from the left: W R W G W W W R W G

Row  1:  F   F   F   F   F
Row  2:    FB  F   F   F
Row  3:  B   B   FB  FB  B
Row  4:    B   B   BF  B
Row  5:  F   B   BF  B   B
Row  6:    F   FB  F   B
Row  7:  F   BF  FB  FB  F
Row  8:    F   F   BF  FB
Row  9:  F   F   F   B   BF
Row 10:    BF  F   BF  B
Row 11:  F   B   F   F   B
Row 12:    F   FB  BF  B
Row 13:  F   F   B   B   FB
Row 14:    F   F   BF  BF
Row 15:  F   F   F   F   F
Row 16:    F   F   F   F
Row 17:  B   FB  FB  FB  B
Row 18:    B   B   B   B
Row 19:  F   B   B   B   B
Row 20:    F   BF  BF  BF
Row 21:  F   F   F   F   F
Row 22:    F   F   F   F
Row 23:  F   F   F   F   B
Row 24:    FB  FB  FB  B
Row 25:  B   B   B   B   B
Row 26:    B   B   B   B
Row 27:  F   BF  BF  BF  BF
Row 28:    F   FB  F   F
Row 29:  F   F   FB  F   B
Row 30:    F   B   BF  B
Row 31:  B   BF  BF  FB  B
Row 32:    BF  FB  B   B
Row 33:  FB  F   B   B   B
Row 34:    F   FB  B   FB
Row 35:  F   B   B   F   B
Row 36:    F   FB  BF  B
Row 37:  B   FB  FB  B   B
Row 38:    B   B   B   B
Row 39:  F   B   B   B   B
Row 40:    F   BF  BF  BF
Row 41:  F   F   F   F   F
Row 42:    F   F   F   F
Row 43:  F   F   F   F   B
Row 44:    FB  FB  FB  B
Row 45:  B   B   B   B   B
Row 46:    B   B   B   B
Row 47:  F   BF  BF  B   B
Row 48:    F   F   B   BF
END

expect_exit 0 spots.txt --nearest
expect_steps <<'END'
Impossible as drawn. Changed 1 knot, the fewest that will do:
Row 1, knot 2: R becomes W
No R is left. Try --keep R.

6 strings, repeating every 32 rows
Strings: W: 3 white, O: 1 orange, G: 1 forestgreen, Y: 1 yellow
Start, from the left: W O W G W Y

Row  1:  F   F   F
Row  2:    FB  FB
Row  3:  BF  B   B
Row  4:    F   BF
Row  5:  BF  F   F
Row  6:    FB  FB
Row  7:  B   B   B
Row  8:    B   BF
Row  9:  F   F   FB
Row 10:    F   BF
Row 11:  F   F   F
Row 12:    FB  FB
Row 13:  B   B   B
Row 14:    BF  BF
Row 15:  F   F   F
Row 16:    FB  F
Row 17:  BF  BF  B
Row 18:    FB  B
Row 19:  B   B   B
Row 20:    BF  BF
Row 21:  F   F   F
Row 22:    FB  FB
Row 23:  B   B   B
Row 24:    B   BF
Row 25:  F   F   FB
Row 26:    F   BF
Row 27:  F   F   F
Row 28:    FB  FB
Row 29:  B   B   B
Row 30:    BF  BF
Row 31:  FB  FB  FB
Row 32:    BF  BF
END
