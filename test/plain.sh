#!/bin/sh
# Runs the built program, $PROGRAM, on mostly plain drawings, which have to get their verdicts
# within the default limit on a real clock.
set -eu
. "$(dirname "$0")/helpers.sh"

# Writes a drawing of this many strings and rows. It's plain W, but for rows such as 3=WWYYWW.
on_plain() {
  awk -v strings="$1" -v rows="$2" -v drawn="$3" 'BEGIN {
    for (at = split(drawn, parts, "[ =]"); at > 0; at -= 2) letters[parts[at - 1]] = parts[at]
    for (row = 1; row <= rows; row++) {
      print (row in letters) ? letters[row] : substr("WWWWWW", 1, (strings - 1 + row % 2) / 2)
    }
  }'
}

# Compares what was printed, as far as the key, with standard input.
expect_steps() {
  sed '/^An indented row/,$d' out | sed '$d' > steps
  diff - steps
}

on_plain 10 24 '5=WWRWW 6=WRRW 7=WRYRW 8=WRRW 9=WWRWW 10=GWWG 12=WGGW' > flower.txt
on_plain 6 32 '1=WRW 9=WOW 17=WYW 25=WGW' > spots.txt
on_plain 12 40 '3=WWYYWW 4=WBWBW 14=BWWWB 15=WWBBWW' > buds.txt

# A clash is no help unless it leaves out much of the drawing.
for name in flower spots; do
  expect_exit 1 $name.txt
  expect_line '^These knots clash'
  [ $(($(grep '^Row' out | tr -cd . | wc -c) * 2)) -gt "$(tr -cd A-Z < $name.txt | wc -c)" ]
done

expect_exit 1 flower.txt --nearest --keep GRWY
expect_line '^Impossible: with those knots kept, no recoloring makes this motif repeat.$'

expect_exit 0 flower.txt --nearest
expect_steps <<'END'
Impossible as drawn. Changed 1 knot, the fewest that will do:
Row 7, knot 3: Y becomes G
No Y is left. Try --keep Y.

10 strings, repeating every 48 rows (the motif 2 times)
Strings: W: 6 white, R: 2 red, G: 2 forestgreen
Start, from the left: W R W G W W W R W G

Row  1:  F   F   F   F   F
Row  2:    FB  F   F   F
Row  3:  B   B   FB  FB  B
Row  4:    B   B   BF  B
Row  5:  F   B   BF  B   B
Row  6:    F   FB  F   B
Row  7:  F   BF  FB  FB  F
Row  8:    F   F   BF  FB
Row  9:  F   F   F   B   BF
Row 10:    BF  F   BF  B
Row 11:  F   B   F   F   B
Row 12:    F   FB  BF  B
Row 13:  F   F   B   B   FB
Row 14:    F   F   BF  BF
Row 15:  F   F   F   F   F
Row 16:    F   F   F   F
Row 17:  B   FB  FB  FB  B
Row 18:    B   B   B   B
Row 19:  F   B   B   B   B
Row 20:    F   BF  BF  BF
Row 21:  F   F   F   F   F
Row 22:    F   F   F   F
Row 23:  F   F   F   F   B
Row 24:    FB  FB  FB  B
Row 25:  B   B   B   B   B
Row 26:    B   B   B   B
Row 27:  F   BF  BF  BF  BF
Row 28:    F   FB  F   F
Row 29:  F   F   FB  F   B
Row 30:    F   B   BF  B
Row 31:  B   BF  BF  FB  B
Row 32:    BF  FB  B   B
Row 33:  FB  F   B   B   B
Row 34:    F   FB  B   FB
Row 35:  F   B   B   F   B
Row 36:    F   FB  BF  B
Row 37:  B   FB  FB  B   B
Row 38:    B   B   B   B
Row 39:  F   B   B   B   B
Row 40:    F   BF  BF  BF
Row 41:  F   F   F   F   F
Row 42:    F   F   F   F
Row 43:  F   F   F   F   B
Row 44:    FB  FB  FB  B
Row 45:  B   B   B   B   B
Row 46:    B   B   B   B
Row 47:  F   BF  BF  B   B
Row 48:    F   F   B   BF
END

expect_exit 0 spots.txt --nearest
expect_steps <<'END'
Impossible as drawn. Changed 1 knot, the fewest that will do:
Row 1, knot 2: R becomes W
No R is left. Try --keep R.

6 strings, repeating every 32 rows
Strings: W: 3 white, O: 1 orange, G: 1 forestgreen, Y: 1 yellow
Start, from the left: W O W G W Y

Row  1:  F   F   F
Row  2:    FB  FB
Row  3:  BF  B   B
Row  4:    F   BF
Row  5:  BF  F   F
Row  6:    FB  FB
Row  7:  B   B   B
Row  8:    B   BF
Row  9:  F   F   FB
Row 10:    F   BF
Row 11:  F   F   F
Row 12:    FB  FB
Row 13:  B   B   B
Row 14:    BF  BF
Row 15:  F   F   F
Row 16:    FB  F
Row 17:  BF  BF  B
Row 18:    FB  B
Row 19:  B   B   B
Row 20:    BF  BF
Row 21:  F   F   F
Row 22:    FB  FB
Row 23:  B   B   B
Row 24:    B   BF
Row 25:  F   F   FB
Row 26:    F   BF
Row 27:  F   F   F
Row 28:    FB  FB
Row 29:  B   B   B
Row 30:    BF  BF
Row 31:  FB  FB  FB
Row 32:    BF  BF
END

expect_exit 0 buds.txt
mv out without
expect_exit 0 buds.txt --nearest
cmp out without
expect_steps <<'END'
12 strings, repeating every 80 rows (the motif 2 times)
Strings: B: 4 royalblue, W: 6 white, Y: 2 yellow
Start, from the left: B W Y W B W Y W B W B W

Row  1:  BF  B   B   B   B   B
Row  2:    F   B   BF  BF  BF
Row  3:  B   F   F   BF  F   F
Row  4:    BF  B   BF  B   FB
Row  5:  F   F   F   F   BF  B
Row  6:    FB  FB  FB  FB  B
Row  7:  BF  BF  BF  BF  BF  F
Row  8:    FB  FB  FB  FB  FB
Row  9:  B   B   B   B   B   B
Row 10:    BF  BF  BF  BF  BF
Row 11:  F   F   F   F   F   F
Row 12:    FB  FB  FB  FB  FB
Row 13:  B   B   B   B   B   BF
Row 14:    F   B   BF  BF  BF
Row 15:  F   BF  FB  BF  FB  B
Row 16:    F   F   BF  BF  BF
Row 17:  F   F   F   F   F   F
Row 18:    FB  FB  FB  FB  FB
Row 19:  B   B   B   B   B   B
Row 20:    BF  BF  BF  BF  BF
Row 21:  F   F   F   F   F   F
Row 22:    FB  FB  FB  FB  FB
Row 23:  B   B   B   B   B   B
Row 24:    BF  BF  BF  BF  BF
Row 25:  F   F   F   F   F   F
Row 26:    FB  FB  FB  FB  FB
Row 27:  B   B   B   B   B   B
Row 28:    BF  BF  BF  BF  BF
Row 29:  F   F   F   F   F   F
Row 30:    FB  FB  FB  FB  FB
Row 31:  B   B   B   B   B   B
Row 32:    BF  BF  BF  BF  BF
Row 33:  F   F   F   F   F   F
Row 34:    FB  FB  FB  FB  FB
Row 35:  B   B   B   B   B   B
Row 36:    BF  BF  BF  BF  BF
Row 37:  F   F   F   F   F   F
Row 38:    FB  FB  FB  FB  FB
Row 39:  B   B   B   B   B   B
Row 40:    BF  BF  BF  BF  BF
Row 41:  F   F   F   F   F   F
Row 42:    FB  FB  FB  F   F
Row 43:  B   B   FB  B   FB  B
Row 44:    BF  F   FB  F   B
Row 45:  F   F   B   B   B   B
Row 46:    FB  F   BF  BF  BF
Row 47:  B   B   FB  FB  FB  FB
Row 48:    BF  BF  BF  BF  BF
Row 49:  F   F   F   F   F   F
Row 50:    FB  FB  FB  FB  FB
Row 51:  B   B   B   B   B   B
Row 52:    BF  BF  BF  BF  BF
Row 53:  FB  F   F   F   F   F
Row 54:    FB  FB  F   F   B
Row 55:  F   BF  FB  BF  FB  B
Row 56:    FB  FB  B   B   B
Row 57:  B   B   B   B   B   B
Row 58:    BF  BF  BF  BF  BF
Row 59:  F   F   F   F   F   F
Row 60:    FB  FB  FB  FB  FB
Row 61:  B   B   B   B   B   B
Row 62:    BF  BF  BF  BF  BF
Row 63:  F   F   F   F   F   F
Row 64:    FB  FB  FB  FB  FB
Row 65:  B   B   B   B   B   B
Row 66:    BF  BF  BF  BF  BF
Row 67:  F   F   F   F   F   F
Row 68:    FB  FB  FB  FB  FB
Row 69:  B   B   B   B   B   B
Row 70:    BF  BF  BF  BF  BF
Row 71:  F   F   F   F   F   F
Row 72:    FB  FB  FB  FB  FB
Row 73:  B   B   B   B   B   B
Row 74:    BF  BF  BF  BF  BF
Row 75:  F   F   F   F   F   F
Row 76:    FB  FB  FB  FB  FB
Row 77:  B   B   B   B   B   B
Row 78:    BF  BF  BF  BF  BF
Row 79:  F   F   F   F   F   F
Row 80:    FB  FB  FB  FB  FB
END
