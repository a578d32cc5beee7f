#!/bin/sh
# Runs the built program, $PROGRAM, on random drawings of the largest sizes that are promised a
# verdict within the default limit. It's proved that a verdict is true, so this only asks for one.
# It takes a minute, and writes to the current folder.
set -eu
. "$(dirname "$0")/../test/helpers.sh"

# Writes 40 rows of W on this many strings, with spots in these letters. Every other drawing is
# mirrored, and every fourth has dots. The random numbers are the same with any awk.
spots() {
  awk -v strings="$1" -v letters="$2" -v seed="$3" '
    function below(n) { state = state * 16807 % 2147483647; return state % n }
    BEGIN {
      state = seed * 7919 + strings
      dots = seed % 4 == 3 ? below(100) : 0
      for (spots = 6 + below(12); spots > 0; spots--) {
        row = below(16 + seed); knots = strings / 2 - row % 2; knot = below(knots)
        drawn[row, knot] = substr(letters, 1 + below(length(letters)), 1)
        if (seed % 2 == 0) drawn[row, knots - 1 - knot] = drawn[row, knot]
      }
      for (row = 0; row < 40; row++) {
        for (knot = 0; knot < strings / 2 - row % 2; knot++) {
          printf "%s", ((row, knot) in drawn) ? drawn[row, knot] : below(100) < dots ? "." : "W"
        }
        print ""
      }
    }'
}

late=
for size in 8:RGBY 10:RGB 12:RG; do
  for seed in $(seq 24); do
    spots "${size%:*}" "${size#*:}" "$seed" > drawing.txt
    code=0
    "$PROGRAM" drawing.txt > out || code=$?
    case $code in
      0) expect_line "^${size%:*} strings, repeating every " ;;
      1) expect_line '^Impossible: no starting order' ;;
      *) late="$late $size:$seed" ;;
    esac
  done
done

[ -z "$late" ] || { echo "no verdict for$late"; exit 1; }
