#!/bin/sh
# Runs the built program, $PROGRAM, on the examples and against a real clock.
set -eu
. "$(dirname "$0")/helpers.sh"

examples=$(dirname "$0")/../examples

# Writes a motif for this many strings and rows. The awk code sets `letter` for the knot in `row`
# whose left string is `left`.
pattern() {
  awk -v strings="$1" -v rows="$2" 'BEGIN {
    for (row = 0; row < rows; row++) {
      for (left = row % 2; left + 1 < strings; left += 2) {
        '"$3"'
        printf "%s", letter
      }
      print ""
    }
  }'
}

diamonds='
  across = left % 12 - 6; down = row % 12 - 6
  letter = ((across < 0 ? -across : across) + (down < 0 ? -down : down)) % 4 ? "R" : "W"'

# These stand on a level stripe.
flowers='
  across = left - (strings - 2) / 2; down = row % 16 - 6
  far = across * across + down * down
  letter = row % 16 > 13 ? "G" : far < 3 ? "Y" : far < 14 ? "R" : "W"'

for name in chevron daisies hearts; do
  expect_exit 0 "$examples/$name.txt" --out pictures
  for kind in chart preview; do
    [ "$(tail -n 1 "pictures/$name-$kind.svg")" = "</svg>" ]
  done
done

expect_exit 1 "$examples/crowded.txt"
expect_line '^Impossible'
[ ! -e crowded-chart.svg ]

# This is wider than most bracelets.
pattern 32 48 "$diamonds" > wide.txt
expect_exit 0 wide.txt --time 60s
expect_line '^32 strings, repeating every 48 rows$'

# This has half a million knots. The search has to stop soon after its limit, and give no verdict.
pattern 1000 1000 "$diamonds" > huge.txt
began=$(date +%s)
expect_exit 3 huge.txt --time 1s
expect_line '^Out of time after 1s'
[ $(($(date +%s) - began)) -lt 20 ]
[ ! -e huge-chart.svg ]

# Five changes are certain at this size, and a plain run on the result gives the same chart.
printf '%s\n' KKKKKK KKKKK RRRRRR RRRRR RRRRRR RRRRR RRRRRR RRRRR \
  RWRRRR WWRRR WRWRRR WWRRR RWRRRR RRRRR RRYYRR RRRRR > doodle.txt
expect_exit 0 doodle.txt --nearest --time 60s
expect_line '^Impossible as drawn. Changed 5 knots, the fewest that will do:$'
expect_exit 0 doodle-nearest.txt --out plain --time 60s
cmp doodle-nearest-chart.svg plain/doodle-nearest-chart.svg

# A wide one has to get a chart in the default time, with under a sixth of its 304 knots changed.
pattern 20 32 "$flowers" > bed.txt
expect_exit 0 bed.txt --nearest
[ "$(grep -c ' becomes ' out)" -lt 50 ]

# The same goes with --mirror, where time runs out too, and each saved row has to read the same
# from either end.
expect_exit 0 bed.txt --nearest --mirror --out mirrored
[ "$(grep -c ' becomes ' out)" -lt 50 ]
awk 'NR > 1 { for (at = 1; at <= NF; at++) if ($at != $(NF + 1 - at)) exit 1 }' \
  mirrored/bed-nearest.txt

# Through a link, the drawing is the file that would be saved. It has to be left alone.
cp "$examples/crowded.txt" linked-nearest.txt
ln -s linked-nearest.txt linked.txt
expect_exit 4 linked.txt --nearest
cmp "$examples/crowded.txt" linked-nearest.txt
