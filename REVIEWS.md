# Reviews

## 2027-01-07, at 53fca6d

I found two bugs, and no wrong chart or wrong verdict.

### What I tried
- 76,000 random motifs of 3 to 6 strings against a separate brute force: verdicts and clashes, and
  for 3,400 of them the changes and ties of `--nearest`, with and without `--keep` and `--mirror`.
- 21,000 more of up to 14 strings, with limits from 2ms to 1s. In both sets, I tied each chart from
  its printed steps, and compared it with the saved motif and the knots of both pictures.
- 36,000 bands of up to 16 strings that were built from a known chart. All got a chart.
- Stripes, chevrons, flowers, 26 colors, 2,000 strings, 2,000 rows and 15,000 knots.
- Odd text, colors, file names and limits; pipes, links, a full output and two runs at once.

### Bug 1: a small flower on a plain background gets no verdict in four minutes
This has 10 strings, four colors and no dots. Add 12 more rows of plain W below it, for 24 in all.

    W W W W W
     W W W W
    W W W W W
     W W W W
    W W R W W
     W R R W
    W R Y R W
     W R R W
    W W R W W
     G W W G
    W W W W W
     W G G W

- **Right answer:** "Impossible", with a clash, within seconds. Trying all 4^10 orders of the
  strings shows that in 0.2 s. `--nearest` should then change one knot: with W for the Y, the
  program finds a chart in 0.1 s.
- **What it did:** "Out of time ... try a longer --time" and exit 3, by default and with
  `--time 240s`. `--nearest` and `--nearest --mirror` say the same at the default limit, so the
  child gets no chart, no clash and no nearest motif. With only 2 plain rows added it says
  "Impossible" in 1.5 s, and with 4 in 4 s.
- **How often:** of about 1,100 generated flowers on 10 or 12 strings and 16 to 24 rows, five got no
  verdict in 240 s, and two more took 23 s and 99 s. All seven are impossible, which trying every
  order shows in under 4 s each. Scattered spots on a plain background do it too.
- README.md warns of running out of time only from about 20 strings, with many colors and dots, or
  with hundreds of rows.

### Bug 2: through a link, `--nearest` can save a picture over the drawing
It takes a file name that few users would choose.

    cp examples/crowded.txt c-nearest-chart.svg
    ln -s c-nearest-chart.svg c.txt
    tmp/main c.txt --nearest

- **Right answer:** the drawing is left alone (rule 11 of NOTES.md), and the exit code is 4, as when
  the link leads to c-nearest.txt.
- **What it did:** it exited with 0, and c.txt now reads as the chart's SVG. The drawing is lost.

### For the owner to decide
These look deliberate, but could hurt a user.
1. **`--nearest` replaces NAME-nearest.txt without a word.** If I touch up that motif by hand, and
   then run `--nearest` on the first drawing again, my work is lost. The notes only say that
   pictures are replaced.
2. **A lost indent can turn a chart into "Impossible".** The rows ` B G`, `B B`, ` G R`, `W G` have
   a chart. If pasting strips their leading spaces, they're read with the other stagger and called
   impossible, with no hint that the stagger was a guess.
3. **Nothing says that time ran out while a tie was being settled.** A six-color chevron of 10
   strings and 12 rows got "Changed 8 knots, the fewest that will do" with both `--time 11s` and
   `--time 14s`, but different changes. So a slower computer can give another bracelet.
4. **Two runs that save under one name can mix their pictures.** With a/m.txt and b/m.txt run at
   once into one folder, 40 of 300 tries left one's chart beside the other's preview.
5. **`--nearest` can end with no chart on a very long drawing.** Random letters on 15,000 knots got
   none in 60 s, though changing every knot to one letter always works.

## 2027-01-07, second review, at bfaee62

I found one bug, and no wrong chart, verdict or tie. The code is as it was in the review above, so
both of its bugs are still open.

### What I tried
- 20,000 random motifs of 7 to 10 strings, with `--nearest`, `--keep` and `--mirror`, against a
  separate brute force. That covered the changes, ties and "fewest" wording of 2,900 that took one
  to four changes. For 450 that no recoloring would mend, it tried up to three changes.
- 7,200 drawings that can be tied, spaced out with plain rows and pasted two or four times.
- 5,000 spots, shapes, borders, names and rainbows, for their times, and about 400 of them with
  `--nearest`. A plain run on the saved motif gave the same pictures whenever time hadn't run out.
- Four `--nearest` runs with `--time 240s`. None panicked or took over 150 MB.
- Both pictures in a browser, CSS color forms, UTF-16, and the order and spelling of the options.
- Outputs that are links, hard links or folders, and names that are too long. I couldn't try
  write-protected files, since I ran as root.

### Bug 3: a three-color drawing that can be tied takes three minutes to get its chart
This has 12 strings and no dots. Add 24 more rows of plain W below it, for 40 in all.

    W W W W W W
     W W W W W
    W W Y Y W W
     W B W B W
    W W W W W W
     W W W W W
    W W W W W W
     W W W W W
    W W W W W W
     W W W W W
    W W W W W W
     W W W W W
    W W W W W W
     B W W W B
    W W B B W W
     W W W W W

- **Right answer:** a chart, within seconds. Trying all 3^12 orders of the strings shows in 0.04 s
  that there is one, and without the added rows the program finds one in 0.1 s.
- **What it did:** "Out of time" and exit 3 at the default limit, with or without `--nearest`. With
  `--time 240s` it found a chart of two copies after 179 s. With 16 rows added it took 82 s, and
  with 8 it took 15 s.
- **How often:** 8 of the 7,200 drawings had a chart but ran out of the default time, and took 16 s
  to 117 s. The other seven have 16 strings.
- It may be akin to bug 1, but there every drawing was impossible. Here the child's drawing is
  fine, so a cure that only speeds up "Impossible" would miss it.

### More on bugs 1 and 2
- **Bug 1 reaches down to 6 strings.** Draw 32 rows of W, with 3 and 2 knots in turn, and make the
  middle knot of rows 1, 9, 17 and 25 R, O, Y and G. It's impossible, but runs out of the default
  time.
- **Bug 2 doesn't need `--nearest`.** If c.txt is a link to a drawing named c-chart.svg, a plain run
  saves the chart over it, and exits with 0.

### For the owner to decide
These look deliberate, but could hurt a user.
1. **"Try --keep" can lead in a circle.** Draw 10 rows of W, with 3 and 2 knots in turn, and make
   the middle knot of rows 3, 5, 7 and 9 R, G, B and Y. `--nearest` says "Try --keep R". With
   `--keep R` it says "Try --keep G", and with `--keep G`, "Try --keep R" again. The advice leaves
   out the letters that are already kept. Of 68 drawings that lost a letter, 17 went in a circle.
2. **Drawings named heart.1 and heart.2 share their pictures.** Whatever follows the last dot is
   dropped, so the second run replaces heart-chart.svg and heart-preview.svg without a warning. The
   same goes for "Mr. Smith" and "Mr. Jones".
