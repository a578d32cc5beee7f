# Reviews

## 2027-01-07, at 53fca6d

I found two bugs, and no wrong chart or wrong verdict.

### What I tried
- 76,000 random motifs of 3 to 6 strings against a separate brute force: verdicts and clashes, and
  for 3,400 of them the changes and ties of `--nearest`, with and without `--keep` and `--mirror`.
- 21,000 more of up to 14 strings, with limits from 2ms to 1s. In both sets, I tied each chart from
  its printed steps, and compared it with the saved motif and the knots of both pictures.
- 36,000 bands of up to 16 strings that were built from a known chart. All got a chart.
- Stripes, chevrons, flowers, 26 colors, 2,000 strings, 2,000 rows and 15,000 knots.
- Odd text, colors, file names and limits; pipes, links, a full output and two runs at once.

### Bug 1: a small flower on a plain background gets no verdict in four minutes
This has 10 strings, four colors and no dots. Add 12 more rows of plain W below it, for 24 in all.

    W W W W W
     W W W W
    W W W W W
     W W W W
    W W R W W
     W R R W
    W R Y R W
     W R R W
    W W R W W
     G W W G
    W W W W W
     W G G W

- **Right answer:** "Impossible", with a clash, within seconds. Trying all 4^10 orders of the
  strings shows that in 0.2 s. `--nearest` should then change one knot: with W for the Y, the
  program finds a chart in 0.1 s.
- **What it did:** "Out of time ... try a longer --time" and exit 3, by default and with
  `--time 240s`. `--nearest` and `--nearest --mirror` say the same at the default limit, so the
  child gets no chart, no clash and no nearest motif. With only 2 plain rows added it says
  "Impossible" in 1.5 s, and with 4 in 4 s.
- **How often:** of about 1,100 generated flowers on 10 or 12 strings and 16 to 24 rows, five got no
  verdict in 240 s, and two more took 23 s and 99 s. All seven are impossible, which trying every
  order shows in under 4 s each. Scattered spots on a plain background do it too.
- README.md warns of running out of time only from about 20 strings, with many colors and dots, or
  with hundreds of rows.

### Bug 2: through a link, `--nearest` can save a picture over the drawing
It takes a file name that few users would choose.

    cp examples/crowded.txt c-nearest-chart.svg
    ln -s c-nearest-chart.svg c.txt
    tmp/main c.txt --nearest

- **Right answer:** the drawing is left alone (rule 11 of NOTES.md), and the exit code is 4, as when
  the link leads to c-nearest.txt.
- **What it did:** it exited with 0, and c.txt now reads as the chart's SVG. The drawing is lost.

### For the owner to decide
These look deliberate, but could hurt a user.
1. **`--nearest` replaces NAME-nearest.txt without a word.** If I touch up that motif by hand, and
   then run `--nearest` on the first drawing again, my work is lost. The notes only say that
   pictures are replaced.
2. **A lost indent can turn a chart into "Impossible".** The rows ` B G`, `B B`, ` G R`, `W G` have
   a chart. If pasting strips their leading spaces, they're read with the other stagger and called
   impossible, with no hint that the stagger was a guess.
3. **Nothing says that time ran out while a tie was being settled.** A six-color chevron of 10
   strings and 12 rows got "Changed 8 knots, the fewest that will do" with both `--time 11s` and
   `--time 14s`, but different changes. So a slower computer can give another bracelet.
4. **Two runs that save under one name can mix their pictures.** With a/m.txt and b/m.txt run at
   once into one folder, 40 of 300 tries left one's chart beside the other's preview.
5. **`--nearest` can end with no chart on a very long drawing.** Random letters on 15,000 knots got
   none in 60 s, though changing every knot to one letter always works.
