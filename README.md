# Knots for a Bracelet

Draw a small colored motif, and this finds the starting order of the strings and the knots that tie
it as a friendship bracelet. It prints the steps, and saves a knot chart and a preview of the band as
SVG. If the motif can't be tied, it shows which knots clash.

## Running it

    stet build
    tmp/main examples/hearts.txt --out tmp/pictures
    tmp/main examples/crowded.txt --time 30s

The first run saves hearts-chart.svg and hearts-preview.svg, in the current folder if there's no
`--out`. The second motif is impossible. The search stops after `--time`, which is 10s by default.

A motif or a folder that's reached through a link may be refused, with "access is denied". Its real
path works.

| Exit code | Meaning |
|-|-|
| 0 | It found a chart. |
| 1 | The motif is impossible, with a chart of any length. |
| 2 | The motif or the command line has a mistake. |
| 3 | Time ran out. The motif may or may not have a chart. |
| 4 | The output couldn't be written. |

Motifs of up to about 16 strings and 40 rows usually take under a second. From about 20 strings,
some with three or more colors run out of time, and so can a narrower one with many colors and dots.
With hundreds of rows, tidying the chart or the clash can use up the limit.

## Drawing a motif

    # Daisies on 10 strings
    G = #2f8f5b
    Y = gold

    G G W G G
     G W W G
    G W Y W G
     G W W G
    G G W G G
     G G G G

- Each letter is one knot, in either case. A dot is a knot that may be any of the motif's colors.
- The rows are staggered as they are on the band, so there has to be an even number of them. Rows of
  5 and 4 knots take 10 strings. Rows that all have 5 take 11, and the second is the shifted one
  unless the first is indented further.
- If the rows are equally long, the motif is refused when a shifted row starts further left than the
  row just above or below it, with a tab taken at any width from 2 to 8. The two may start in the
  same column, and the last row isn't compared with the first. A lost indent goes unnoticed where no
  later row contradicts it, as in a motif of two rows. Other spaces don't matter.
- `Y = gold` gives a letter a CSS color. Every letter starts with one, such as **R**ed, **O**range,
  **Y**ellow, **G**reen, **B**lue, **P**urple, **W**hite and blac**K**. src/color.stet has the rest.
- A line that starts with `#` is a comment.

Some motifs only bring their strings back after two or more copies. The chart is then that long.

## What's proved

- If it says that a motif is impossible, then no starting order and no knots tie it and bring the
  colors back, however long the chart. That holds whenever the time runs out, so running out of time
  is never mistaken for it.
- The knots that it picks as a clash are the motif's own, and are impossible by themselves, however
  early the narrowing stops.
- In every chart, each knot shows the color that was drawn, on one of the two strings that really
  enter it, and the colors are back in their starting order at the end of a copy of the motif.
- Whatever the search finds is such a chart, both before and after its knots are made plainer, and
  wherever the time runs out. The chart is also checked on every run, and that check can't fail.
- A motif's knots lie in staggered rows, with each pair of a row knotted exactly once and in the
  color that its row gives it. A chart's knots fill its rows in the same way, with each copy of the
  motif directly below the last.

The proofs begin once the file has been read into rows of colors, and end at the chart or the clash,
before it's printed or drawn. They don't say that the search reaches a verdict, that a clash is any
smaller than the motif, or that the program as a whole never panics. src/plan.stet defines what it
means to tie a motif, and src/stagger.stet what staggered rows are.

## What's only tested

- Reading a motif's text, including how many strings it has and which rows are indented, with
  every kind of space, tab and line break.
- That indents which contradict each other are refused, at the right line, and that others aren't.
  Random drawings are compared with what editors would show at each width of a tab.
- What each of the four knots does. The proofs take that from a table, and the tests have a model of
  their own.
- That the search finds a chart when there is one. Its verdicts are compared with trying every order
  of the strings, on 800 small motifs.
- The printed steps and the pictures, on 30 motifs of 3 to 14 strings and up to 102 rows, many with
  dots. Tests tie a bracelet from the text alone and from the chart's SVG alone, and expect the same
  one. They compare it with the chart's strings, the strings to cut, and the preview's knots, their
  lean, its edges and its loose ends. They also read the words beside each arrow in the key.
- That a chart ends at the first copy that brings the colors back, and uses only the motif's colors.
- Printing a clash. Tests read 60 back from the text, and check by trying every order that each is
  impossible and needs all of its knots. Not every clash does (see NOTES.md).
- That the search and the narrowing stop at the time limit, that a verdict stands if time runs out
  after it, and that plain knots are preferred.
- That a kill, a power cut or a failing disk never leaves a chart and a preview of two bracelets.
