# Knots for a Bracelet

Draw a small colored motif, and this finds the starting order of the strings and the knots that tie
it as a friendship bracelet. It prints the steps, and saves a knot chart and a preview of the band as
SVG. If the motif can't be tied, it shows which knots clash.

## Running it

    stet build
    tmp/main examples/hearts.txt --out tmp/pictures
    tmp/main examples/crowded.txt --time 30s

The first run saves hearts-chart.svg and hearts-preview.svg, in the current folder if there's no
`--out`. The second motif is impossible. The search stops after `--time`, which is 10s by default.

| Exit code | Meaning |
|-|-|
| 0 | It found a chart. |
| 1 | The motif is impossible, with a chart of any length. |
| 2 | The motif or the command line has a mistake. |
| 3 | Time ran out. The motif may or may not have a chart. |
| 4 | The output couldn't be written. |

Motifs of up to about 16 strings usually take under a second. From about 20 strings, some with three
or more colors run out of time.

## Drawing a motif

    # Daisies on 10 strings
    G = #2f8f5b
    Y = gold

    G G W G G
     G W W G
    G W Y W G
     G W W G
    G G W G G
     G G G G

- Each letter is one knot, in either case. A dot is a knot that may be any of the motif's colors.
- The rows are staggered as they are on the band, so there has to be an even number of them. Rows of
  5 and 4 knots take 10 strings. Rows that all have 5 take 11, and the second is the shifted one
  unless the first is indented further. Other spaces don't matter.
- `Y = gold` gives a letter a CSS color. Every letter starts with one, such as **R**ed, **O**range,
  **Y**ellow, **G**reen, **B**lue, **P**urple, **W**hite and blac**K**. src/color.stet has the rest.
- A line that starts with `#` is a comment.

Some motifs only bring their strings back after two or more copies. The chart is then that long.

## What's proved

- If it says that a motif is impossible, then no starting order and no knots tie it and bring the
  colors back, however long the chart. That holds whenever the time runs out, so running out of time
  is never mistaken for it.
- The knots that it shows as a clash are the motif's own, and are impossible by themselves.
- Every chart is checked on every run, before anything is printed or drawn. The check is proved to
  pass a chart exactly when each knot shows the color that was drawn, on one of the two strings that
  really enter it, and the colors are back in their starting order at the end of a copy of the motif.

These are about the motif once it's been read. src/plan.stet defines what it means to tie one.

## What's only tested

- Reading a motif, laying it out in staggered rows, and what each of the four knots does.
- That the search finds a chart when there is one. Its verdicts are compared with trying every order
  of the strings, on 800 small motifs.
- The printed steps and the pictures. Tests tie a bracelet from the text alone and from the chart's
  SVG alone, and compare the preview's knots with the motif.
- Printing a clash, and leaving needless knots out of it.
- That the search stops at its time limit, and prefers plain knots.
