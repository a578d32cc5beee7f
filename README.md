# Knots for a Bracelet

Draw a small colored motif, and this program finds the starting order of the strings and the knots
that tie it as a friendship bracelet. It prints the steps, and saves a knot chart and a preview of
the band as SVG. If the motif can't be tied, it shows which knots clash, or charts the nearest motif
that can be.

It's proved that a chart really ties its motif, and that a motif is only called impossible if it is.
Reading the drawing, printing the steps and drawing the pictures are only tested. The details are
under [What's proved](#whats-proved) and [What's only tested](#whats-only-tested).

## A first bracelet

Run `stet build` in this folder, which makes the program tmp/main. Then give it a drawing, which is
a text file with a letter for the color of each knot.

    $ cat examples/daisies.txt
    # Daisies on 10 strings
    G = #2f8f5b
    Y = gold

    G G W G G
     G W W G
    G W Y W G
     G W W G
    G G W G G
     G G G G
    $ tmp/main examples/daisies.txt --out tmp/pictures
    10 strings, repeating every 6 rows
    Strings: W: 4 white, G: 4 #2f8f5b, Y: 2 gold
    Start, from the left: W G Y G W W G Y G W

    Row 1:  B   B   F   F   F
    Row 2:    B   B   F   F
    Row 3:  F   F   F   B   B
    Row 4:    F   F   B   B
    Row 5:  F   F   F   B   B
    Row 6:    FB  FB  BF  BF

    An indented row skips the first string. After the last row, go back to row 1.
    F   the left string knots twice and ends on the right
    B   the right string knots twice and ends on the left
    FB  the left string knots forward, then back, and stays left
    BF  the right string knots backward, then forward, and stays right

    Saved daisies-chart.svg and daisies-preview.svg in tmp/pictures

Cut the strings, lay them out in the starting order, and tie each row from the left. A knot joins
two neighboring strings, so row 1 pairs the first with the second, the third with the fourth and so
on. One of the two is wrapped twice around the other, and the knot shows its color.

| Code | Knot | The string that wraps and shows | Afterward, the two strings |
|-|-|-|-|
| F | forward | the left | have swapped places |
| B | backward | the right | have swapped places |
| FB | forward, then backward | the left | are where they were |
| BF | backward, then forward | the right | are where they were |

After the last row, the colors are back in their starting order, so you can go on from row 1 until
the band is long enough. Some motifs only bring their strings back after two or more copies. The
chart is then that long.

Both pictures open in a browser. They go in the current folder if there's no `--out`. All of the
searching stops after 10 seconds, unless you give another limit, such as `--time 30s`.

## Drawing a motif

- Each letter is one knot, in either case. A dot is a knot that may be any of the motif's colors.
- The rows are staggered as they are on the band, so there has to be an even number of them. Rows of
  5 and 4 knots take 10 strings. Rows that all have 5 take 11, and the second is the shifted one
  unless the first is indented further.
- `Y = gold` gives a letter a CSS color. Every letter starts with one, such as **R**ed, **O**range,
  **Y**ellow, **G**reen, **B**lue, **P**urple, **W**hite and blac**K**. The rest are in
  src/bracelet/color.stet.
- A line that starts with `#` is a comment.

There are more drawings to try in examples/.

## When a drawing can't be tied

Some drawings have no chart at all. The program then shows knots that can't all be as drawn.

    $ cat examples/poppy.txt
    # A poppy with a black center
    G G G G
     G R G
    R R R R
     R K R
    R R R R
     G R G
    G G G G
     G G G
    $ tmp/main examples/poppy.txt
    Impossible: no starting order and no knots make this motif repeat.
    These knots clash, whatever the others are. Change at least one, or make it a dot:

    Row 1:  . . . .
    Row 2:   . . .
    Row 3:  . . . .
    Row 4:   . K .
    Row 5:  R R R R
    Row 6:   . . .
    Row 7:  G G G G
    Row 8:   . . .

### The nearest motif

With `--nearest`, it changes as few knots as it can, lists them, and charts the result. A drawing
that can be tied gets the usual answer. Here `head` leaves out the steps, which follow the changes.

    $ tmp/main examples/poppy.txt --nearest --out tmp/pictures | head -n 3
    Impossible as drawn. Changed 1 knot, the fewest that will do:
    Row 4, knot 2: K becomes R
    No K is left. Try --keep K.
    $ tmp/main examples/poppy.txt --nearest --keep K --out tmp/pictures | head -n 3
    Impossible as drawn. Changed 2 knots, the fewest that will do:
    Row 1, knot 2: G becomes R
    Row 7, knot 2: G becomes R

- A changed knot takes another letter that the drawing's knots use. Dots stay dots, and are counted
  when knots are numbered.
- `--keep KY` protects every knot drawn in those letters, though other knots may still take them.
  The letters have to be ones that the drawing's knots use, in either case. "Try --keep" gives a
  lost letter together with those that are kept already.
- It saves NAME-nearest.txt, which has the changed motif and your colors, beside
  NAME-nearest-chart.svg and NAME-nearest-preview.svg. Unless time ran out, a plain run on that file
  gives the same steps and pictures.
- You can touch that file up, and no later run will save over your work.
- If time runs out before the fewest is certain, you get the best chart so far, and the first line
  says so.

### Keeping a drawing mirrored

`--nearest` often changes one side of a heart or a face alone. With `--mirror` as well, the changed
motif is mirrored too, even if time runs out.

    $ cat examples/bow.txt
    # A bow, which is the same on both sides
    W R R W
     B R B
    B B B B
     B R B
    W W W W
     W R W
    $ tmp/main examples/bow.txt --nearest --mirror --out tmp/pictures | head -n 3
    Impossible as drawn. Changed 2 knots, the fewest that will do:
    Row 3, knot 2: B becomes R
    Row 3, knot 3: B becomes R

- A motif is mirrored if its rows have two lengths, and each reads the same from either end, dots
  included and in either case. `--mirror` refuses any other drawing, even one that can be tied, and
  says that its rows are equally long or gives the first that's lopsided. It needs `--nearest`.
- A knot changes together with its twin across the middle, to the same letter, and they count as
  two. A middle knot is its own twin. The starting order and the knots needn't be mirrored.
- `--keep`, `--out` and `--time` work as usual, and the same three files are saved.

## Exit codes

| Exit code | Meaning |
|-|-|
| 0 | It found a chart. |
| 1 | The motif is impossible, with a chart of any length. With `--nearest`, so is each allowed recoloring. |
| 2 | The motif or the command line has a mistake. |
| 3 | Time ran out. The motif, or with `--nearest` a near one, may or may not have a chart. |
| 4 | The output couldn't be written, or would have replaced your drawing or a motif that you edited. |

## What's proved

These hold no matter when the time runs out.

- If a motif is found impossible, no starting order and no knots tie it and bring the colors back,
  however long the chart. Running out of time is never mistaken for that.
- The knots of a clash are the motif's own, and are impossible by themselves.
- In every chart, each knot shows the color that was drawn, on one of the two strings that really
  enter it. The colors are back in their starting order at the end of a copy of the motif.
- Without `--nearest`, whatever the search finds is such a chart, even after its knots are made
  plainer.
- The knots of a motif and of its chart lie in staggered rows, with no gap and no overlap. Each copy
  of the motif starts directly below the last.
- A chart from `--nearest` is of the drawing with exactly the changes that come with it. Each gives
  another of the drawing's letters to a knot that's neither kept nor a dot.
- If `--nearest` finds that its changes are the fewest, no fewer changes of that kind give a chart
  of any length. If it finds that no recoloring will do, no number of them does. Turning a knot into
  a dot isn't one of those changes.
- `--mirror` accepts every mirrored drawing, and refuses any other before it searches. The changed
  motif is mirrored too.
- With `--mirror`, "the fewest that keep it mirrored" and "no mirrored recoloring" are true of all
  mirrored motifs. "The fewest that will do" and "no recoloring" are true of lopsided ones too.
- No file is saved until the system has said that it isn't the drawing.

The rules for `--nearest` and `--mirror` rest on checks that are made on every run: of the changes,
the mirroring, the chart and each step of the solver's reasoning. It's proved that a wrong answer
can't get past them. A chart that comes from trying every order of the strings is checked on every
run too. A failed check stops the program, and it's only tested that none fails.

The proofs begin once the file and the options have been read. But for the last rule, they end at
the verdict and its chart or clash, before anything is printed, drawn or saved. They don't say that
the search reaches a verdict, that a tie goes the right way, that a clash is any smaller than the
motif, or that the program never crashes.

src/bracelet/plan.stet defines what it means to tie a motif, src/bracelet/stagger.stet what
staggered rows are, and src/nearest/recoloring.stet which changes are allowed.

## What's only tested

- A motif's text is read rightly, including how many strings it has and which rows are indented,
  with every kind of space, tab and line break.
- Indents that contradict each other are refused, at the right line, and others aren't. Random
  drawings are compared with what editors would show at each width of a tab.
- Each of the four knots does what's said above. The proofs take that from a table, and the tests
  have a model of their own.
- The search finds a chart when there is one. Its verdicts are compared with trying every order of
  the strings, on 800 small motifs. So are those of the method that takes over when it's slow.
- A motif of the sizes under [How long it takes](#how-long-it-takes) gets its verdict in time. On a
  real clock, test/plain.sh runs three mostly plain drawings, and slow/sizes.sh, which is run by
  hand, tries 72 random ones.
- The printed steps and the pictures show the chart, on 30 motifs of 3 to 14 strings and up to 102
  rows, many with dots. Tests tie a bracelet from the text alone and from the chart's SVG alone, and
  expect the same one. They compare it with the chart's strings, the strings to cut, and the
  preview's knots, their lean, its edges and its loose ends. They also read the words beside each
  arrow in the key.
- A chart ends at the first copy that brings the colors back, and uses only the motif's colors.
- A clash is printed as it was found. Tests read 60 back from the text, and check by trying every
  order that each is impossible and needs all of its knots. Not every clash does (see NOTES.md).
- The search and the narrowing of a clash stop at the time limit, a verdict stands if time runs out
  after it, and plain knots (F and B) are preferred.
- `--nearest` finds the changes when there are any, and settles ties as it should. Its answers are
  compared with trying every recoloring, on 150 small motifs.
- So does `--mirror`, on 100 small motifs, and its verdict is only limited to mirrored motifs if a
  lopsided one does better or time runs out. Tests also read its messages, and the row they give.
- `--keep` is read rightly, each verdict gets the right words, and the changes are printed and saved
  as they were found. With the time running out at each stage, tests make the printed changes by
  hand, and compare the result with the saved motif, the printed steps and both pictures.
- Following "Try --keep" never comes back to the same letters, on random small drawings.
- An edited NAME-nearest.txt is refused and an untouched one is replaced, with random edits and
  runs. No other file changes when a run is refused, or when one of its files is the drawing, by a
  symbolic or a hard link.
- A kill, a power cut or a failing disk never leaves a chart and a preview of two bracelets, nor the
  three files of `--nearest` showing two.

## Finer points

### Indents

If the rows are equally long, the motif is refused when a shifted row starts further left than the
row just above or below it, with a tab taken at any width from 2 to 8. The two may start in the same
column, and the last row isn't compared with the first. A lost indent goes unnoticed where no later
row contradicts it, as in a motif of two rows. Other spaces don't matter.

### Which changes are chosen

- A tie goes to the fewest strays. A stray's new letter is on none of the knots that touch it
  diagonally in the drawing, where the last row touches the first. After that, the earlier knot in
  reading order wins, and then the earlier letter.
- If time runs out once the fewest is certain, a tie may have gone another way, or more knots may
  turn back.
- With `--mirror`, the choice among mirrored motifs follows the same rules. If a lopsided motif
  takes fewer changes, the first line says "the fewest that keep it mirrored". If only a lopsided
  one will do, it says that "no mirrored recoloring" does, and exits with 1. It also uses those
  words if time runs out before a lopsided one has been ruled out.

### Saved files

Pictures replace those of the same name. The files are named after the drawing, without whatever
follows its last dot. So heart.1 and heart.2 share their pictures, and a run on one replaces those
of the other.

If a file that a run would save is the drawing itself, as it can be through a link, the run names
that file and changes nothing. A motif or a folder that's reached through a link may also be
refused, with "access is denied". Its real path works.

The first line of NAME-nearest.txt is a comment with a checksum, and a later run only replaces the
file if it's just as it was saved. Otherwise the run prints no steps, changes no file and exits with
4, until you rename or remove it. That goes for one from an earlier version too, which has no
checksum.

An edited NAME-nearest.txt only stops a run that would save it. A drawing that can be tied, that no
recoloring mends or that gets no chart in time has its usual answer, and the file is left alone.

## How long it takes

Every motif of up to 40 rows gets its verdict within the default limit if it has up to 8 strings in
five colors, 10 in four or 12 in three. Most take under a second. A mostly plain one can take two or
three, and a few more to narrow its clash.

Larger motifs, of up to about 16 strings, usually take under a second too, but plain stretches can
make them run out of time. So can many colors and dots, or from about 20 strings, just three colors.
With hundreds of rows, tidying the chart or the clash can use up the limit.

This table shows how `--nearest` did with the default limit, on generated drawings in three or four
colors, mostly shapes on a background. Those that could be tied as drawn are left out. The ones that
got no chart ran out of time before the drawing's own verdict.

| Strings | Rows | Drawings | Got a chart | Fewest was certain | Median changes | Most changes |
|-|-|-|-|-|-|-|
| 8 | 8 | 27 | 27 | 27 | 1 | 3 of 28 knots |
| 10 | 12 | 23 | 23 | 23 | 2 | 9 of 54 |
| 12 | 16 | 37 | 37 | 33 | 3 | 10 of 88 |
| 16 | 20 | 33 | 32 | 25 | 3 | 17 of 150 |
| 20 | 24 | 32 | 27 | 17 | 4 | 18 of 228 |
| 20 | 40 | 30 | 26 | 12 | 4.5 | 60 of 380 |
| 20 | 96 | 12 | 11 | 0 | 94 | 228 of 912 |

Up to 12 strings and 16 rows, all 77 that needed five changes or fewer were settled, ties included,
in under two seconds. Beyond about a thousand knots, the best chart so far may look little like the
drawing, and a very long drawing may get no chart at all. Memory grows with the knots times the
changes: in ten seconds, random letters took 250 MB on 1,900 knots, and 3 to 5 GB on 15,000.

Up to 12 strings and 16 rows, `--mirror` takes about as long as `--nearest` does alone. On generated
drawings of up to 912 knots, it got a chart whenever `--nearest` did, though on long ones the best
so far can have twice the changes. On 1,900 knots, 10 of 12 got no chart in the default time.

## Finding your way in the code

src/main.stet reads the drawing, and asks search/search.stet for a chart. If there's none, it has
search/clash.stet find the clash, or nearest/nearest.stet the changes. Then saving.stet saves the
files, and main prints the answer.

Both searches see a band as a network of pieces of string that need colors (search/network.stet).
There are three methods of finding those colors, and each has a folder with the modules that serve
it.

| Method | Its job | What serves it |
|-|-|-|
| search/backtracking/solver.stet guesses colors, and takes back wrong guesses. | It goes first on every drawing. It also makes a chart's knots plainer (search/simplify.stet) and narrows a clash. | candidates.stet has the colors that are still possible, and patience.stet counts its work. |
| search/sieve/sieve.stet ties every order of the strings at once. | It takes over a narrow drawing, or its clash, when the first method has worked for too long. | orders.stet is a set of orders, made of the sets in bits.stet. |
| nearest/sat/sat.stet satisfies a formula, and learns from its dead ends. | It finds the fewest changes for `--nearest`, which nearest/puzzle.stet asks for as a formula. | sat_state.stet and agenda.stet make its guesses, formula.stet checks what it learns, and counter.stet limits the changes. |

| Other folders of src/ | What they hold |
|-|-|
| bracelet/ | The terms that all the rest use: colors, motifs, knots and charts. |
| formats/ | The motif's file and its checksum, the printed steps and the two pictures. |
| proofs/ | The proofs that link a network's colors to charts. A proof that's part of one module is in the proofs/ folder beside it. |
| end_to_end/ | Tests of the whole command, by topic. Those of a run with no options are in main.tests, and a module's own are beside it. |
| testing/ | The drawings, helpers and slow models that tests share. |

To check a change, run `stet prove --thorough` and then `stet test --thorough --scripts`. Without
`--thorough`, test/plain.sh fails, since it needs the program at full speed.
