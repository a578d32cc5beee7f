# Notes

## Rules that must always hold
1. Each knot joins two neighboring strings, and shows the color of one that really enters it.
2. The printed steps, the pictures and any saved motif all show one bracelet. If I tie it, I get my
   drawing with exactly the changes that I'm told of, and none of those is to a kept knot.
3. When I reach the end of the chart, the string colors are back in their starting order, so I can
   start again from the top.
4. If I'm told that my motif is impossible, that the changes are the fewest or that no recoloring
   will do, that's true, whatever the starting order and the knots. A search that runs out of time
   says so, and is never reported as impossible.
5. If my rows are equally long, they're staggered as the first two say, however untidy the later
   indents are. But I never get a chart or an "impossible" for a stagger that the indents of two
   neighboring rows contradict.
6. No run changes my drawing or a motif that I've edited, and `--nearest` never saves a changed
   motif over my drawing's own pictures. A save that fails or is stopped never leaves its files
   showing different bracelets.
7. With `--mirror`, a changed motif is always mirrored, even if time runs out.
8. A motif of up to 40 rows gets a true verdict within the default limit, however much of it is
   plain, if it has up to 8 strings in five colors, 10 in four or 12 in three.
9. Following "Try --keep" never brings me back to letters that I've already tried together.

## Other rules
- Shorter charts are tried first, but a chart isn't promised to be the shortest, or to have the
  fewest knots that turn back.
- The time limit covers the search, making the knots plainer, narrowing a clash and looking for the
  nearest motif, but not reading or drawing. If it ends once there is a verdict, the chart or the
  clash is just less tidy. Otherwise a motif always gets the same answer.
- A narrow motif that takes about two seconds' work is settled by trying every order of its strings,
  which can give a longer chart than it needs. The work is counted and not timed, so the answer is
  the same on any computer, and one that's found within a second never comes about in this way.
- One change is always called the fewest, even if time runs out, since the drawing is impossible.
- With `--mirror`, twins count as two strays if their new letter is one, as they count as two knots.
- With `--mirror`, the search for a lopsided motif with fewer changes comes last, within the same
  time limit.
- A drawing that isn't mirrored is refused by its row, counted as in the steps, and not by its line
  in the file. A mistake in the file or in `--keep` is reported first.
- If `--keep` is given more than once, all of its letters are kept.
- A changed knot has its new letter in every copy of the motif. A letter that's lost gets no string.
- NAME-nearest.txt has every color line of the drawing, even for a lost letter, but none of its
  comments. Any change to its bytes counts as an edit, even to a comment or to its line breaks, and
  so does anything of that name that isn't a file. Undoing the edit lets it be replaced again.
- A motif may have other clashes beside the one that's shown. A clash can also keep a knot that it
  doesn't need, if showing that would take a long search or more copies of the motif. It's always a
  true clash, and a quick answer matters more than a small one.
- Any kind of line break ends a line, such as a lone CR or the one that Shift-Return types.
- Any kind of space is read as a plain one. A tab goes to the next tab stop, and a motif is refused
  if tabs of 2 to 8 columns wouldn't all shift the same one of its first two rows.
- Indents that contradict each other are reported at the lower row of the topmost such pair, and
  only if the file has no other mistake.
- A dot can come out differently in each copy of the motif within a chart.
- A motif is refused if it has only dots, gives a letter a color twice or a see-through one, or uses
  two letters that have the same color.
- A run that finds no chart saves and removes nothing. One that's stopped while it saves can leave
  the preview empty, and with `--nearest` the chart too. Two runs that save under one name at the
  same time don't take turns.
- The preview shows the chart at least three times, and at least 56 rows.
