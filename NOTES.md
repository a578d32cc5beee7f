# Notes

## Open questions
- What should `--mirror` say when a lopsided motif would take fewer changes, or is the only kind
  that works? The ticket has no such case, and "the fewest that will do" or "no recoloring" would
  break rule 10 there. For now it says "the fewest that keep it mirrored" or "no mirrored
  recoloring". Telling the two apart takes one more search, which one wording for all would save.

## Rules that must always hold
1. Each knot joins two neighboring strings, and shows the color of one that really enters it.
2. If I follow the chart, I get the motif that I drew, with only the changes that I'm told of.
3. When I reach the end of the chart, the string colors are back in their starting order, so I can
   start again from the top.
4. If I'm told that my motif is impossible, no starting order and no knots will tie it.
5. A search that runs out of time says so, and is never reported as impossible.
6. The chart, the preview and the printed steps all show the same bracelet.
7. If my rows are equally long, I never get a chart or an "impossible" for a stagger that the
   indents of two neighboring rows contradict.
8. A motif whose indents don't contradict each other is read as its first two rows say, however
   untidy the later indents are.
9. With `--nearest`, the steps, the pictures and the saved motif are my drawing with exactly the
   changes listed, and no kept knot is changed.
10. If I'm told that the changes are the fewest, or that no recoloring will do, that's true.
11. `--nearest` leaves my drawing and its own pictures alone, and a save that fails or is stopped
    never leaves its three files showing different bracelets.
12. With `--mirror`, a changed motif is always mirrored, even if time runs out.
13. Without `--mirror`, a motif's answer owes nothing to mirroring, even if it's drawn mirrored.

## Other rules
- Shorter charts are tried first, and a chart ends at the first copy of the motif that brings the
  colors back. It isn't promised to be the shortest, or to have the fewest knots that turn back.
- The time limit covers the search, making the knots plainer, narrowing a clash and looking for the
  nearest motif, but not reading or drawing. If it ends once there is a verdict, the verdict stands,
  and the chart or the clash is just less tidy. Otherwise a motif always gets the same answer.
- One change is always called the fewest, even if time runs out, since the drawing is impossible.
- With `--mirror`, twins count as two strays if their new letter is one, as they count as two knots.
- With `--mirror`, the search for a lopsided motif with fewer changes comes last, within the same
  time limit. If time runs out there, the verdict is only given for mirrored motifs.
- A drawing that isn't mirrored is refused by its row, counted as in the steps, and not by its line
  in the file. A mistake in the file or in `--keep` is reported first.
- If `--keep` is given more than once, all of its letters are kept.
- A changed knot has its new letter in every copy of the motif. A letter that's lost gets no string.
- NAME-nearest.txt has every color line of the drawing, even for a lost letter, but no comments. If
  the drawing is that very file, through a link, nothing is saved and the exit code is 4.
- A motif may have other clashes beside the one that's shown. A clash can also keep a knot that it
  doesn't need, if showing that would take a long search or more copies of the motif. It's always a
  true clash, and a quick answer matters more than a small one.
- Any kind of line break ends a line, such as a lone CR or the one that Shift-Return types.
- Any kind of space is read as a plain one. A tab goes to the next tab stop, and a motif is refused
  if tabs of 2 to 8 columns wouldn't all shift the same one of its first two rows.
- Indents that contradict each other are reported at the lower row of the topmost such pair, and
  only if the file has no other mistake.
- A dot can come out differently in each copy of the motif within a chart.
- A motif is refused if it has only dots, gives a letter a color twice or a see-through one, or uses
  two letters that have the same color.
- Pictures replace those of the same name. A run that finds no chart saves and removes nothing.
  One that's stopped while it saves can leave the preview empty, and with `--nearest` the chart too.
  Two runs that save under one name at the same time don't take turns.
- The preview shows the chart at least three times, and at least 56 rows.
