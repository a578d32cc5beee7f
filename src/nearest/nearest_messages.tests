import ../deadline { Deadline }
import ../formats/motif_file
import ../search/search
import ./nearest { Remedy }
import ./recoloring { Change, Original }

test "changes are counted from 1 with the dots, and lost letters are listed by the alphabet" {
  drawing = motif_file.parse(" . Y\nR R\n R R\nB R").motif
  changes: List<Change> = [Change { at: 1, color: 17 }, Change { at: 6, color: 17 }]
  changed = Original { motif: drawing, kept: ColorSet.empty() }.changed(changes)
  :found(chart) = search.find_chart(changed, Deadline.after(1s)) else panic("it's all red")
  outcome = Outcome { remedy: Remedy { changes, chart }, certainty: :uncertain }
  expect explain(drawing, ColorSet.empty(), outcome, 1s) == """
    Impossible as drawn. Changed 2 knots, but time ran out, so fewer may do:
    Row 1, knot 2: Y becomes R
    Row 4, knot 1: B becomes R
    No B is left. Try --keep B.
    No Y is left. Try --keep Y.

    """
}
