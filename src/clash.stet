// Finds the knots that make a motif impossible, so that its author knows what to redraw.
import ./deadline { Deadline }
import ./instructions
import ./search { Untieable }

// Frees every cell that the motif can be shown to be impossible without. If time runs out, more
// cells keep their colors than need to.
pub fn narrow(untieable: Untieable, deadline: Deadline) -> Untieable {
  var clash = copy untieable
  free_needless_cells(edit clash, 0, untieable.motif.cells.size, deadline)
  clash
}

// Tries freeing all of these cells, or failing that, each half.
fn free_needless_cells(edit clash: Untieable, from: Int, to: Int, deadline: Deadline) {
  if deadline.has_passed() { return }
  freer = clash.motif.with_free_cells(from, to)
  if Untieable.try_to_show(freer, clash.copies, deadline) is some(smaller) {
    clash = smaller
  } else if to - from > 1 {
    middle = (from + to) / 2
    free_needless_cells(edit clash, from, middle, deadline)
    free_needless_cells(edit clash, middle, to, deadline)
  }
}

pub fn explain(untieable: Untieable) -> Text {
  var text = """
    Impossible: no starting order and no knots make this motif repeat.
    These knots clash, whatever the others are. Change at least one, or make it a dot:


    """

  for row, line in untieable.motif.lines() {
    text.add("{instructions.row_label(row, untieable.motif.rows)}{line}\n")
  }

  text
}
