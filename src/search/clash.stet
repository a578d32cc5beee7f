// Finds the knots that make a motif impossible, so that its author knows what to redraw.
import ../bracelet/motif { Cell, Motif }
import ../deadline { Deadline }
import ../formats/instructions
import ./backtracking/patience { Patience }
import ./search { Untieable }

// Each cell of `part` is as it is in `whole`, or else is free.
spec fn is_part_of(part: Motif, whole: Motif) -> Bool {
  part.strings == whole.strings
    and part.rows == whole.rows
    and part.cells.size == whole.cells.size
    and every at, cell in part.cells {
      cell == whole.cells[at] or cell == Cell { ..whole.cells[at], color: none }
    }
}

// Frees every cell that the motif can be shown to be impossible without. If time runs out, more
// cells keep their colors than need to. The patience is what the search had left, so that a motif
// that was slow for the solver goes straight to the sieve.
pub fn narrow(untieable: Untieable, patience_left: Patience, deadline: Deadline) -> Untieable {
  claim is_part_of(result.motif, untieable.motif)

  var clash = copy untieable, patience = patience_left
  free_needless_cells(edit clash, 0, untieable.motif.cells.size, edit patience, deadline)
  clash
}

// Tries freeing all of these cells, or failing that, each half.
fn free_needless_cells(
  edit clash: Untieable,
  from: Int,
  to: Int,
  edit patience: Patience,
  deadline: Deadline,
) {
  claim is_part_of(clash.motif, old clash.motif)

  if deadline.has_passed() { return }
  freer = clash.motif.with_free_cells(from, to)
  if Untieable.try_to_show(freer, clash.copies, edit patience, deadline) is some(smaller) {
    clash = smaller
  } else if to - from > 1 {
    middle = (from + to) / 2
    free_needless_cells(edit clash, from, middle, edit patience, deadline)
    free_needless_cells(edit clash, middle, to, edit patience, deadline)
  }
}

pub fn explain(untieable: Untieable) -> Text {
  var text = """
    Impossible: no starting order and no knots make this motif repeat.
    These knots clash, whatever the others are. Change at least one, or make it a dot:


    """

  for row, line in untieable.motif.lines() {
    text.add("{instructions.row_label(row, untieable.motif.rows)}{line}\n")
  }

  text
}
