// Why a cell's twin can be found by counting along its row.
part of motif

// A row's cells come one after another, two strings apart.
proof fn row_is_evenly_spaced(motif: Motif, from: Int, to: Int) {
  require 0 <= from <= to < motif.cells.size, motif.cells[from].row == motif.cells[to].row
  claim motif.cells[to].left - motif.cells[from].left == 2 * (to - from)

  if from < to {
    next_cell_is_beside(motif, from, to)
    row_is_evenly_spaced(motif, from + 1, to)
  }
}

proof fn next_cell_is_beside(motif: Motif, from: Int, to: Int) {
  require 0 <= from < to < motif.cells.size, motif.cells[from].row == motif.cells[to].row

  spec beside = Place { row: motif.cells[from].row, left: motif.cells[from].left + 2 }
  claim motif.cells[from + 1].place() == beside

  prove beside.is_pair(motif.strings, motif.rows, motif.cells[0].left)
}

proof fn facing_cell_is_at(motif: Motif, at: Int, twin: Int) {
  require motif.has_centered_rows(), 0 <= at < motif.cells.size
  require twin == at + motif.strings / 2 - 1 - motif.cells[at].left
  claim 0 <= twin < motif.cells.size
  claim every index, cell in motif.cells {
    motif.cells[at].faces(cell, motif.strings) == (index == twin)
  }

  prove any cell in motif.cells { motif.cells[at].faces(cell, motif.strings) } by {
    spec across = Place { row: motif.cells[at].row, left: motif.strings - 2 - motif.cells[at].left }
    prove across.is_pair(motif.strings, motif.rows, motif.cells[0].left)
  }

  prove every index, cell in motif.cells {
    if cell.row == motif.cells[at].row { cell.left - motif.cells[at].left == 2 * (index - at) }
  } by {
    if cell.row == motif.cells[at].row {
      row_is_evenly_spaced(motif, min(at, index), max(at, index))
    }
  }
}
