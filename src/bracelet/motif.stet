// A motif says which color each knot of the band has to show.
part proofs/motif

import ./color { Color }
import ./stagger { Place, is_staggered }

// The place of one knot, which joins the strings at positions `left` and `left + 1`. A cell with
// no color is free, and may show any.
pub data Cell { row: Size, left: Size, color: Color? }

pub spec fn Cell.place(self) -> Place { Place { row: @row, left: @left } }

// The two are in one row, and one is as far from the left edge as the other is from the right.
pub spec fn Cell.faces(self, other: Cell, strings: Int) -> Bool {
  @row == other.row and @left == strings - 2 - other.left
}

pub type Motif {
  pub readonly strings: Size,
  pub readonly rows: Size,
  pub readonly cells: List<Cell>,
}
  claim 0 < @rows <= @cells.size

  // Each knot joins two neighboring strings that the band has.
  claim every cell in @cells { cell.left + 1 < @strings }

  // The rows come in pairs, so the stagger goes on unbroken from one copy to the next.
  claim @rows % 2 == 0 and @cells[0].left <= 1
  claim is_staggered(@cells.map(cell => cell.place()), @strings, @rows, @cells[0].left)

// Lays out rows of colors, whose pairings are staggered in alternate rows. The first row starts
// with the second string if it's indented. Every row has to have a color for each of its pairs.
pub fn Motif.new(strings: Size, starts_indented: Bool, rows: [List<Color?>]) -> Motif {
  require strings >= 3, rows.size > 0, rows.size % 2 == 0
  claim result.strings == strings and result.rows == rows.size
  claim (result.cells[0].left == 1) == starts_indented
  claim every cell in result.cells { cell.color == rows[cell.row][cell.left / 2] }

  var cells = List<Cell>()
  spec top = first_string(0, starts_indented)
  for row, row_colors in rows {
    first = first_string(row, starts_indented)
    if row_colors.size != knots_in_row(strings, first) { panic("a row doesn't fit the strings") }
    for at, color in row_colors {
      invariant is_laid_up_to(Place { row, left: first + 2 * at }, cells, strings, rows, top)

      cells.push(Cell { row, left: first + 2 * at, color })
    }
  }

  prove Place { row: 0, left: top }.is_pair(strings, rows.size, top)
  Motif { strings, rows: rows.size, cells }
}

// The cells are those of the pairs that come before `next`, with the colors that the rows give.
spec fn is_laid_up_to(
  next: Place,
  cells: [Cell],
  strings: Int,
  rows: [List<Color?>],
  top: Int,
) -> Bool {
  (every cell in cells {
    cell.place().is_pair(strings, rows.size, top)
      and cell.place().is_before(next)
      and cell.left / 2 < rows[cell.row].size
      and cell.color == rows[cell.row][cell.left / 2]
  })
    and (every later in 0..cells.size {
      every earlier in 0..later { cells[earlier].place().is_before(cells[later].place()) }
    })
    and every place: Place {
      if place.is_pair(strings, rows.size, top) and place.is_before(next) {
        any cell in cells { cell.place() == place }
      }
    }
}

// Returns the position of the leftmost string that's knotted in this row.
pub fn first_string(row: Size, starts_indented: Bool) -> Size {
  if starts_indented { 1 - row % 2 } else { row % 2 }
}

pub fn knots_in_row(strings: Size, first_string: Size) -> Int { (strings - first_string) / 2 }

// Returns each color that the motif has, in the order that they first appear.
pub fn Motif.colors(self) -> List<Color> {
  claim every cell in @cells {
    if cell.color is some(wanted) { result.has(wanted) }
  }

  claim every used in result {
    any cell in @cells { cell.color == used }
  }

  var found = List<Color>()
  for cell in @cells {
    if cell.color is some(wanted) { found.push_unique(wanted) }
  }

  found
}

// The colors that a search gives the strings. Others never help, since such a string could be dyed
// in one of these instead. If every cell is free, any one color will do.
pub fn Motif.string_colors(self) -> List<Color> {
  claim not result.is_empty()
  claim every cell in @cells {
    if cell.color is some(wanted) { result.has(wanted) }
  }

  used = @colors()
  if used.is_empty() { [0] } else { used }
}

// Returns the motif with this range of its cells made free.
pub fn Motif.with_free_cells(self, from: Int, to: Int) -> Motif {
  var cells = copy @cells
  for at in from..to { cells[at].color = none }
  Motif { ..self, cells }
}

// The two have the same strings, rows and stagger.
pub spec fn Motif.has_layout_of(self, other: Motif) -> Bool {
  @strings == other.strings
    and @rows == other.rows
    and @cells.size == other.cells.size
    and every at, cell in @cells { cell.place() == other.cells[at].place() }
}

pub spec fn Motif.color_of(self, at: Int) -> Color? { (try @cells.get(at)).color }

// Returns the motif with these colors, one for each cell.
pub fn Motif.with_colors(self, colors: [Color?]) -> Motif {
  claim result.has_layout_of(self)
  claim every at, cell in result.cells { cell.color == colors[at] }

  var cells = copy @cells
  for at, edit cell in cells { cell.color = colors[at] }
  Motif { ..self, cells }
}

// Returns the cells that touch this one diagonally. The last row touches the first.
pub fn Motif.touching(self, at: Size) -> List<Cell> {
  cell = @cells[at]
  var found = List<Cell>()
  for row in [(cell.row - 1).floor_mod(@rows), (cell.row + 1) % @rows] {
    for left in [cell.left - 1, cell.left + 1] {
      place = @cells.partition_point(other => (other.row, other.left) < (row, left))
      if @cells.get(place) is some(other) and other.row == row and other.left == left {
        found.push(other)
      }
    }
  }

  found
}

// Only an even number of strings gives rows of two lengths, which are centered on the band.
pub fn Motif.has_centered_rows(self) -> Bool { @strings % 2 == 0 }

// Each knot has the same color as the one across the middle of the band, or both are dots.
pub spec fn Motif.is_mirrored(self) -> Bool {
  @has_centered_rows() and every cell in @cells {
    every other in @cells {
      if cell.faces(other, @strings) { cell.color == other.color }
    }
  }
}

// Returns the index of the cell across the middle from this one. A middle cell is its own twin.
pub fn Motif.twin(self, at: Size) -> Size {
  require @has_centered_rows(), at < @cells.size
  claim result < @cells.size
  claim every index, cell in @cells { @cells[at].faces(cell, @strings) == (index == result) }

  proof facing_cell_is_at(self, at, at + @strings / 2 - 1 - @cells[at].left)
  at + @strings / 2 - 1 - @cells[at].left
}

// Returns the first row that doesn't read the same from either end.
pub fn Motif.first_lopsided_row(self) -> Size? {
  require @has_centered_rows()
  claim (result is none) == @is_mirrored()

  for at, cell in @cells {
    if cell.color != @cells[@twin(at)].color { return cell.row }
  }

  none
}

// Writes the rows as a motif's file does.
pub fn Motif.lines(self) -> List<Text> {
  var lines = List.filled(@rows, Text(""))
  for cell in @cells {
    edit line = lines[cell.row]
    if cell.left > 0 { line.push(' ') }
    line.push_char(if cell.color is some(wanted) { color.letter(wanted) } else { '.' })
  }

  lines
}
