// A set of orders that the strings' colors can be in, with a bit for each order.
//
// Take the colors as digits. Those of the strings at even positions then give the number of a row,
// and the others that of a column. Each knot joins one string of each kind, so swapping them moves
// an order to another row and shifts it along, which can be done for a whole row at once.
import ./bits { Bits }
import ./color { Color }
import ./motif { Cell }

pub type Orders {
  strings: Size,
  colors: List<Color>,
  columns_with: List<List<Bits>>,  // For each place and digit, the columns whose numbers have it.
  rows: List<Bits>,
}

// Returns the number of rows that a set has, or none if its columns wouldn't fit in one.
pub fn rows_needed(strings: Size, colors: Size) -> Int? {
  columns = try colors.checked_pow(strings / 2)
  if columns > bits.capacity { none } else { colors.pow((strings + 1) / 2) }
}

pub fn Orders.all(strings: Size, colors: [Color]) -> Orders {
  require not colors.is_empty(), rows_needed(strings, colors.size) is not none

  base = colors.size
  columns_with = List.filled_by(strings / 2, place => {
    List.filled_by(base, wanted => Bits.of(column => digit(column, base, place) == wanted))
  })

  columns = base.pow(strings / 2)
  rows = List.filled(base.pow((strings + 1) / 2), Bits.of(column => column < columns))
  Orders { strings, colors, columns_with, rows }
}

fn digit(number: Int, base: Int, place: Size) -> Int { number / base.pow(place) % base }

pub fn Orders.has(self, order: [Color]) -> Bool {
  var numbers = [0, 0]
  for position, color in reverse order {
    last_digit = @colors.find(color) else return false
    numbers[position % 2] = numbers[position % 2] * @colors.size + last_digit
  }

  @rows[numbers[0]].has(numbers[1])
}

pub fn Orders.first(self) -> List<Color>? {
  row = try @rows.find_where(columns => not columns.is_empty())
  numbers = [row, @rows[row].first() else panic("the row isn't empty")]
  List.filled_by(@strings, at => @colors[digit(numbers[at % 2], @colors.size, at / 2)])
}

// Returns each order that the strings can be in once this knot has been tied as it was drawn.
pub simd fn Orders.after(self, cell: Cell) -> Orders {
  base = @colors.size
  (row_step, column_step) = (base.pow((cell.left + 1) / 2), base.pow(cell.left / 2))
  columns_with = @columns_with[cell.left / 2]
  var rows = List.filled(@rows.size, Bits.empty())
  for row, edit columns in rows {
    // These are the digits of the knot's two strings, as they leave it.
    even = row / row_step % base
    for odd in 0..base {
      if cell.color is some(wanted) and wanted != @colors[even] and wanted != @colors[odd] {
        continue
      }

      (stayed, swapped) = (@rows[row], @rows[row + (odd - even) * row_step])
      if stayed.union(swapped).is_empty() { continue }
      either = stayed.union(swapped.lowered((even - odd) * column_step))
      columns = columns.union(either.common(columns_with[odd]))
    }
  }

  Orders { ..copy self, rows }
}
