// A set of orders that the strings' colors can be in, with a bit for each order.
//
// Take the colors as digits. Those of the strings at even positions then give the number of a row,
// and the others that of a column. Each knot joins one string of each kind, so swapping them moves
// an order to another row and shifts it along, which can be done for a whole row at once.
part proofs/orders

import ../../bracelet/color { Color }
import ../../bracelet/motif { Cell }
import ./bits { Bits }

pub type Orders {
  strings: Size,
  pub readonly colors: List<Color>,
  columns_with: List<List<Bits>>,  // For each place and digit, the columns whose numbers have it.
  rows: List<Bits>,
}
  claim not @colors.is_empty() and @colors.size.power(@strings / 2) <= bits.capacity
  claim @rows.size == @colors.size.power((@strings + 1) / 2)
  claim lists_columns(@columns_with, @colors.size)

// The knot shows the color that was drawn, and lets the strings out as `next` has them.
pub spec fn is_knot(cell: Cell, order: [Color], next: [Color]) -> Bool {
  (left, right) = (cell.left, cell.left + 1)
  next.size == order.size
    and right < order.size
    and (cell.color is none or cell.color == order[left] or cell.color == order[right])
    and ((next[left] == order[left] and next[right] == order[right])
      or (next[left] == order[right] and next[right] == order[left]))
    and every position in 0..order.size {
      position == left or position == right or next[position] == order[position]
    }
}

// The set has each order that the knot can make of one in the earlier set.
pub spec fn Orders.follows_from(self, earlier: Orders, cell: Cell) -> Bool {
  every order: [Color] {
    every next: [Color] {
      if earlier.holds(order) and is_knot(cell, order, next) { @holds(next) }
    }
  }
}

// Returns the number of rows that a set has, or none if its columns wouldn't fit in one.
pub fn rows_needed(strings: Size, colors: Size) -> Int? {
  columns = try colors.checked_pow(strings / 2)
  if columns > bits.capacity { none } else { colors.pow((strings + 1) / 2) }
}

pub fn Orders.all(strings: Size, colors: [Color]) -> Orders {
  require not colors.is_empty(), rows_needed(strings, colors.size) is not none
  claim result.colors == colors
  claim every order: [Color] {
    if order.size == strings { result.holds(order) }
  }

  base = colors.size
  columns_with = List.filled_by(strings / 2, place => {
    List.filled_by(base, wanted => Bits.of(column => digit(column, base, place) == wanted))
  })

  columns = base.pow(strings / 2)
  rows = List.filled(base.pow((strings + 1) / 2), Bits.of(column => column < columns))
  prove every order: [Color] {
    if order.size == strings {
      number_of(colors, order, 0) < rows.size and number_of(colors, order, 1) < columns
    }
  } by {
    number_fits(colors, order, 0)
  }

  Orders { strings, colors, columns_with, rows }
}

fn digit(number: Int, base: Int, place: Size) -> Int { number / base.pow(place) % base }

pub fn Orders.has(self, order: [Color]) -> Bool {
  var numbers = [0, 0]
  for position, color in reverse order {
    last_digit = @colors.find(color) else return false
    numbers[position % 2] = numbers[position % 2] * @colors.size + last_digit
  }

  @rows[numbers[0]].has(numbers[1])
}

pub fn Orders.first(self) -> List<Color>? {
  claim if result is none {
    every order: [Color] { not @holds(order) }
  }

  row = try @rows.find_where(columns => not columns.is_empty())
  numbers = [row, @rows[row].first() else panic("the row isn't empty")]
  List.filled_by(@strings, at => @colors[digit(numbers[at % 2], @colors.size, at / 2)])
}

// Returns each order that the strings can be in once this knot has been tied as it was drawn.
pub simd fn Orders.after(self, cell: Cell) -> Orders {
  require if cell.color is some(wanted) { @colors.has(wanted) }
  claim result.colors == @colors
  claim result.follows_from(self, cell)

  base = @colors.size
  (row_step, column_step) = (base.pow((cell.left + 1) / 2), base.pow(cell.left / 2))
  columns_with = @columns_with[cell.left / 2]
  var rows = List.filled(@rows.size, Bits.empty())
  for row, edit columns in rows {
    // These are the digits of the knot's two strings, as they leave it.
    even = row / row_step % base
    for odd in 0..base {
      invariant @fills(columns, cell, row, odd)

      if cell.color is some(wanted) and wanted != @colors[even] and wanted != @colors[odd] {
        continue
      }

      (stayed, swapped) = (@rows[row], @rows[row + (odd - even) * row_step])
      if stayed.union(swapped).is_empty() { continue }
      either = stayed.union(swapped.lowered((even - odd) * column_step))
      columns = columns.union(either.common(columns_with[odd]))
    }
  }

  after = Orders { ..copy self, rows }
  proof no_order_is_lost(self, cell, after)
  after
}
