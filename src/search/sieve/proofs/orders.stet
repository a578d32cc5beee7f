// Why tying a knot in whole rows at once loses no order.
part of orders

// A string in any other color is dyed in the first, as it only ever shows at a dot.
spec fn digit_of(colors: [Color], color: Color) -> Int { colors.find(color) else 0 }

// The number whose digits are those of every other string, from this position on.
spec fn number_of(colors: [Color], order: [Color], position: Int) -> Int {
  decreases order.size - position
  claim result >= 0

  color = order.get(position) else return 0
  digit_of(colors, color) + colors.size * number_of(colors, order, position + 2)
}

spec fn has_digit(number: Int, base: Int, place: Int, wanted: Int) -> Bool {
  base > 0 and base.power(place) > 0 and number / base.power(place) % base == wanted
}

spec fn lists_columns(columns_with: [List<Bits>], base: Int) -> Bool {
  every place, with_digit in columns_with {
    every wanted, columns in with_digit {
      every column in 0..bits.capacity {
        if has_digit(column, base, place, wanted) { columns.has(column) }
      }
    }
  }
}

spec fn Orders.is_set(self, row: Int, column: Int) -> Bool {
  @rows.get(row) is some(columns) and 0 <= column < bits.capacity and columns.has(column)
}

pub spec fn Orders.holds(self, order: [Color]) -> Bool {
  order.size == @strings and @is_set(number_of(@colors, order, 0), number_of(@colors, order, 1))
}

// Some order in the set leads to this row and column, where the knot's strings have these digits.
spec fn Orders.leads_to(self, cell: Cell, row: Int, column: Int, even: Int, odd: Int) -> Bool {
  (base, row_place, column_place) = (@colors.size, (cell.left + 1) / 2, cell.left / 2)
  has_digit(row, base, row_place, even)
    and has_digit(column, base, column_place, odd)
    and (cell.color is none or cell.color == @colors.get(even) or cell.color == @colors.get(odd))
    and (@is_set(row, column)
      or @is_set(
        row + (odd - even) * base.power(row_place),
        column + (even - odd) * base.power(column_place),
      ))
}

// The columns are all of those that the knot leads to in this row, with an odd digit below `end`.
spec fn Orders.fills(self, columns: Bits, cell: Cell, row: Int, end: Int) -> Bool {
  every column in 0..bits.capacity {
    every even in 0..@colors.size {
      every odd in 0..end {
        if @leads_to(cell, row, column, even, odd) { columns.has(column) }
      }
    }
  }
}

proof fn number_fits(colors: [Color], order: [Color], position: Int) {
  require not colors.is_empty(), 0 <= position <= order.size + 1
  decreases order.size + 1 - position
  claim number_of(colors, order, position) < colors.size.power((order.size + 1 - position) / 2)

  if position < order.size { number_fits(colors, order, position + 2) }
}

proof fn last_digit_drops_out(last: Int, rest: Int, base: Int, step: Int) {
  require 0 <= last < base, rest >= 0, step > 0
  claim (last + base * rest) / (base * step) == rest / step
}

proof fn number_has_its_digits(colors: [Color], order: [Color], position: Int, place: Int) {
  require not colors.is_empty(), position >= 0, place >= 0, position + 2 * place < order.size

  spec wanted = digit_of(colors, order[position + 2 * place])
  claim has_digit(number_of(colors, order, position), colors.size, place, wanted)

  if place > 0 {
    number_has_its_digits(colors, order, position + 2, place - 1)
    last_digit_drops_out(
      digit_of(colors, order[position]),
      number_of(colors, order, position + 2),
      colors.size,
      colors.size.power(place - 1),
    )
  }
}

// Changing one digit adds a multiple of its place's value.
proof fn one_digit_differs(
  colors: [Color],
  order: [Color],
  next: [Color],
  position: Int,
  place: Int,
) {
  spec changed = position + 2 * place

  require order.size == next.size, position >= 0, changed < order.size
  require every at in position..order.size {
    if (at - position) % 2 == 0 and at != changed { next[at] == order[at] }
  }

  decreases order.size - position

  claim number_of(colors, order, position) - number_of(colors, next, position)
    == if place < 0 {
      0
    } else {
      (digit_of(colors, order[changed]) - digit_of(colors, next[changed]))
        * colors.size.power(place)
    }

  if position < order.size {
    one_digit_differs(colors, order, next, position + 2, place - 1)
  }
}

proof fn knot_is_followed(
  before: Orders,
  cell: Cell,
  after: Orders,
  order: [Color],
  next: [Color],
) {
  require after.strings == before.strings, after.colors == before.colors
  require every row, columns in after.rows { before.fills(columns, cell, row, before.colors.size) }
  require before.holds(order), is_knot(cell, order, next)
  require if cell.color is some(wanted) { before.colors.has(wanted) }
  claim after.holds(next)

  colors = before.colors
  (row_place, column_place) = ((cell.left + 1) / 2, cell.left / 2)
  (row, column) = (number_of(colors, next, 0), number_of(colors, next, 1))
  (even, odd) =
    (digit_of(colors, next[2 * row_place]), digit_of(colors, next[2 * column_place + 1]))
  number_fits(colors, next, 0)
  number_has_its_digits(colors, next, 0, row_place)
  number_has_its_digits(colors, next, 1, column_place)
  one_digit_differs(colors, order, next, 0, row_place)
  one_digit_differs(colors, order, next, 1, column_place)
  prove before.leads_to(cell, row, column, even, odd)
}

proof fn no_order_is_lost(before: Orders, cell: Cell, after: Orders) {
  require after.strings == before.strings, after.colors == before.colors
  require every row, columns in after.rows { before.fills(columns, cell, row, before.colors.size) }
  require if cell.color is some(wanted) { before.colors.has(wanted) }
  claim after.follows_from(before, cell)

  prove every order: [Color] {
    every next: [Color] {
      if before.holds(order) and is_knot(cell, order, next) { after.holds(next) }
    }
  } by {
    knot_is_followed(before, cell, after, order, next)
  }
}
