// Decides small motifs by trying every order of the strings. It shares nothing with the search.
import random
import ../bracelet/color { Color }
import ../bracelet/motif { Motif }

// The rows use colors from 0 up to `colors`.
pub data Drawing { strings: Size, colors: Int, is_indented: Bool, rows: List<List<Color?>> }

pub fn Drawing.at_random(edit rng: random.Rng, most_rows: Int) -> Drawing {
  (strings, colors, is_indented) = (Size(3 + rng.below(4)), 2 + rng.below(3), rng.chance(0.5))
  rows = List.filled_by(Size(2 + 2 * rng.below(most_rows / 2)), row => {
    knots = (strings - (row + if is_indented { 1 } else { 0 }) % 2) / 2
    List<Color?>.filled_by(knots, _ => if rng.chance(0.1) {
      none
    } else {
      Color(rng.below(colors))
    })
  })

  Drawing { strings, colors, is_indented, rows }
}

// Copies the left half of each row over the right.
pub fn Drawing.mirrored(self) -> Drawing {
  rows = @rows.map(row => List.filled_by(row.size, knot => row[min(knot, row.size - 1 - knot)]))
  Drawing { ..self, rows }
}

pub fn Drawing.motif(self) -> Motif { Motif(@strings, @is_indented, @rows) }

pub fn Drawing.first_string(self, row: Int) -> Int {
  (row + if @is_indented { 1 } else { 0 }) % 2
}

// Returns each order that the strings can be in after a row, whose first knot is at `first`.
fn orders_after(before: Set<List<Int>>, first: Int, row: [Color?]) -> Set<List<Int>> {
  var orders = copy before
  for at, wanted in row {
    left = first + 2 * at
    var next = Set<List<Int>>()
    for order in orders {
      if wanted is some(shown) and order[left] != shown and order[left + 1] != shown { continue }
      var swapped = copy order
      swapped.swap(left, left + 1)
      next.extend([order, swapped])
    }

    orders = next
  }

  orders
}

// Starts from every order, and ties copy after copy until the set of orders stops shrinking.
pub fn Drawing.can_go_on_forever(self) -> Bool {
  var orders = Set<List<Int>>()
  for number in 0..@colors.pow(@strings) {
    orders.add(List.filled_by(@strings, at => number / @colors.pow(at) % @colors))
  }

  loop {
    count = orders.size
    for at, row in @rows { orders = orders_after(orders, @first_string(at), row) }
    if orders.size == count { return count > 0 }
  }
}

// Rows and knots count from 0, and the fields are in the order that settles a tie.
pub data Edit { row: Int, knot: Int, color: Color }

Edit is Ordered

pub fn Drawing.edited(self, edits: [Edit]) -> Drawing {
  var drawing = copy self
  for change in edits { drawing.rows[change.row][change.knot] = change.color }
  drawing
}

fn Drawing.single_edits(self, kept: [Color]) -> List<Edit> {
  letters = Set.of(@rows.flat_map(row => row.filter_map(knot => knot)))
  var singles = List<Edit>()
  for row, knots in @rows {
    for knot, drawn in knots {
      if drawn is none or kept.any(color => color == drawn) { continue }
      for color in letters {
        if color != drawn { singles.push(Edit { row, knot, color }) }
      }
    }
  }

  singles
}

// Returns all of the shortest lists of edits that let the drawing be tied.
pub fn Drawing.fewest_edits(self, kept: [Color]) -> List<List<Edit>> {
  singles = @single_edits(kept)
  var lists: List<List<Edit>> = [[]]
  loop {
    working = lists.filter(edits => @edited(edits).can_go_on_forever())
    if lists.is_empty() or not working.is_empty() { return working }
    lists = lists.flat_map(
      edits => singles
        .filter(next => edits.all(done => (done.row, done.knot) < (next.row, next.knot)))
        .map(next => edits + [next])
    )
  }
}

// The same for a mirrored drawing, where a knot changes together with its twin.
pub fn Drawing.fewest_mirrored_edits(self, kept: [Color]) -> List<List<Edit>> {
  var lists: List<List<Edit>> = [[]]
  for single in @single_edits(kept) {
    twin = Edit { ..single, knot: @rows[single.row].size - 1 - single.knot }
    if twin.knot < single.knot { continue }
    both = Set.of([single, twin]).keys()
    lists += lists
      .filter(edits => edits.all(done => (done.row, done.knot) != (single.row, single.knot)))
      .map(edits => (edits + both).sorted())
  }

  for as_long in lists.sorted_by(edits => edits.size).chunks_by(edits => edits.size) {
    working = as_long.filter(edits => @edited(edits).can_go_on_forever())
    if not working.is_empty() { return working }
  }

  []
}

pub fn Drawing.is_stray(self, change: Edit) -> Bool {
  across = @first_string(change.row) + 2 * change.knot
  for row, knots in @rows {
    if not [1, @rows.size - 1].has((row - change.row).abs()) { continue }
    for knot, drawn in knots {
      if (@first_string(row) + 2 * knot - across).abs() == 1 and drawn == change.color {
        return false
      }
    }
  }

  true
}
