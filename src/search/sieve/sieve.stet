// Decides a narrow motif by tying it from every order of the strings at once, copy after copy.
// search.stet turns to it when the backtracking solver is slow.
//
// Each copy leaves some of the orders that the one before did. If they run out, there's no chart.
// If a copy leaves them all, each can be reached from another, so some of them form a loop.
part proofs/sieve

import ../../bracelet/color { Color }
import ../../bracelet/motif { Motif }
import ../../bracelet/plan { Plan, cell_at, follows, repeats }
import ../../deadline { Deadline }
import ../../proofs/soundness { has_no_chart, knot_passes_its_colors, segment_color }
import ../network { segment_at }
import ./orders { Orders, is_knot }

// This bounds both the time and the memory for one copy, which is 32 MB. It's enough for 40 rows of
// 8 strings in five colors, 10 in four or 12 in three.
const most_rows_per_copy = 1 << 18

pub fn can_take(motif: Motif) -> Bool {
  orders.rows_needed(motif.strings, motif.string_colors().size) is some(rows)
    and rows * motif.cells.size <= most_rows_per_copy
}

pub type Answer = lasting(Orders) | gone_after(Size) | undecided

// Ties copies until the orders run out or stop changing, but no more than `most_copies`.
pub fn sift(motif: Motif, deadline: Deadline, most_copies: Size? = none) -> Answer {
  require can_take(motif)
  claim if result is :gone_after(_) { has_no_chart(motif) }

  var left = Orders.all(motif.strings, motif.string_colors()), copies: Size = 0
  while copies != most_copies and not deadline.has_passed() {
    // Any chart, tied for this many copies, leaves its strings in one of these orders.
    invariant keeps_every_chart(left, motif, copies * motif.cells.size)

    before = copy left
    for at, cell in motif.cells {
      next = left.after(cell)
      proof knot_keeps_every_chart(left, next, motif, copies, at)
      left = next
    }

    copies += 1
    if left.first() is none { return :gone_after(copies) }
    if left == before { return :lasting(left) }
  }

  :undecided
}

// A coloring of the motif's looped network of this many copies.
pub data Loop { copies: Size, coloring: List<Color> } where copies > 0

// Unties copy after copy until an order comes up again. Returns none if time runs out.
pub fn find_loop(motif: Motif, lasting: Orders, deadline: Deadline) -> Loop? {
  var before_knots: List<Orders> = [lasting]
  for step, cell in motif.cells { before_knots.push(before_knots[step].after(cell)) }

  var order = lasting.first() else panic("some orders last")
  var seen = Map<List<Color>, Size>(), segments = List<Color>()
  while not deadline.has_passed() {
    if seen.get(order) is some(first) {
      copies = Size((segments.size - first) / (2 * motif.cells.size))

      // network.stet numbers the strings' starts first, and then the left and the right segment
      // that leave each knot, from the top. The walk noted the right and then the left, from the
      // bottom, so reversing its list gives each color its segment's number.
      return Loop { copies, coloring: order + segments[first..].reversed() }
    }

    seen[order] = segments.size
    for step, cell in reverse motif.cells {
      segments.extend([order[cell.left + 1], order[cell.left]])

      // Sorting wherever there's a choice draws the walk into a short loop.
      if order[cell.left] > order[cell.left + 1] { order.swap(cell.left, cell.left + 1) }
      if not before_knots[step].has(order) { order.swap(cell.left, cell.left + 1) }
    }
  }

  none
}
