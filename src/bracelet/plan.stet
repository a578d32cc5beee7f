// What it means to tie a motif. The claims of the chart and of the search are stated in these
// terms.
import ./color { Color }
import ./motif { Cell, Motif }
import ./stagger { Place }

// The working string is wrapped twice around the other, so the knot shows the working string's
// color. Two wraps in one direction swap the strings, and one in each leaves them in place.
pub table Knot     | shows_left: Bool | swaps: Bool | code: Str {
  forward          | true             | true        | "F"
  backward         | false            | true        | "B"
  forward_backward | true             | false       | "FB"
  backward_forward | false            | false       | "BF"
}

// Starting colors from left to right, and knots in the order that they're tied. Nothing says that
// they tie any motif.
pub data Plan { start: List<Color>, knots: List<Knot> }

// The cell that a step ties. After its last cell, the motif begins again.
pub spec fn cell_at(motif: Motif, step: Int) -> Cell {
  motif.cells[step.floor_mod(motif.cells.size)]
}

// Where a step's knot lies on the band. Each copy of the motif begins below the one before.
pub spec fn place_at(motif: Motif, step: Int) -> Place {
  cell = cell_at(motif, step)
  Place { row: step / motif.cells.size * motif.rows + cell.row, left: cell.left }
}

// The color of the string at a position, once this many knots have been tied.
pub spec fn color_at(motif: Motif, plan: Plan, steps: Int, position: Int) -> Color {
  if steps <= 0 { return plan.start.get(position) else 0 }
  left = cell_at(motif, steps - 1).left
  swaps = plan.knots.get(steps - 1) is some(knot) and knot.swaps
  if swaps and position == left {
    color_at(motif, plan, steps - 1, left + 1)
  } else if swaps and position == left + 1 {
    color_at(motif, plan, steps - 1, left)
  } else {
    color_at(motif, plan, steps - 1, position)
  }
}

// The color that a step's knot shows, which is that of one of the two strings that enter it.
pub spec fn shown_at(motif: Motif, plan: Plan, step: Int) -> Color {
  left = cell_at(motif, step).left
  shows_left = plan.knots.get(step) is some(knot) and knot.shows_left
  color_at(motif, plan, step, if shows_left { left } else { left + 1 })
}

pub spec fn is_as_drawn(motif: Motif, plan: Plan, step: Int) -> Bool {
  match cell_at(motif, step).color {
    some(wanted) => shown_at(motif, plan, step) == wanted
    none => true
  }
}

// The plan is for the motif's strings, and each of its knots comes out as drawn.
pub spec fn follows(motif: Motif, plan: Plan) -> Bool {
  plan.start.size == motif.strings
    and every step in 0..plan.knots.size { is_as_drawn(motif, plan, step) }
}

// The plan ends where the motif does, with the colors back in their starting order.
pub spec fn repeats(motif: Motif, plan: Plan) -> Bool {
  plan.knots.size > 0
    and plan.knots.size % motif.cells.size == 0
    and every position in 0..plan.start.size {
      color_at(motif, plan, plan.knots.size, position) == plan.start[position]
    }
}
