// A chart is a plan that has been tied on paper and found right. Only this module can make one, and
// everything that's printed or drawn comes from one.
part proofs/chart

import ./color { Color }
import ./motif { Motif }
import ./plan { Knot, Plan, cell_at, color_at, follows, is_as_drawn, place_at, repeats, shown_at }
import ./stagger { Place, is_staggered }

// One knot of a chart, with the colors of the two strings that enter it.
pub data Tie { row: Int, left: Size, knot: Knot, left_color: Color, right_color: Color }

pub fn Tie.shown(self) -> Color {
  if @knot.shows_left { @left_color } else { @right_color }
}

pub spec fn Tie.place(self) -> Place { Place { row: @row, left: @left } }

// The tie is at its step's place, and has the colors that the earlier knots really bring there.
spec fn is_true_to(tie: Tie, motif: Motif, plan: Plan, step: Int) -> Bool {
  plan.knots.get(step) == tie.knot
    and tie.place() == place_at(motif, step)
    and tie.left_color == color_at(motif, plan, step, tie.left)
    and tie.right_color == color_at(motif, plan, step, tie.left + 1)
    and tie.shown() == shown_at(motif, plan, step)
}

pub type Chart { pub readonly motif: Motif, pub readonly plan: Plan, pub readonly ties: List<Tie> }
  claim follows(@motif, @plan) and repeats(@motif, @plan)
  claim @ties.size == @plan.knots.size
  claim every step, tie in @ties { is_true_to(tie, @motif, @plan, step) }

// Ties the plan. Returns none if it doesn't show the motif, or can't be repeated.
pub fn Chart.of(motif: Motif, plan: Plan) -> Chart? {
  claim never panics
  claim (result is not none) == (follows(motif, plan) and repeats(motif, plan))
  claim if result is some(chart) { chart.motif == motif and chart.plan == plan }

  if plan.start.size != motif.strings { return none }
  if plan.knots.is_empty() or plan.knots.size % motif.cells.size != 0 { return none }

  var order = copy plan.start, ties = List<Tie>()
  for step, knot in plan.knots {
    invariant every position, color in order { color == color_at(motif, plan, step, position) }
    invariant every done in 0..step { is_as_drawn(motif, plan, done) }

    cell = motif.cells[step % motif.cells.size]
    tie = Tie {
      row: step / motif.cells.size * motif.rows + cell.row,
      left: cell.left,
      knot,
      left_color: order[cell.left],
      right_color: order[cell.left + 1],
    }

    if cell.color is some(wanted) and tie.shown() != wanted { return none }
    if knot.swaps { order.swap(cell.left, cell.left + 1) }
    ties.push(tie)
  }

  if order != plan.start { return none }
  Chart { motif, plan, ties }
}

// How many times the chart goes through the motif.
pub fn Chart.copies(self) -> Int { @ties.size / @motif.cells.size }

pub fn Chart.rows(self) -> Int {
  claim never panics

  @copies() * @motif.rows
}

// The steps and the pictures put each knot at its row and its position. So no two knots may land on
// one spot or share a string in a row, and there may be no hole, even between copies of the motif.
pub proof fn knots_fill_the_rows(chart: Chart) {
  spec places = chart.ties.map(tie => tie.place())
  claim is_staggered(places, chart.motif.strings, chart.rows(), chart.motif.cells[0].left)

  copies_are_staggered(chart.motif, chart.copies(), places)
}
