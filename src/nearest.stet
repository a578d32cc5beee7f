// Looks for the nearest motif to a drawing that has a chart.
//
// As in search.stet, each length has two questions. A loop of that many copies gives charts, each
// nearer than the last, until it has no more. If nothing nearer can even be tied for one more copy,
// then no chart of any length is nearer. Otherwise the next length is tried.
import ./chart { Chart }
import ./color
import ./color_set { ColorSet }
import ./deadline { Deadline }
import ./motif { Motif }
import ./network { Network }
import ./puzzle { Goal, Puzzle, Solution }
import ./recoloring { Change, Original }
import ./search { Untieable }

// A chart of the drawing with these changes.
pub data Remedy { changes: List<Change>, chart: Chart }

pub type Outcome = fewest(Remedy) | best_so_far(Remedy) | hopeless | out_of_time

pub fn find(untieable: Untieable, kept: ColorSet, deadline: Deadline) -> Outcome {
  original = Original { motif: untieable.motif, kept }
  any_number = Goal.fewer_than(original.motif.cells.size + 1)
  (best, is_certain) = best_for(original, any_number, deadline)
  remedy = best else return if is_certain { :hopeless } else { :out_of_time }
  if not is_certain { return :best_so_far(remedy) }

  (winner, _) = best_for(original, :win_tie(remedy.changes), deadline)
  :fewest(as_a_plain_run_gives(winner else remedy, deadline))
}

// Returns the best remedy that it finds for the goal, and whether it's certain that none is better.
fn best_for(original: Original, first_goal: Goal, deadline: Deadline) -> (Remedy?, Bool) {
  var best: Remedy? = none, goal = first_goal, copies: Size = 0
  while not deadline.has_passed() {
    copies += 1
    var looped = Puzzle(original, Network.looped(original.motif, copies), deadline)
    while looped.solve(goal, deadline) is :solved(solution) {
      best = Remedy.of(original, copies, solution)
      goal = goal.beyond(solution.changes)

      // The drawing itself is impossible, so this is certain however little time is left.
      if goal is :fewer_than(1) { return (best, true) }
    }

    if deadline.has_passed() { break }
    if puzzle.is_out_of_reach(original, goal, copies + 1, deadline) { return (best, true) }
  }

  (best, false)
}

fn Remedy.of(original: Original, copies: Size, solution: Solution) -> Remedy {
  motif = original.changed(solution.changes)

  // A string with no color, or with one that the changes did away with, only ever shows at a dot.
  used = motif.colors()
  coloring = solution.coloring.map(color => used.first_where(other => other == color) else used[0])
  plan = Network.looped(motif, copies).plan(motif, coloring)
  chart = Chart.of(motif, plan) else panic("a solved loop is a chart")
  Remedy { changes: solution.changes, chart: search.shortest_chart(motif, chart.plan) }
}

// Charts the changed motif afresh, if there's time.
fn as_a_plain_run_gives(remedy: Remedy, deadline: Deadline) -> Remedy {
  :found(chart) = search.find_chart(remedy.chart.motif, deadline) else return remedy
  Remedy { ..remedy, chart }
}

pub fn explain(drawing: Motif, remedy: Remedy, is_fewest: Bool) -> Text {
  count = remedy.changes.size.with_noun("knot", "knots")
  verdict = if is_fewest { "the fewest that will do" } else { "but time ran out, so fewer may do" }
  var text = "Impossible as drawn. Changed {count}, {verdict}:\n"
  for change in remedy.changes {
    cell = drawing.cells[change.at]
    drawn = cell.color else panic("dots stay dots")
    text.add("Row {cell.row + 1}, knot {cell.left / 2 + 1}: ")
    text.add("{color.letter(drawn)} becomes {color.letter(change.color)}\n")
  }

  remaining = remedy.chart.motif.colors()
  for lost in drawing.colors().filter(drawn => not remaining.has(drawn)).sorted() {
    text.add("No {color.letter(lost)} is left. Try --keep {color.letter(lost)}.\n")
  }

  text
}
