// Looks for the nearest motif to a drawing that has a chart.
//
// As in search.stet, each length has two questions. A loop of that many copies gives charts, each
// nearer than the last, until it has no more. If nothing nearer can even be tied for one more copy,
// then no chart of any length is nearer. Otherwise the next length is tried.
import ./chart { Chart }
import ./color
import ./color_set { ColorSet }
import ./deadline { Deadline }
import ./motif { Motif }
import ./network { Network }
import ./puzzle { Answer, Puzzle, Solution }
import ./recoloring { Change, Original }
import ./search { Untieable }

// A chart of the drawing with these changes.
pub data Remedy { changes: List<Change>, chart: Chart }

pub type Outcome = fewest(Remedy) | best_so_far(Remedy) | hopeless | out_of_time

pub fn find(untieable: Untieable, kept: ColorSet, deadline: Deadline) -> Outcome {
  original = Original { motif: untieable.motif, kept }
  var best: Remedy? = none
  is_certain = improve(original, :fewer_changes, edit best, deadline)
  remedy = best else return if is_certain { :hopeless } else { :out_of_time }
  if not is_certain { return :best_so_far(remedy) }

  _ = improve(original, :win_tie, edit best, deadline)
  :fewest(as_a_plain_run_gives(best else remedy, deadline))
}

type Goal = fewer_changes | win_tie

// Returns true once nothing is better than `best`, or false if time runs out first.
fn improve(original: Original, goal: Goal, edit best: Remedy?, deadline: Deadline) -> Bool {
  var copies: Size = 0
  while not deadline.has_passed() {
    copies += 1
    var looped = Puzzle(original, Network.looped(original.motif, copies), deadline)
    while ask_for_better(edit looped, goal, best, deadline) is :solved(solution) {
      best = Remedy.of(original, copies, solution)

      // The drawing itself is impossible, so this is certain however little time is left.
      if goal is :fewer_changes and solution.changes.size == 1 { return true }
    }

    if deadline.has_passed() { break }
    var band = Puzzle(original, Network.loose(original.motif, copies + 1), deadline)
    if ask_for_better(edit band, goal, best, deadline) is :unsolvable { return true }
  }

  false
}

fn ask_for_better(edit question: Puzzle, goal: Goal, best: Remedy?, deadline: Deadline) -> Answer {
  if best is some(remedy) {
    match goal {
      :fewer_changes => question.demand_fewer_changes(remedy.changes.size, deadline)
      :win_tie => question.demand_to_win_tie(remedy.changes, deadline)
    }
  }

  question.solve(deadline)
}

fn Remedy.of(original: Original, copies: Size, solution: Solution) -> Remedy {
  motif = original.changed(solution.changes)

  // A string with no color, or with one that the changes did away with, only ever shows at a dot.
  used = motif.colors()
  coloring = solution.coloring.map(color => used.first_where(other => other == color) else used[0])
  plan = Network.looped(motif, copies).plan(motif, coloring)
  chart = Chart.of(motif, plan) else panic("a solved loop is a chart")
  Remedy { changes: solution.changes, chart: search.shortest_chart(motif, chart.plan) }
}

// Charts the changed motif afresh, if there's time.
fn as_a_plain_run_gives(remedy: Remedy, deadline: Deadline) -> Remedy {
  :found(chart) = search.find_chart(remedy.chart.motif, deadline) else return remedy
  Remedy { ..remedy, chart }
}

pub fn explain(drawing: Motif, remedy: Remedy, is_fewest: Bool) -> Text {
  count = remedy.changes.size.with_noun("knot", "knots")
  verdict = if is_fewest { "the fewest that will do" } else { "but time ran out, so fewer may do" }
  var text = "Impossible as drawn. Changed {count}, {verdict}:\n"
  for change in remedy.changes {
    cell = drawing.cells[change.at]
    drawn = cell.color else panic("dots stay dots")
    text.add("Row {cell.row + 1}, knot {cell.left / 2 + 1}: ")
    text.add("{color.letter(drawn)} becomes {color.letter(change.color)}\n")
  }

  remaining = remedy.chart.motif.colors()
  for lost in drawing.colors().filter(drawn => not remaining.has(drawn)).sorted() {
    text.add("No {color.letter(lost)} is left. Try --keep {color.letter(lost)}.\n")
  }

  text
}
