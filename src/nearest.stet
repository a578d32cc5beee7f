// Looks for the nearest motif to a drawing that has a chart.
//
// As in search.stet, each length has two questions. A loop of that many copies gives charts, each
// nearer than the last, until it has no more. If nothing nearer can even be tied for one more copy,
// then no chart of any length is nearer. Otherwise the next length is tried.
import ./chart { Chart }
import ./color
import ./color_set { ColorSet }
import ./deadline { Deadline }
import ./motif { Motif }
import ./network { Network }
import ./puzzle { Goal, Puzzle, Solution }
import ./recoloring { Change, Original, impossible_drawing_needs_a_change }
import ./search { Untieable }
import ./soundness { has_no_chart }

// A chart of the drawing with these changes.
pub data Remedy { changes: List<Change>, chart: Chart }

spec fn Remedy.is_for(self, original: Original) -> Bool { original.becomes(@chart.motif, @changes) }

pub type Outcome =
  | fewest(Remedy)
  | fewest_if_mirrored(Remedy)  // A lopsided motif may take fewer.
  | best_so_far(Remedy)
  | hopeless
  | hopeless_if_mirrored  // A lopsided motif may do.
  | out_of_time

// What can be said of the number of changes.
pub table Verdict    | words: Str {
  fewest             | "the fewest that will do"
  fewest_if_mirrored | "the fewest that keep it mirrored"
  best_so_far        | "but time ran out, so fewer may do"
}

pub fn find(
  untieable: Untieable,
  kept: ColorSet,
  deadline: Deadline,
  stays_mirrored: Bool = false,
) -> Outcome {
  spec asked = Original { motif: untieable.motif, kept, stays_mirrored }
  spec any_shape = Original { motif: untieable.motif, kept }

  // Whatever the clock does, a chart is of the drawing with just the changes that come with it.
  claim if result is :fewest(remedy) | :fewest_if_mirrored(remedy) | :best_so_far(remedy) {
    remedy.is_for(asked) and (not stays_mirrored or remedy.chart.motif.is_mirrored())
  }

  // Nor is it ever wrong about the fewest changes, or that none will do.
  claim if result is :fewest(remedy) { any_shape.needs_at_least(remedy.changes.size) }
  claim if result is :fewest_if_mirrored(remedy) { asked.needs_at_least(remedy.changes.size) }
  claim if result is :hopeless { any_shape.is_hopeless() }
  claim if result is :hopeless_if_mirrored { asked.is_hopeless() }
  claim stays_mirrored or result is not :fewest_if_mirrored(_) | :hopeless_if_mirrored

  original = Original { motif: untieable.motif, kept, stays_mirrored }
  too_many: Size = original.motif.cells.size + 1
  (best, is_certain) = best_for(original, :fewer_than(too_many), deadline)
  remedy = best else {
    if not is_certain { return :out_of_time }
    return if holds_if_lopsided(original, too_many, deadline) {
      :hopeless
    } else {
      :hopeless_if_mirrored
    }
  }

  if not is_certain { return :best_so_far(remedy) }

  (winner, _) = best_for(original, :win_tie(remedy.changes), deadline)
  if winner is some(other) and other.changes.size != remedy.changes.size { panic("that's no tie") }
  settled = as_a_plain_run_gives(winner else remedy, deadline)
  if holds_if_lopsided(original, remedy.changes.size, deadline) {
    :fewest(settled)
  } else {
    :fewest_if_mirrored(settled)
  }
}

// Returns true if it's certain that the drawing needs this many changes even if it needn't stay
// mirrored. Unlike `best_for`, it stops at the first chart that has fewer.
fn holds_if_lopsided(original: Original, needed: Size, deadline: Deadline) -> Bool {
  proved require has_no_chart(original.motif), original.needs_at_least(needed)
  claim if result {
    Original { ..original, stays_mirrored: false }.needs_at_least(needed)
  }

  claim result or original.stays_mirrored

  any_shape = Original { ..original, stays_mirrored: false }
  proof impossible_drawing_needs_a_change(any_shape)
  if not original.stays_mirrored or needed == 1 { return true }

  var copies: Size = 0
  while not deadline.has_passed() {
    copies += 1
    var looped = Puzzle(any_shape, Network.looped(original.motif, copies), deadline)
    if looped.solve(:fewer_than(needed), deadline) is not :unsolvable { break }
    if puzzle.is_out_of_reach(any_shape, :fewer_than(needed), copies + 1, deadline) { return true }
  }

  false
}

// Returns the best remedy that it finds for the goal, and whether it's certain that none is better.
fn best_for(original: Original, first_goal: Goal, deadline: Deadline) -> (Remedy?, Bool) {
  proved require has_no_chart(original.motif)
  claim if result.0 is some(remedy) { remedy.is_for(original) }
  claim if result.1 and first_goal is :fewer_than(limit) {
    original.needs_at_least(result.0?.changes.size else limit)
  }

  var best: Remedy? = none, goal = first_goal, copies: Size = 0
  while not deadline.has_passed() {
    invariant if first_goal is :fewer_than(first) {
      goal is :fewer_than(limit) and limit == (best?.changes.size else first)
    }

    copies += 1
    var looped = Puzzle(original, Network.looped(original.motif, copies), deadline)
    while looped.solve(goal, deadline) is :solved(solution) {
      best = Remedy.of(original, copies, solution)
      goal = goal.beyond(solution.changes)

      // The drawing itself is impossible, so this is certain however little time is left.
      proof impossible_drawing_needs_a_change(original)
      if goal is :fewer_than(1) { return (best, true) }
    }

    if deadline.has_passed() { break }
    if puzzle.is_out_of_reach(original, goal, copies + 1, deadline) { return (best, true) }
  }

  (best, false)
}

fn Remedy.of(original: Original, copies: Size, solution: Solution) -> Remedy {
  claim result.is_for(original) and result.changes == solution.changes

  motif = original.changed(solution.changes)

  // A string with no color, or with one that the changes did away with, only ever shows at a dot.
  used = motif.colors()
  coloring = solution.coloring.map(color => used.first_where(other => other == color) else used[0])
  plan = Network.looped(motif, copies).plan(motif, coloring)
  chart = Chart.of(motif, plan) else panic("a solved loop is a chart")
  Remedy { changes: solution.changes, chart: search.shortest_chart(motif, chart.plan) }
}

// Charts the changed motif afresh, if there's time.
fn as_a_plain_run_gives(remedy: Remedy, deadline: Deadline) -> Remedy {
  claim result.changes == remedy.changes and result.chart.motif == remedy.chart.motif

  :found(chart) = search.find_chart(remedy.chart.motif, deadline) else return remedy
  Remedy { ..remedy, chart }
}

pub fn explain(drawing: Motif, kept: ColorSet, remedy: Remedy, verdict: Verdict) -> Text {
  count = remedy.changes.size.with_noun("knot", "knots")
  var text = "Impossible as drawn. Changed {count}, {verdict.words}:\n"
  for change in remedy.changes {
    cell = drawing.cells[change.at]
    drawn = cell.color else panic("dots stay dots")
    text.add("Row {cell.row + 1}, knot {cell.left / 2 + 1}: ")
    text.add("{color.letter(drawn)} becomes {color.letter(change.color)}\n")
  }

  remaining = remedy.chart.motif.colors()
  for lost in drawing.colors().filter(drawn => not remaining.has(drawn)).sorted() {
    to_keep = kept.union(ColorSet.only(lost))
    text.add("No {color.letter(lost)} is left. Try --keep {to_keep.letters()}.\n")
  }

  text
}
