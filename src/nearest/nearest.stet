// Looks for the nearest motif to a drawing that has a chart.
//
// As in search.stet, each length has two questions. A loop of that many copies gives charts, each
// nearer than the last, until it has no more. If nothing nearer can even be tied for one more copy,
// then no chart of any length is nearer. Otherwise the next length is tried.
import ../bracelet/chart { Chart }
import ../bracelet/color_set { ColorSet }
import ../deadline { Deadline }
import ../proofs/soundness { has_no_chart }
import ../search/network { Network }
import ../search/search { Untieable }
import ./puzzle { Goal, Puzzle, Solution }
import ./recoloring { Change, Original, impossible_drawing_needs_a_change }

// A chart of the drawing with these changes.
pub data Remedy { changes: List<Change>, chart: Chart }

spec fn Remedy.is_for(self, original: Original) -> Bool { original.becomes(@chart.motif, @changes) }

// Whether it's been shown that no nearer motif has a chart.
pub type Certainty =
  | certain
  | certain_if_mirrored  // A lopsided motif may be nearer.
  | uncertain            // The search stopped too soon.

// The nearest remedy that was found. If there's none and that's certain, no recoloring will do.
pub data Outcome { remedy: Remedy?, certainty: Certainty }

pub fn find(
  untieable: Untieable,
  kept: ColorSet,
  deadline: Deadline,
  stays_mirrored: Bool = false,
) -> Outcome {
  spec asked = Original { motif: untieable.motif, kept, stays_mirrored }
  spec any_shape = Original { motif: untieable.motif, kept }

  // Whatever the clock does, a chart is of the drawing with just the changes that come with it.
  claim if result.remedy is some(remedy) {
    remedy.is_for(asked) and (not stays_mirrored or remedy.chart.motif.is_mirrored())
  }

  // Nor is it ever wrong about the fewest changes, or that none will do.
  claim if result.certainty is :certain { is_nearest(result.remedy, any_shape) }
  claim if result.certainty is :certain_if_mirrored {
    stays_mirrored and is_nearest(result.remedy, asked)
  }

  original = Original { motif: untieable.motif, kept, stays_mirrored }

  // A knot changes at most once, so every remedy has fewer changes than this.
  no_limit: Size = original.motif.cells.size + 1
  best = best_for(original, :fewer_than(no_limit), deadline)
  if best.certainty is :uncertain { return best }

  var outcome = copy best
  if best.remedy is some(remedy) {
    outcome.remedy = as_a_plain_run_gives(settle_tie(original, remedy, deadline), deadline)
  }

  needed = best.remedy?.changes.size else no_limit
  if best.certainty is :certain_if_mirrored and holds_if_lopsided(original, needed, deadline) {
    outcome.certainty = :certain
  }

  outcome
}

// No fewer changes than the remedy's give a chart. If there's no remedy, no number of them does.
spec fn is_nearest(remedy: Remedy?, original: Original) -> Bool {
  match remedy {
    some(found) => original.needs_at_least(found.changes.size)
    none => original.is_hopeless()
  }
}

// Returns the winner among the remedies that have as few changes as this one.
fn settle_tie(original: Original, remedy: Remedy, deadline: Deadline) -> Remedy {
  proved require has_no_chart(original.motif), remedy.is_for(original)
  claim result.is_for(original) and result.changes.size == remedy.changes.size

  winner = best_for(original, :win_tie(remedy.changes), deadline).remedy else return remedy
  if winner.changes.size != remedy.changes.size { panic("that's no tie") }
  winner
}

// Returns true if it's certain that the drawing needs this many changes even if it needn't stay
// mirrored.
fn holds_if_lopsided(original: Original, needed: Size, deadline: Deadline) -> Bool {
  proved require has_no_chart(original.motif)
  claim if result {
    Original { ..original, stays_mirrored: false }.needs_at_least(needed)
  }

  any_shape = Original { ..original, stays_mirrored: false }
  proof impossible_drawing_needs_a_change(any_shape)
  if needed == 1 { return true }

  nearer = best_for(any_shape, :fewer_than(needed), deadline, stops_at_first: true)
  nearer.remedy is none and nearer.certainty is :certain
}

// Finds the best remedy that meets the goal, or just the first one if any will do.
fn best_for(
  original: Original,
  first_goal: Goal,
  deadline: Deadline,
  stops_at_first: Bool = false,
) -> Outcome {
  proved require has_no_chart(original.motif)
  claim if result.remedy is some(remedy) { remedy.is_for(original) }
  claim if result.certainty is not :uncertain and first_goal is :fewer_than(limit) {
    original.needs_at_least(result.remedy?.changes.size else limit)
      and (result.certainty is :certain_if_mirrored) == original.stays_mirrored
  }

  settled: Certainty = if original.stays_mirrored { :certain_if_mirrored } else { :certain }
  var best: Remedy? = none, goal = first_goal, copies: Size = 0
  while not deadline.has_passed() {
    invariant if first_goal is :fewer_than(first) {
      goal is :fewer_than(limit) and limit == (best?.changes.size else first)
    }

    copies += 1
    var looped = Puzzle(original, Network.looped(original.motif, copies), deadline)
    while looped.solve(goal, deadline) is :solved(solution) {
      best = Remedy.of(original, copies, solution)
      if stops_at_first { return Outcome { remedy: best, certainty: :uncertain } }
      goal = goal.beyond(solution.changes)

      // The drawing itself is impossible, so this is certain however little time is left.
      proof impossible_drawing_needs_a_change(original)
      if goal is :fewer_than(1) { return Outcome { remedy: best, certainty: settled } }
    }

    if deadline.has_passed() { break }
    if puzzle.is_out_of_reach(original, goal, copies + 1, deadline) {
      return Outcome { remedy: best, certainty: settled }
    }
  }

  Outcome { remedy: best, certainty: :uncertain }
}

fn Remedy.of(original: Original, copies: Size, solution: Solution) -> Remedy {
  claim result.is_for(original) and result.changes == solution.changes

  motif = original.changed(solution.changes)

  // A string with no color, or with one that the changes did away with, only ever shows at a dot.
  used = motif.colors()
  coloring = solution.coloring.map(color => used.first_where(other => other == color) else used[0])
  plan = Network.looped(motif, copies).plan(motif, coloring)
  chart = Chart.of(motif, plan) else panic("a solved loop is a chart")
  Remedy { changes: solution.changes, chart: search.shortest_chart(motif, chart.plan) }
}

// Charts the changed motif afresh, if there's time.
fn as_a_plain_run_gives(remedy: Remedy, deadline: Deadline) -> Remedy {
  claim result.changes == remedy.changes and result.chart.motif == remedy.chart.motif

  :found(chart) = search.find_chart(remedy.chart.motif, deadline) else return remedy
  Remedy { ..remedy, chart }
}
