// Finds values that satisfy a formula, which is how --nearest finds its changes. Unlike the
// backtracking solver, it learns a clause from each dead end, without which it takes far too long
// to show that no few changes will do.
import ../../deadline { Deadline }
import ./formula { Formula, Literal, is_met }
import ./sat_state { State }

// An attempt's allowance of conflicts is this, times 1, 2, 1, 4, 1, 2, 1, 8 and so on. Nothing is
// forgotten during an attempt, so in time one gets to finish.
const conflicts_per_attempt = 100

pub type Answer = satisfied(List<Bool>) | unsatisfiable | out_of_time

pub type Sat { pub readonly formula: Formula, state: State }

pub spec fn Sat.allows(self, values: [Bool]) -> Bool { @formula.allows(values) }

pub fn Sat.new() -> Sat { Sat { formula: Formula(), state: State() } }

pub fn Sat.add_variable(edit self) -> Literal {
  claim result.variable == old @formula.variables and result.value
  claim @formula.variables == old @formula.variables + 1
    and @formula.clauses == old @formula.clauses

  @state.add_variable()
  @formula.add_variable()
}

// Clauses may be added between searches, and what was learned is kept.
pub fn Sat.add(edit self, clause: [Literal]) {
  claim @formula.variables == old @formula.variables
  claim every values: [Bool] {
    @allows(values) == ((old self).allows(values) and is_met(clause, values))
  }

  @formula.add(clause)
  @state.watch(clause)
}

// Has the search guess this literal in place of its opposite, even where the last solution didn't.
pub fn Sat.prefer(edit self, literal: Literal) {
  claim @formula == old @formula

  @state.prefer(literal)
}

pub fn Sat.solve(edit self, deadline: Deadline) -> Answer {
  claim if result is :unsatisfiable {
    every values: [Bool] { not (old self).allows(values) }
  }

  var attempts = 0
  while not deadline.has_passed() {
    attempts += 1

    // Preferences can gain a lot at once, but in a long motif they often lead nowhere.
    @state.start_over(heeds_preferences: attempts % 2 == 1)
    if @attempt(conflicts_per_attempt << attempts.trailing_zeros(), deadline) is some(answer) {
      return answer
    }
  }

  :out_of_time
}

fn Sat.attempt(edit self, allowance: Int, deadline: Deadline) -> Answer? {
  claim @formula.follows_from(old @formula)
  claim if result is some(:unsatisfiable) {
    every values: [Bool] { not @allows(values) }
  }

  if @state.has_too_much_learned() { @formula.keep_only(@state.forget_half(@formula.clauses)) }

  var conflicts = 0
  while conflicts < allowance and not deadline.has_passed() {
    conflict = @state.propagate(@formula.clauses) else {
      if @state.guess() { continue }
      return :satisfied(@state.keep_solution())
    }

    lesson = @state.analyze(@formula.clauses, conflict)
    @formula.derive(lesson.clause, lesson.reasons)
    @state.learn(lesson.clause)
    if lesson.clause.is_empty() { return :unsatisfiable }
    conflicts += 1
  }

  none
}
