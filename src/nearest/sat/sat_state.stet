// The values that sat.stet has tried so far, what they force, and what a conflict teaches. Clauses
// are known by their positions in the formula.
import ./agenda { Agenda }
import ./formula { Literal }

// Half of the learned clauses are forgotten whenever they pass a limit, which then grows.
const first_learned_limit = 4000
const learned_limit_growth = 500

pub type State {
  variables: List<Variable> = [],
  holds: List<Bool> = [],              // For each literal.
  watchers: List<List<Watcher>> = [],  // For each literal.
  watched: List<[Literal; 2]?> = [],   // For each clause, unless it's short.
  short_clauses: List<Size> = [],      // Those that don't have two different literals.
  learned: List<Learned> = [],
  learned_limit: Size = first_learned_limit,
  trail: List<Literal> = [],  // The literals that hold, in the order that they came to.
  guesses: List<Size> = [],   // Where each guess is on the trail.
  followed: Size = 0,         // How much of the trail has been followed up.
  asserted: Size = 0,         // How many of the short clauses are on it.
  agenda: Agenda = Agenda(),
  heeds_preferences: Bool = true,
}

data Variable {
  level: Size = 0,       // How many guesses had been made when it got its value.
  reason: Size? = none,  // The clause that forced that value.
  last: Bool = false,
  in_solution: Bool? = none,
  preferred: Bool? = none,
  is_seen: Bool = false,
}

// Until there's a solution to stay near, a preference is always heeded.
fn Variable.likely_value(self, heeds_preference: Bool) -> Bool {
  if heeds_preference or @in_solution is none { @preferred else @last } else { @last }
}

// A clause is only looked at when one of its two watched literals becomes false, and not even then
// if the blocker, which is another of its literals, holds.
data Watcher { clause: u32, blocker: Literal }

// The spread is the number of levels that the clause's literals came from. Fewer are more useful.
data Learned { clause: Size, spread: Size }

// A clause that follows from these others.
pub data Lesson { clause: List<Literal>, reasons: List<Size> }

pub fn State.new() -> State { State {} }

pub fn State.add_variable(edit self) {
  @variables.push(Variable {})
  @holds.grow_by(2, false)
  @watchers.grow_by(2, [])
  @agenda.add_variable()
}

pub fn State.prefer(edit self, literal: Literal) {
  @variables[literal.variable].preferred = literal.value
  @agenda.blame(literal.variable)
}

// Takes in the formula's next clause.
pub fn State.watch(edit self, literals: [Literal]) {
  clause = @watched.size
  second = literals.first_where(literal => literal != literals[0]) else {
    @watched.push(none)
    @short_clauses.push(clause)
    return
  }

  @watched.push([literals[0], second])
  @watchers[literals[0].index()].push(Watcher { clause: u32(clause), blocker: second })
  @watchers[second.index()].push(Watcher { clause: u32(clause), blocker: literals[0] })
}

fn State.is_true(self, literal: Literal) -> Bool { @holds[literal.index()] }

fn State.is_false(self, literal: Literal) -> Bool { @holds[literal.negated().index()] }

fn State.level(self, literal: Literal) -> Size { @variables[literal.variable].level }

fn State.assign(edit self, literal: Literal, reason: Size?) {
  @holds[literal.index()] = true
  edit variable = @variables[literal.variable]
  (variable.level, variable.reason, variable.last) = (@guesses.size, reason, literal.value)
  @trail.push(literal)
}

// Leaves this much of the trail.
fn State.undo(edit self, size: Size) {
  for literal in @trail[size..] {
    @holds[literal.index()] = false
    @agenda.put_back(literal.variable)
  }

  @trail.truncate(size)
  @guesses.truncate(@guesses.partition_point(guess => guess < size))
  @followed = size
}

// Undoes everything. The guesses then begin from the last solution, since a better one is most
// likely to be near it.
pub fn State.start_over(edit self, heeds_preferences: Bool) {
  @heeds_preferences = heeds_preferences
  @undo(0)
  @asserted = 0
  for edit variable in @variables { variable.last = variable.in_solution else variable.last }
}

// Returns false if every variable has a value.
pub fn State.guess(edit self) -> Bool {
  while @agenda.take_next() is some(variable) {
    literal = Literal { variable, value: @variables[variable].likely_value(@heeds_preferences) }
    if @is_true(literal) or @is_false(literal) { continue }
    @guesses.push(@trail.size)
    @assign(literal, none)
    return true
  }

  false
}

pub fn State.keep_solution(edit self) -> List<Bool> {
  for edit variable in @variables { variable.in_solution = variable.last }
  @variables.map(variable => variable.last)
}

// Assigns every literal that's forced. Returns a clause that can't hold, if it comes to one.
pub fn State.propagate(edit self, clauses: [List<Literal>]) -> Size? {
  while @short_clauses.get(@asserted) is some(clause) {
    only = clauses[clause].first() else return clause
    if @is_false(only) { return clause }
    if not @is_true(only) { @assign(only, clause) }
    @asserted += 1
  }

  while @followed < @trail.size {
    @followed += 1
    conflict = @follow_up(clauses, @trail[@followed - 1].negated())
    if conflict is not none { return conflict }
  }

  none
}

// Visits the clauses that watch a literal that has become false.
fn State.follow_up(edit self, clauses: [List<Literal>], lost: Literal) -> Size? {
  var watchers = replace(edit @watchers[lost.index()], []), staying = 0, conflict: Size? = none
  for at in 0..watchers.size {
    var watcher = watchers[at]
    if conflict is none and not @is_true(watcher.blocker) {
      clause = Size(watcher.clause)
      [first, second] = @watched[clause] else panic("a watcher's clause is watched")
      other = if first == lost { second } else { first }
      watcher.blocker = other
      if not @is_true(other) {
        if clauses[clause].first_where(next => not @is_false(next) and next != other)
            is some(next) {
          @watched[clause] = [other, next]
          @watchers[next.index()].push(watcher)
          continue
        }

        if @is_false(other) { conflict = clause } else { @assign(other, clause) }
      }
    }

    watchers[staying] = watcher
    staying += 1
  }

  watchers.truncate(staying)
  @watchers[lost.index()] = watchers
  conflict
}

// Replaces the conflict's literals by their reasons, latest first, until just one is left that came
// after the last guess. If there was no guess, the lesson is the empty clause.
pub fn State.analyze(edit self, clauses: [List<Literal>], conflict: Size) -> Lesson {
  if @guesses.is_empty() {
    reasons = @trail.filter_map(literal => @variables[literal.variable].reason)
    return Lesson { clause: [], reasons: reasons + [conflict] }
  }

  var clause = List<Literal>(), reasons: List<Size> = [conflict], open = 0, at = @trail.size
  loop {
    for literal in clauses[reasons[reasons.size - 1]] {
      if @is_true(literal) or @variables[literal.variable].is_seen { continue }
      @variables[literal.variable].is_seen = true
      @agenda.blame(literal.variable)
      if @level(literal) == @guesses.size { open += 1 } else { clause.push(literal) }
    }

    at = @trail[..at].find_last_where(literal => @variables[literal.variable].is_seen)
      else panic("a conflict has a literal of the last level")
    open -= 1
    if open == 0 { break }
    edit replaced = @variables[@trail[at].variable]
    replaced.is_seen = false
    reasons.push(replaced.reason else panic("only a level's first literal is a guess"))
  }

  clause.push(@trail[at].negated())
  for literal in clause { @variables[literal.variable].is_seen = false }
  @agenda.fade()
  clause.sort_by_int(literal => -@level(literal))
  reasons.reverse()
  Lesson { clause, reasons }
}

// Takes in a lesson's clause, and goes back to the first level at which it forces a literal.
pub fn State.learn(edit self, literals: [Literal]) {
  clause = @watched.size
  @watch(literals)
  forced = literals.first() else return
  spread = literals.chunks_by(literal => @level(literal)).size
  @learned.push(Learned { clause, spread })
  @undo(@guesses[if literals.size > 1 { @level(literals[1]) } else { 0 }])
  @assign(forced, clause)
}

pub fn State.has_too_much_learned(self) -> Bool { @learned.size > @learned_limit }

// Forgets the half of the learned clauses that have the widest spread, or else are oldest. Returns
// the positions that the remaining clauses had. Nothing may be assigned.
pub fn State.forget_half(edit self, clauses: [List<Literal>]) -> List<Size> {
  @learned.sort_by(learned => (learned.spread, -learned.clause))
  var is_kept = List.filled(clauses.size, true)
  for learned in @learned.split_off(@learned.size / 2) { is_kept[learned.clause] = false }
  kept = List.filled_by(clauses.size, clause => Size(clause)).filter(clause => is_kept[clause])
  for edit learned in @learned {
    learned.clause = kept.partition_point(clause => clause < learned.clause)
  }

  @learned_limit += learned_limit_growth
  for edit watchers in @watchers { watchers.clear() }
  @watched.clear()
  @short_clauses.clear()
  for clause in kept { @watch(clauses[clause]) }
  kept
}
