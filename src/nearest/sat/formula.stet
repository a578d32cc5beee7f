// A formula is a list of clauses, and each clause says that at least one of its literals holds.
// The solver in sat.stet can only add what passes the check here, so it can't refute one wrongly.

// Says that a variable has this value.
pub data Literal { variable: u32, value: Bool }

pub fn Literal.negated(self) -> Literal { Literal { variable: @variable, value: not @value } }

// A position in a list that has an entry for each literal.
pub fn Literal.index(self) -> Size { 2 * Size(@variable) + Size(@value) }

// `values` has a value for each variable.
pub spec fn Literal.holds(self, values: [Bool]) -> Bool {
  (values.get(@variable) else false) == @value
}

pub spec fn is_met(clause: [Literal], values: [Bool]) -> Bool {
  any literal in clause { literal.holds(values) }
}

pub type Formula { pub readonly variables: u32 = 0, pub readonly clauses: List<List<Literal>> = [] }

pub spec fn Formula.allows(self, values: [Bool]) -> Bool {
  every clause in @clauses { is_met(clause, values) }
}

// The formula allows all of the values that the earlier one did.
pub spec fn Formula.follows_from(self, earlier: Formula) -> Bool {
  every values: [Bool] {
    if earlier.allows(values) { @allows(values) }
  }
}

pub fn Formula.new() -> Formula { Formula {} }

// Returns the literal that says that the new variable is true.
pub fn Formula.add_variable(edit self) -> Literal {
  @variables += 1
  Literal { variable: @variables - 1, value: true }
}

pub fn Formula.add(edit self, clause: [Literal]) {
  claim every values: [Bool] {
    @allows(values) == ((old self).allows(values) and is_met(clause, values))
  }

  @clauses.push(clause)
}

// Adds a clause that the clauses at these positions imply, in the way that `implies` checks.
pub fn Formula.derive(edit self, clause: [Literal], reasons: [Size]) {
  claim @follows_from(old self)
  claim every values: [Bool] {
    if @allows(values) { is_met(clause, values) }
  }

  if not @implies(clause, reasons) { panic("the solver learned a clause that doesn't follow") }
  @add(clause)
}

// Supposes that the clause is false. Each reason in turn then has to force a literal, until one
// can't hold at all.
fn Formula.implies(self, clause: [Literal], reasons: [Size]) -> Bool {
  claim every values: [Bool] {
    if result and @allows(values) { is_met(clause, values) }
  }

  var is_false = List.filled(2 * Size(@variables), false)
  for literal in clause { is_false[literal.index()] = true }

  for reason in reasons {
    invariant every values: [Bool] {
      if @allows(values) { is_met(clause, values) or are_false(is_false, values) }
    }

    literals = @clauses[reason]
    forced = literals.first_where(literal => not is_false[literal.index()]) else return true
    if literals.any(literal => literal != forced and not is_false[literal.index()]) { return false }
    is_false[forced.negated().index()] = true
  }

  false
}

spec fn are_false(marks: [Bool], values: [Bool]) -> Bool {
  every index, is_marked in marks {
    if is_marked { (values.get(index / 2) else false) != (index % 2 == 1) }
  }
}

// Forgets all but the clauses at these positions.
pub fn Formula.keep_only(edit self, positions: [Size]) {
  claim @follows_from(old self)

  @clauses = positions.map(position => @clauses[position])
}
