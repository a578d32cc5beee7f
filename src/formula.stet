// A formula is a list of clauses, and each clause says that at least one of its literals holds.
// The solver in sat.stet can only add what passes the check here, so it can't refute one wrongly.

// Says that a variable has this value.
pub data Literal { variable: u32, value: Bool }

pub fn Literal.negated(self) -> Literal { Literal { variable: @variable, value: not @value } }

// A position in a list that has an entry for each literal.
pub fn Literal.index(self) -> Size { 2 * Size(@variable) + Size(@value) }

pub type Formula {
  pub readonly variables: Size = 0,
  pub readonly clauses: List<List<Literal>> = [],
}

pub fn Formula.new() -> Formula { Formula {} }

// Returns the literal that says that the new variable is true.
pub fn Formula.add_variable(edit self) -> Literal {
  @variables += 1
  Literal { variable: u32(@variables - 1), value: true }
}

pub fn Formula.add(edit self, clause: [Literal]) { @clauses.push(clause) }

// Adds a clause that the clauses at these positions imply, in the way that `implies` checks.
pub fn Formula.derive(edit self, clause: [Literal], reasons: [Size]) {
  if not @implies(clause, reasons) { panic("the solver learned a clause that doesn't follow") }
  @clauses.push(clause)
}

// Supposes that the clause is false. Each reason in turn then has to force a literal, until one
// can't hold at all.
fn Formula.implies(self, clause: [Literal], reasons: [Size]) -> Bool {
  var is_false = List.filled(2 * @variables, false)
  for literal in clause { is_false[literal.index()] = true }
  for reason in reasons {
    literals = @clauses[reason]
    forced = literals.first_where(literal => not is_false[literal.index()]) else return true
    if literals.any(literal => literal != forced and not is_false[literal.index()]) { return false }
    is_false[forced.negated().index()] = true
  }

  false
}

// Forgets all but the clauses at these positions.
pub fn Formula.keep_only(edit self, positions: [Size]) {
  @clauses = positions.map(position => @clauses[position])
}
