// Limits how many of some literals hold. Each half of them is counted by itself, and the two counts
// are added up. A count is a *tally*: a list of literals, of which the first holds if the count is
// at least 1, the second if it's at least 2, and so on.
import ../../deadline { Deadline }
import ./formula { Literal, is_met }
import ./sat { Sat }

// `meanings` has an entry for each variable that the counter has added.
pub type Counter {
  pub readonly inputs: List<Literal>,
  tally: List<Literal> = [],
  meanings: ProofOnly<List<Meaning>> = proof_only([]),
}

// The variable is true if more than `above` of this range of the inputs hold.
spec data Meaning { variable: Int, from: Int, to: Int, above: Int }

// How many of the first `end` literals hold.
pub spec fn held(literals: [Literal], end: Int, values: [Bool]) -> Int {
  if end <= 0 { return 0 }
  held(literals, end - 1, values) + Int(literals.get(end - 1) is some(last) and last.holds(values))
}

spec fn Meaning.is_true(self, inputs: [Literal], values: [Bool]) -> Bool {
  held(inputs, @to, values) - held(inputs, @from, values) > @above
}

// Each of the counter's variables has the value that it's meant to.
pub spec fn Counter.is_right(self, values: [Bool]) -> Bool {
  every meaning in @meanings {
    (values.get(meaning.variable) else false) == meaning.is_true(@inputs, values)
  }
}

// How many variables it has added.
pub spec fn Counter.size(self) -> Int { @meanings.size }

// The counter's variables are numbered in order, from this one on.
pub spec fn Counter.starts_at(self, first: Int) -> Bool {
  every at, meaning in @meanings { meaning.variable == first + at }
}

// Where the counter's variables start, if they're the last that were added.
spec fn Counter.first_in(self, sat: Sat) -> Int { sat.formula.variables - @meanings.size }

pub spec fn Counter.is_unused(self) -> Bool { @tally.is_empty() and @meanings.is_empty() }

pub fn Counter.new(take inputs: List<Literal>) -> Counter {
  claim result.inputs == inputs and result.is_unused()

  Counter { inputs }
}

// Demands that fewer than `limit` inputs hold, or else one of `unless`. The tally only goes as high
// as the first limit, since later ones are lower. If time runs out, less than this is demanded.
pub fn Counter.demand_fewer(
  edit self,
  edit sat: Sat,
  limit: Size,
  deadline: Deadline,
  unless: [Literal] = [],
) {
  claim @inputs == old @inputs
  claim if (old self).is_unused() {
    @starts_at((old sat).formula.variables) and @size() <= sat.formula.variables
  }

  // Values that keep to the limit are still allowed.
  claim every values: [Bool] {
    if (old self).is_unused() and (old sat).allows(values) and @is_right(values) {
      sat.allows(values) or held(@inputs, @inputs.size, values) >= limit
    }
  }

  if limit > @inputs.size { return }
  if limit > @tally.size { @tally = @count(edit sat, 0, @inputs.size, limit, deadline) }
  sat.add(fewer_than(@tally, limit) + unless)
}

// Returns a tally of this range of the inputs, which stops at `most`.
fn Counter.count(
  edit self,
  edit sat: Sat,
  from: Size,
  to: Size,
  most: Size,
  deadline: Deadline,
) -> List<Literal> {
  require from < to <= @inputs.size, most > 0
  claim @inputs == old @inputs and result.size >= min(to - from, most)
  claim @first_in(sat) == (old self).first_in(old sat)
  claim if (old self).starts_at(@first_in(sat)) { @starts_at(@first_in(sat)) }
  claim every values: [Bool] {
    if @is_right(values) {
      (old self).is_right(values)
        and is_tally(result, held(@inputs, to, values) - held(@inputs, from, values), values)
        and (sat.allows(values) or not (old sat).allows(values))
    }
  }

  if to - from == 1 { return [@inputs[from]] }
  middle = (from + to) / 2
  left = @count(edit sat, from, middle, most, deadline)
  right = @count(edit sat, middle, to, most, deadline)
  sum = @add_tally(edit sat, from, to, min(to - from, most))
  demand_sum(edit sat, left, right, sum, deadline)
  sum
}

spec fn is_tally(tally: [Literal], count: Int, values: [Bool]) -> Bool {
  count >= 0 and every above, literal in tally { literal.holds(values) == (count > above) }
}

// Adds the variables for a tally of this range of the inputs.
fn Counter.add_tally(edit self, edit sat: Sat, from: Size, to: Size, size: Size) -> List<Literal> {
  claim @inputs == old @inputs
    and result.size == size
    and sat.formula.clauses == (old sat).formula.clauses
  claim @first_in(sat) == (old self).first_in(old sat)
  claim if (old self).starts_at(@first_in(sat)) { @starts_at(@first_in(sat)) }
  claim every values: [Bool] {
    if @is_right(values) {
      (old self).is_right(values) and every above, literal in result {
        literal.holds(values) == (held(@inputs, to, values) - held(@inputs, from, values) > above)
      }
    }
  }

  var tally = List<Literal>()
  for above in 0..size {
    literal = sat.add_variable()
    @meanings = proof_only(@meanings + [Meaning { variable: literal.variable, from, to, above }])
    tally.push(literal)
  }

  tally
}

// Demands that `sum` be at least as high as the other two together.
fn demand_sum(
  edit sat: Sat,
  left: [Literal],
  right: [Literal],
  sum: [Literal],
  deadline: Deadline,
) {
  claim sat.formula.variables == (old sat).formula.variables
  claim every values: [Bool] {
    if (old sat).allows(values) and adds_up(left, right, sum, values) { sat.allows(values) }
  }

  for on_left in 0..=left.size {
    if deadline.has_passed() { break }
    for on_right in 0..=min(right.size, sum.size - on_left) {
      if on_left + on_right == 0 { continue }
      sat.add(
        fewer_than(left, on_left) + fewer_than(right, on_right) + [sum[on_left + on_right - 1]]
      )
    }
  }
}

spec fn adds_up(left: [Literal], right: [Literal], sum: [Literal], values: [Bool]) -> Bool {
  any on_left: Int {
    any on_right: Int {
      is_tally(left, on_left, values)
        and is_tally(right, on_right, values)
        and is_tally(sum, on_left + on_right, values)
    }
  }
}

// The clause that says that a tally is below this count.
fn fewer_than(tally: [Literal], count: Size) -> List<Literal> {
  if count == 0 { [] } else { [tally[count - 1].negated()] }
}

// The values of the earlier variables, and then the right ones for the counter's.
pub spec fn Counter.completed(self, earlier: [Bool]) -> [Bool] {
  earlier + @meanings.map(meaning => meaning.is_true(@inputs, earlier))
}

pub proof fn completing_is_right(counter: Counter, earlier: [Bool]) {
  require counter.starts_at(earlier.size)
  require every input in counter.inputs { input.variable < earlier.size }
  claim counter.is_right(counter.completed(earlier))
}

test "inputs are allowed just if they're fewer than the lowest limit" (
  values: [Bool; 9],
  size: u8,
  limits: [u8; 2],
  is_excused: Bool,
) {
  var sat = Sat()
  given = values[..size % 10]
  inputs = given.map(_ => sat.add_variable())
  for at, input in inputs { sat.add([Literal { ..input, value: given[at] }]) }
  excuse = sat.add_variable()
  sat.add([Literal { ..excuse, value: is_excused }])

  var counter = Counter(inputs)
  counter.demand_fewer(edit sat, limits[0] % 11, Deadline.after(1s))
  counter.demand_fewer(edit sat, limits[1] % 11, Deadline.after(1s), unless: [excuse])
  count = given.count(value => value)
  expect (sat.solve(Deadline.after(1s)) is :satisfied(_))
    == (count < limits[0] % 11 and (count < limits[1] % 11 or is_excused))
}
