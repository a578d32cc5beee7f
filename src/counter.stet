// Limits how many of some literals hold. Each half of them is counted by itself, and the two counts
// are added up. A count is a *tally*: a list of literals, of which the first holds if the count is
// at least 1, the second if it's at least 2, and so on.
import ./deadline { Deadline }
import ./formula { Literal }
import ./sat { Sat }

pub type Counter { inputs: List<Literal>, tally: List<Literal> = [] }

pub fn Counter.new(take inputs: List<Literal>) -> Counter { Counter { inputs } }

// Demands that fewer than `limit` inputs hold, or else one of `unless`. The tally only goes as high
// as the first limit, since later ones are lower. If time runs out, less than this is demanded.
pub fn Counter.demand_fewer(
  edit self,
  edit sat: Sat,
  limit: Size,
  deadline: Deadline,
  unless: [Literal] = [],
) {
  if limit > @inputs.size { return }
  if limit > @tally.size { @tally = @count(edit sat, 0, @inputs.size, limit, deadline) }
  sat.add(fewer_than(@tally, limit) + unless)
}

// Returns a tally of this range of the inputs, which stops at `most`.
fn Counter.count(
  edit self,
  edit sat: Sat,
  from: Size,
  to: Size,
  most: Size,
  deadline: Deadline,
) -> List<Literal> {
  if to - from == 1 { return [@inputs[from]] }
  middle = (from + to) / 2
  left = @count(edit sat, from, middle, most, deadline)
  right = @count(edit sat, middle, to, most, deadline)
  sum = List.filled_by(min(to - from, most), _ => sat.add_variable())
  for on_left in 0..=left.size {
    if deadline.has_passed() { break }
    for on_right in 0..=min(right.size, sum.size - on_left) {
      if on_left + on_right == 0 { continue }
      sat.add(
        fewer_than(left, on_left) + fewer_than(right, on_right) + [sum[on_left + on_right - 1]]
      )
    }
  }

  sum
}

// The clause that says that a tally is below this count.
fn fewer_than(tally: [Literal], count: Size) -> List<Literal> {
  if count == 0 { [] } else { [tally[count - 1].negated()] }
}

test "inputs are allowed just if they're fewer than the lowest limit" (
  values: [Bool; 9],
  size: u8,
  limits: [u8; 2],
  is_excused: Bool,
) {
  var sat = Sat()
  given = values[..size % 10]
  inputs = given.map(_ => sat.add_variable())
  for at, input in inputs { sat.add([Literal { ..input, value: given[at] }]) }
  excuse = sat.add_variable()
  sat.add([Literal { ..excuse, value: is_excused }])

  var counter = Counter(inputs)
  counter.demand_fewer(edit sat, limits[0] % 11, Deadline.after(1s))
  counter.demand_fewer(edit sat, limits[1] % 11, Deadline.after(1s), unless: [excuse])
  count = given.count(value => value)
  expect (sat.solve(Deadline.after(1s)) is :satisfied(_))
    == (count < limits[0] % 11 and (count < limits[1] % 11 or is_excused))
}
