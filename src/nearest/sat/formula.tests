// As in DIMACS, 2 says that the second variable is true, and -2 that it's false.
fn literals(numbers: [Int]) -> List<Literal> {
  numbers.map(number => Literal { variable: u32(number.abs() - 1), value: number > 0 })
}

fn chain() -> Formula {
  Formula {
    variables: 3,
    clauses: [literals([1, 2]), literals([-2, 3, 3]), literals([-3, -2]), literals([-1])],
  }
}

test "a clause follows if denying it forces the reasons into a contradiction" {
  expect chain().implies(literals([1]), [0, 1, 2])
  expect chain().implies(literals([-2]), [1, 2])
  expect chain().implies([], [3, 0, 1, 2])
}

test "a clause is refused if a reason is missing, or has two ways to hold" {
  expect not chain().implies(literals([1]), [])
  expect not chain().implies(literals([1]), [0, 1])
  expect not chain().implies(literals([1]), [1, 0, 2])
  expect not chain().implies([], [0, 3])
}
