import random
import ../../testing/ticking { TickingClock }

fn satisfies(values: [Bool], clauses: [List<Literal>]) -> Bool {
  clauses.all(clause => clause.any(literal => values[literal.variable] == literal.value))
}

test "as clauses are added, each answer is that of trying all values" {
  var rng = random.new(each(0..40)), sat = Sat(), clauses = List<List<Literal>>()
  for _ in 0..8 { _ = sat.add_variable() }
  sat.prefer(Literal { variable: 3, value: true })
  var left = List.filled_by(256, bits => List.filled_by(8, at => (bits >> at) & 1 == 1))
  while not left.is_empty() {
    expect sat.solve(Deadline.after(1s)) is :satisfied(values) and satisfies(values, clauses)

    // A clause may repeat a literal, or have it both ways.
    clause = List.filled_by(if rng.chance(0.03) { 1 } else { 2 + rng.below(3) }, _ => Literal {
      variable: u32(rng.below(8)),
      value: rng.chance(0.5),
    })

    sat.add(clause)
    clauses.push(clause)
    left.retain(values => satisfies(values, [clause]))
  }

  for _ in 0..2 { expect sat.solve(Deadline.after(1s)) is :unsatisfiable }
}

test "the empty clause can't be satisfied" {
  var sat = Sat()
  sat.add([])
  expect sat.solve(Deadline.after(1s)) is :unsatisfiable
}

// Each pigeon needs a hole of its own.
fn pigeons(count: Size, holes: Size) -> Sat {
  var sat = Sat()
  perches = List.filled_by(count, _ => List.filled_by(holes, _ => sat.add_variable()))
  for pigeon, perch in perches {
    sat.add(perch)
    for other in perches[..pigeon] {
      for hole in 0..holes { sat.add([perch[hole].negated(), other[hole].negated()]) }
    }
  }

  sat
}

test "a search that's long enough to forget clauses still ends" {
  var sat = pigeons(9, 8)
  expect sat.solve(Deadline.after(1s)) is :unsatisfiable
}

test "a search stops at its deadline, and can be taken up again" {
  var sat = pigeons(6, 5)
  with Clock = TickingClock { time: Clock.monotonic() } {
    began = Clock.monotonic()
    expect sat.solve(Deadline.after(30ms)) is :out_of_time
    expect Clock.monotonic() - began <= 35ms
    expect sat.solve(Deadline.after(1h)) is :unsatisfiable
  }
}
