import ../formats/motif_file

// The codes of the knots for one copy of a motif, after simplifying for at most this long.
fn simplified(rows: Str, limit: Duration) -> Text {
  motif = motif_file.parse(rows).motif
  var solver = Solver(Network.looped(motif, 1))
  :colored(coloring) = solver.run(100, Deadline.after(1s)) else panic("not colored")
  simplest = prefer_plain_knots(solver.network, coloring, Deadline.after(limit))
  if limit == 0s { expect simplest == coloring }
  solver.network.plan(motif, simplest).knots.map(knot => knot.code).join(" ")
}

const chevron = "RYR\nRR\nBRB\nBB\nYBY\nYY"

test "a chevron needs only plain knots" {
  expect simplified(chevron, 1s) == "F F B F B F F B F B F F B F B"
}

test "a knot still turns back where it has to" {
  // Red has to be kept at the edge, which one turn in either row will do.
  expect simplified("RBB\nBB", 1s).words().filter(code => code.size == 2).size == 1
}

test "with no time, the coloring is left as it was" {
  expect simplified(chevron, 0s).contains("FB")
}
