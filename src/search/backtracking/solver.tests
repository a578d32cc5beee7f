import ../../bracelet/chart { Chart }
import ../../formats/motif_file

test "a coloring of a looped band is a chart" {
  chevron = motif_file.parse("RGGR\nRGR\nYRRY\nYRY\nBYYB\nBYB\nGBBG\nGBG").motif
  var solver = Solver(Network.looped(chevron, 1))
  :colored(coloring) = solver.run(100, Deadline.after(1s)) else panic("not colored")
  expect Chart.of(chevron, solver.network.plan(chevron, coloring)) is not none
}

test "level stripes in four colors need more than eight strings" {
  stripes = motif_file.parse("RRRR\nRRR\nYYYY\nYYY\nGGGG\nGGG\nBBBB\nBBB").motif
  var solver = Solver(Network.looped(stripes, 1))
  expect solver.run(100, Deadline.after(1s)) == :uncolorable
}

test "three strings can't show four colors" {
  var solver = Solver(Network.loose(motif_file.parse("A\nB\nC\nD").motif, 1))
  expect solver.run(0, Deadline.after(1s)) == :undecided
  expect solver.run(1, Deadline.after(0s)) == :undecided
  expect solver.run(1, Deadline.after(1s)) == :uncolorable
}

test "an attempt that uses up its allowance decides nothing" {
  network = Network.loose(motif_file.parse("A\nB\nC\nD").motif, 1)
  var guide = Guide(network), patience = Patience.endless()
  expect attempt(network, edit guide, 1, edit patience, Deadline.after(1s)) == :undecided
}

test "a solver whose patience runs out decides nothing" {
  var solver = Solver(Network.loose(motif_file.parse("A\nB\nC\nD").motif, 1))
  var patience = Patience { work_left: 1 }
  expect solver.run_within(100, edit patience, Deadline.after(1s)) == :undecided
  expect patience.has_run_out()
}
