// Makes a chart easier to tie. The first coloring that's found has knots that turn back for no
// reason, so this asks for plain knots wherever they can be had with little work.
import ./color { Color }
import ./deadline { Deadline }
import ./network { Network }
import ./solver { Solver }

// Returns a coloring of the same network. If time runs out, that's the best one so far.
pub fn prefer_plain_knots(network: Network, coloring: [Color], deadline: Deadline) -> List<Color> {
  var draft = Draft { network, coloring }
  draft.ask_for_swaps(0, network.junctions.size, deadline)
  draft.coloring
}

// The network gathers the swaps that have been granted, and the coloring always fits it.
type Draft { network: Network, coloring: List<Color> }

// Asks for all of these knots to swap, or failing that, for each half.
fn Draft.ask_for_swaps(edit self, from: Int, to: Int, deadline: Deadline) {
  if deadline.has_passed() { return }
  @set_must_swap(from, to, true)
  if @network.junctions[from..to].all(junction => junction.swaps(@coloring)) { return }

  var solver = Solver(@network)
  solver.start_from(@coloring)
  if solver.run(1, deadline) is :colored(coloring) {
    @coloring = coloring
    return
  }

  @set_must_swap(from, to, false)
  if to - from == 1 { return }
  middle = (from + to) / 2
  @ask_for_swaps(from, middle, deadline)
  @ask_for_swaps(middle, to, deadline)
}

fn Draft.set_must_swap(edit self, from: Int, to: Int, must_swap: Bool) {
  for edit junction in @network.junctions[from..to] { junction.must_swap = must_swap }
}
