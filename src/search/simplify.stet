// Makes a chart easier to tie. The first coloring that's found has knots that turn back for no
// reason, so this asks for plain knots wherever they can be had with little work.
import ../bracelet/color { Color }
import ../deadline { Deadline }
import ./backtracking/solver { Solver }
import ./network { Junction, Network }

// Returns a coloring of the same network. If time runs out, that's the best one so far.
pub fn prefer_plain_knots(network: Network, coloring: [Color], deadline: Deadline) -> List<Color> {
  proved require every junction in network.junctions { not junction.must_swap }
  proved require network.is_colored_by(coloring)
  claim network.is_colored_by(result)

  var draft = Draft { network, coloring }
  draft.ask_for_swaps(0, network.junctions.size, deadline)
  draft.coloring
}

// The network gathers the swaps that have been granted.
type Draft { network: Network, coloring: List<Color> }

spec fn without_swap(junction: Junction) -> Junction { Junction { ..junction, must_swap: false } }

// The two networks differ only in which knots have to swap.
spec fn is_wired_as(network: Network, other: Network) -> Bool {
  network.segments == other.segments
    and network.junctions.size == other.junctions.size
    and every step, junction in network.junctions {
      without_swap(junction) == without_swap(other.junctions[step])
    }
}

// The coloring fits the network, whichever swaps are being asked for.
spec fn Draft.fits(self) -> Bool {
  @coloring.size == @network.segments
    and every junction in @network.junctions { without_swap(junction).fits(@coloring) }
}

// Asks for all of these knots to swap, or failing that, for each half.
fn Draft.ask_for_swaps(edit self, from: Int, to: Int, deadline: Deadline) {
  claim is_wired_as(@network, old @network)
  claim if (old self).fits() { @fits() }

  if deadline.has_passed() { return }
  @set_must_swap(from, to, true)
  if @network.junctions[from..to].all(junction => junction.swaps(@coloring)) { return }

  var solver = Solver(@network)
  solver.start_from(@coloring)
  if solver.run(1, deadline) is :colored(coloring) {
    @coloring = coloring
    return
  }

  @set_must_swap(from, to, false)
  if to - from == 1 { return }
  middle = (from + to) / 2
  @ask_for_swaps(from, middle, deadline)
  @ask_for_swaps(middle, to, deadline)
}

fn Draft.set_must_swap(edit self, from: Int, to: Int, must_swap: Bool) {
  claim is_wired_as(@network, old @network) and @coloring == old @coloring

  for edit junction in @network.junctions[from..to] { junction.must_swap = must_swap }
}
