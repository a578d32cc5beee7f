// The colors that each segment might still have, with a trail of changes so that a wrong guess can
// be taken back. This is the only code that rules a color out.
import ./color { Color }
import ./color_set { ColorSet }
import ./network { Junction, Network }

// `guess` is the color that was tried, or none if the change was forced.
pub data Change { segment: Size, before: ColorSet, guess: Color? }

pub type Candidates { pub readonly sets: List<ColorSet>, pub readonly trail: List<Change> }

pub fn Candidates.new(network: Network) -> Candidates {
  Candidates { sets: List.filled(network.segments, network.colors), trail: [] }
}

// Rules out the colors that no knot at this junction could have. Returns false if no knot fits.
pub fn Candidates.revise(edit self, junction: Junction) -> Bool {
  (in_left, in_right) = (@sets[junction.in_left], @sets[junction.in_right])
  (out_left, out_right) = (@sets[junction.out_left], @sets[junction.out_right])
  stays_left = if junction.must_swap { ColorSet.empty() } else { in_left.common(out_left) }
  kept = pair_up(stays_left, in_right.common(out_right), junction.wanted)
  swapped = pair_up(in_left.common(out_right), in_right.common(out_left), junction.wanted)
  if kept.left.is_empty() and swapped.left.is_empty() { return false }

  @narrow(junction.in_left, kept.left.union(swapped.left))
  @narrow(junction.in_right, kept.right.union(swapped.right))
  @narrow(junction.out_left, kept.left.union(swapped.right))
  @narrow(junction.out_right, kept.right.union(swapped.left))
  true
}

// The colors of the two strings that enter a knot.
data Pair { left: ColorSet, right: ColorSet }

// Keeps each color that has a partner in the other string, such that one of the two is wanted.
fn pair_up(left: ColorSet, right: ColorSet, wanted: ColorSet) -> Pair {
  if left.is_empty() or right.is_empty() {
    return Pair { left: ColorSet.empty(), right: ColorSet.empty() }
  }

  Pair {
    left: if right.common(wanted).is_empty() { left.common(wanted) } else { left },
    right: if left.common(wanted).is_empty() { right.common(wanted) } else { right },
  }
}

fn Candidates.narrow(edit self, segment: Size, allowed: ColorSet) {
  before = @sets[segment]
  after = before.common(allowed)
  if after == before { return }
  @trail.push(Change { segment, before, guess: none })
  @sets[segment] = after
}

pub fn Candidates.guess(edit self, segment: Size, color: Color) {
  before = @sets[segment]
  @trail.push(Change { segment, before, guess: color })
  @sets[segment] = before.common(ColorSet.only(color))
}

// Undoes all that followed the latest guess, and rules that guess out, which is then the trail's
// last change. Returns false if there was no guess to take back.
pub fn Candidates.backtrack(edit self) -> Bool {
  while @trail.pop() is some(change) {
    @sets[change.segment] = change.before
    if change.guess is some(wrong) {
      @narrow(change.segment, change.before.without(wrong))
      return true
    }
  }

  false
}
