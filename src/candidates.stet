// The colors that each segment might still have, with a trail of changes so that a wrong guess can
// be taken back. This is the only code that rules a color out.
import ./color { Color }
import ./color_set { ColorSet }
import ./network { Junction, Network, color_of }

// `guess` is the color that was tried, or none if the change was forced.
pub data Change { segment: Size, before: ColorSet, guess: Color? }

pub type Candidates { pub readonly sets: List<ColorSet>, pub readonly trail: List<Change> }

// The search is sound because every coloring that fits the network is always in one of two states.
// Either the sets allow it now, or it's postponed: taking back one of the guesses will bring it up.
pub spec fn allows(sets: [ColorSet], coloring: [Color]) -> Bool {
  every segment in 0..sets.size { sets[segment].has(color_of(coloring, segment)) }
}

pub spec fn is_postponed(sets: [ColorSet], trail: [Change], coloring: [Color]) -> Bool {
  decreases trail.size

  change = trail.last() else return false
  earlier = undone(sets, change)
  if change.guess is some(tried)
      and tried != color_of(coloring, change.segment)
      and allows(earlier, coloring) {
    return true
  }

  is_postponed(earlier, trail[..trail.size - 1], coloring)
}

spec fn undone(sets: [ColorSet], change: Change) -> [ColorSet] {
  claim result.size == sets.size
  claim every at in 0..sets.size {
    result[at] == if at == change.segment { change.before } else { sets[at] }
  }

  if change.segment >= sets.size { return sets }
  sets[..change.segment] + [change.before] + sets[change.segment + 1..]
}

pub spec fn Candidates.keeps(self, coloring: [Color]) -> Bool {
  allows(@sets, coloring) or is_postponed(@sets, @trail, coloring)
}

pub fn Candidates.new(network: Network) -> Candidates {
  claim every coloring: [Color] {
    if network.accepts(coloring) { allows(result.sets, coloring) }
  }

  Candidates { sets: List.filled(network.segments, network.colors), trail: [] }
}

// Rules out the colors that no knot at this junction could have. Returns false if no knot fits.
pub fn Candidates.revise(edit self, junction: Junction) -> Bool {
  claim every coloring: [Color] {
    if junction.fits(coloring) and allows(old @sets, coloring) {
      result and allows(@sets, coloring)
    }
  }

  claim every coloring: [Color] {
    if is_postponed(old @sets, old @trail, coloring) { is_postponed(@sets, @trail, coloring) }
  }

  (in_left, in_right) = (@sets[junction.in_left], @sets[junction.in_right])
  (out_left, out_right) = (@sets[junction.out_left], @sets[junction.out_right])
  stays_left = if junction.must_swap { ColorSet.empty() } else { in_left.common(out_left) }
  kept = pair_up(stays_left, in_right.common(out_right), junction.wanted)
  swapped = pair_up(in_left.common(out_right), in_right.common(out_left), junction.wanted)
  if kept.left.is_empty() and swapped.left.is_empty() { return false }

  @narrow(junction.in_left, kept.left.union(swapped.left))
  @narrow(junction.in_right, kept.right.union(swapped.right))
  @narrow(junction.out_left, kept.left.union(swapped.right))
  @narrow(junction.out_right, kept.right.union(swapped.left))
  true
}

// The colors of the two strings that enter a knot.
data Pair { left: ColorSet, right: ColorSet }

// Keeps each color that has a partner in the other string, such that one of the two is wanted.
fn pair_up(left: ColorSet, right: ColorSet, wanted: ColorSet) -> Pair {
  claim every a: Color {
    every b: Color {
      if left.has(a) and right.has(b) and (wanted.has(a) or wanted.has(b)) {
        result.left.has(a) and result.right.has(b)
      }
    }
  }

  if left.is_empty() or right.is_empty() {
    return Pair { left: ColorSet.empty(), right: ColorSet.empty() }
  }

  Pair {
    left: if right.common(wanted).is_empty() { left.common(wanted) } else { left },
    right: if left.common(wanted).is_empty() { right.common(wanted) } else { right },
  }
}

fn Candidates.narrow(edit self, segment: Size, allowed: ColorSet) {
  claim every coloring: [Color] {
    if allows(old @sets, coloring) and allowed.has(color_of(coloring, segment)) {
      allows(@sets, coloring)
    }
  }

  claim every coloring: [Color] {
    if is_postponed(old @sets, old @trail, coloring) { is_postponed(@sets, @trail, coloring) }
  }

  before = @sets[segment]
  after = before.common(allowed)
  if after == before { return }
  @trail.push(Change { segment, before, guess: none })
  @sets[segment] = after
}

pub fn Candidates.guess(edit self, segment: Size, color: Color) {
  claim every coloring: [Color] {
    if (old self).keeps(coloring) { @keeps(coloring) }
  }

  before = @sets[segment]
  @trail.push(Change { segment, before, guess: color })
  @sets[segment] = before.common(ColorSet.only(color))
}

// Undoes all that followed the latest guess, and rules that guess out, which is then the trail's
// last change. Returns false if there was no guess to take back.
pub fn Candidates.backtrack(edit self) -> Bool {
  claim every coloring: [Color] {
    if is_postponed(old @sets, old @trail, coloring) { result and @keeps(coloring) }
  }

  while @trail.pop() is some(change) {
    invariant every coloring: [Color] {
      if is_postponed(old @sets, old @trail, coloring) { is_postponed(@sets, @trail, coloring) }
    }

    spec earlier = undone(@sets, change)
    @sets[change.segment] = change.before
    prove @sets == earlier
    if change.guess is some(wrong) {
      @narrow(change.segment, change.before.without(wrong))
      return true
    }
  }

  false
}
