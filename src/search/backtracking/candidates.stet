// The colors that each segment might still have, with a trail of narrowings so that a wrong guess
// can be taken back. This is the only code that rules a color out.
import ../../bracelet/color { Color }
import ../../bracelet/color_set { ColorSet }
import ../network { Junction, Network, color_of }

// A segment lost colors. `guess` is the color that was tried, or none if the loss was forced.
pub data Narrowing { segment: Size, before: ColorSet, guess: Color? }

pub type Candidates { pub readonly sets: List<ColorSet>, pub readonly trail: List<Narrowing> }

// The search is sound because every coloring that fits the network is always in one of two states.
// Either the sets allow it now, or it's postponed: taking back one of the guesses will bring it up.
pub spec fn allows(sets: [ColorSet], coloring: [Color]) -> Bool {
  every segment in 0..sets.size { sets[segment].has(color_of(coloring, segment)) }
}

pub spec fn is_postponed(sets: [ColorSet], trail: [Narrowing], coloring: [Color]) -> Bool {
  decreases trail.size

  narrowing = trail.last() else return false
  earlier = undone(sets, narrowing)
  if narrowing.guess is some(tried)
      and tried != color_of(coloring, narrowing.segment)
      and allows(earlier, coloring) {
    return true
  }

  is_postponed(earlier, trail[..trail.size - 1], coloring)
}

spec fn undone(sets: [ColorSet], narrowing: Narrowing) -> [ColorSet] {
  claim result.size == sets.size
  claim every at in 0..sets.size {
    result[at] == if at == narrowing.segment { narrowing.before } else { sets[at] }
  }

  if narrowing.segment >= sets.size { return sets }
  sets[..narrowing.segment] + [narrowing.before] + sets[narrowing.segment + 1..]
}

pub spec fn Candidates.keeps(self, coloring: [Color]) -> Bool {
  allows(@sets, coloring) or is_postponed(@sets, @trail, coloring)
}

// A coloring that the search finds fits, because it never overlooks a broken junction: one whose
// four segments are down to one color each, which no knot joins.
pub spec fn is_broken(junction: Junction, sets: [ColorSet]) -> Bool {
  left = only_color(sets, junction.in_left) else return false
  right = only_color(sets, junction.in_right) else return false
  out_left = only_color(sets, junction.out_left) else return false
  out_right = only_color(sets, junction.out_right) else return false
  not junction.joins(left, right, out_left, out_right)
}

pub spec fn only_color(sets: [ColorSet], segment: Int) -> Color? {
  set = try sets.get(segment)
  color = try set.first()
  if set == ColorSet.only(color) { color } else { none }
}

// If the junction is broken, following up the narrowings from `first` on will lead to it.
pub spec fn Candidates.watches(self, junction: Junction, first: Int) -> Bool {
  not is_broken(junction, @sets)
    or any at in 0..@trail.size { at >= first and junction.meets(@trail[at].segment) }
}

// Whichever guess is taken back, the junction won't be broken then.
pub spec fn can_go_back(junction: Junction, sets: [ColorSet], trail: [Narrowing]) -> Bool {
  decreases trail.size

  narrowing = trail.last() else return true
  earlier = undone(sets, narrowing)
  if narrowing.guess is not none and is_broken(junction, earlier) { return false }
  can_go_back(junction, earlier, trail[..trail.size - 1])
}

// Nothing has been guessed or taken back since `earlier`, and each narrowing is on the trail.
pub spec fn Candidates.follows_from(self, earlier: Candidates) -> Bool {
  @sets.size == earlier.sets.size
    and @trail.size >= earlier.trail.size
    and (every at, narrowing in earlier.trail { @trail[at] == narrowing })
    and (every segment in 0..@sets.size {
      @sets[segment] == earlier.sets[segment]
        or any at in earlier.trail.size..@trail.size { @trail[at].segment == segment }
    })
    and every junction: Junction {
      if can_go_back(junction, earlier.sets, earlier.trail) { can_go_back(junction, @sets, @trail) }
    }
}

pub fn Candidates.new(network: Network) -> Candidates {
  claim every coloring: [Color] {
    if network.accepts(coloring) { allows(result.sets, coloring) }
  }

  Candidates { sets: List.filled(network.segments, network.colors), trail: [] }
}

// Rules out the colors that no knot at this junction could have. Returns false if no knot fits.
pub fn Candidates.revise(edit self, junction: Junction) -> Bool {
  claim every coloring: [Color] {
    if junction.fits(coloring) and allows(old @sets, coloring) {
      result and allows(@sets, coloring)
    }
  }

  claim every coloring: [Color] {
    if is_postponed(old @sets, old @trail, coloring) { is_postponed(@sets, @trail, coloring) }
  }

  claim @follows_from(old self)
  claim if is_broken(junction, old @sets) { not result }

  (in_left, in_right) = (@sets[junction.in_left], @sets[junction.in_right])
  (out_left, out_right) = (@sets[junction.out_left], @sets[junction.out_right])
  stays_left = if junction.must_swap { ColorSet.empty() } else { in_left.common(out_left) }
  kept = pair_up(stays_left, in_right.common(out_right), junction.wanted)
  swapped = pair_up(in_left.common(out_right), in_right.common(out_left), junction.wanted)
  if kept.left.is_empty() and swapped.left.is_empty() { return false }

  @narrow(junction.in_left, kept.left.union(swapped.left))
  @narrow(junction.in_right, kept.right.union(swapped.right))
  @narrow(junction.out_left, kept.left.union(swapped.right))
  @narrow(junction.out_right, kept.right.union(swapped.left))
  true
}

// The colors of the two strings that enter a knot.
data Pair { left: ColorSet, right: ColorSet }

// Keeps each color that has a partner in the other string, such that one of the two is wanted.
fn pair_up(left: ColorSet, right: ColorSet, wanted: ColorSet) -> Pair {
  claim every a: Color {
    every b: Color {
      if left.has(a) and right.has(b) and (wanted.has(a) or wanted.has(b)) {
        result.left.has(a) and result.right.has(b)
      }
    }
  }

  claim result.left.is_empty()
    == (left.is_empty()
      or right.is_empty()
      or (left.common(wanted).is_empty() and right.common(wanted).is_empty()))

  if left.is_empty() or right.is_empty() {
    return Pair { left: ColorSet.empty(), right: ColorSet.empty() }
  }

  Pair {
    left: if right.common(wanted).is_empty() { left.common(wanted) } else { left },
    right: if left.common(wanted).is_empty() { right.common(wanted) } else { right },
  }
}

fn Candidates.narrow(edit self, segment: Size, allowed: ColorSet) {
  claim every coloring: [Color] {
    if allows(old @sets, coloring) and allowed.has(color_of(coloring, segment)) {
      allows(@sets, coloring)
    }
  }

  claim every coloring: [Color] {
    if is_postponed(old @sets, old @trail, coloring) { is_postponed(@sets, @trail, coloring) }
  }

  claim @follows_from(old self)

  before = @sets[segment]
  after = before.common(allowed)
  if after == before { return }
  @trail.push(Narrowing { segment, before, guess: none })
  @sets[segment] = after
}

pub fn Candidates.guess(edit self, segment: Size, color: Color) {
  claim every coloring: [Color] {
    if (old self).keeps(coloring) { @keeps(coloring) }
  }

  claim @sets.size == old @sets.size
  claim every junction: Junction {
    if not is_broken(junction, old @sets) and can_go_back(junction, old @sets, old @trail) {
      @watches(junction, @trail.size - 1) and can_go_back(junction, @sets, @trail)
    }
  }

  before = @sets[segment]
  @trail.push(Narrowing { segment, before, guess: color })
  @sets[segment] = before.common(ColorSet.only(color))
}

// Undoes all that followed the latest guess, and rules that guess out, which is then the trail's
// last narrowing. Returns false if there was no guess to take back.
pub fn Candidates.backtrack(edit self) -> Bool {
  claim every coloring: [Color] {
    if is_postponed(old @sets, old @trail, coloring) { result and @keeps(coloring) }
  }

  claim @sets.size == old @sets.size
  claim every junction: Junction {
    if result and can_go_back(junction, old @sets, old @trail) {
      @watches(junction, @trail.size - 1) and can_go_back(junction, @sets, @trail)
    }
  }

  while @trail.pop() is some(narrowing) {
    invariant every junction: Junction {
      if can_go_back(junction, old @sets, old @trail) { can_go_back(junction, @sets, @trail) }
    }

    // Undoing a forced narrowing loses no coloring that's postponed.
    invariant every coloring: [Color] {
      if is_postponed(old @sets, old @trail, coloring) { is_postponed(@sets, @trail, coloring) }
    }

    spec earlier = undone(@sets, narrowing)
    @sets[narrowing.segment] = narrowing.before
    prove @sets == earlier
    if narrowing.guess is some(wrong) {
      @narrow(narrowing.segment, narrowing.before.without(wrong))
      return true
    }
  }

  false
}
