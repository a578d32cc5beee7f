// Turns tying into coloring. Cut every string at every knot, and the pieces are *segments*. To tie
// the motif is to color them so that the two colors that enter each knot also leave it, and one of
// the two is the color that the motif wants there. The knots can then be read off the colors.
import ../bracelet/color { Color }
import ../bracelet/color_set { ColorSet }
import ../bracelet/motif { Cell, Motif }
import ../bracelet/plan { Knot, Plan, cell_at }

// The four segments that meet at a knot, and the colors that it may show.
pub data Junction {
  in_left: Size,
  in_right: Size,
  out_left: Size,
  out_right: Size,
  wanted: ColorSet,
  must_swap: Bool = false,
}

pub fn Junction.segments(self) -> [Size; 4] { [@in_left, @in_right, @out_left, @out_right] }

pub spec fn Junction.meets(self, segment: Int) -> Bool {
  segment == @in_left or segment == @in_right or segment == @out_left or segment == @out_right
}

pub spec fn color_of(coloring: [Color], segment: Int) -> Color { coloring.get(segment) else 0 }

// Some knot takes in and lets out these colors, and shows one that's wanted.
pub spec fn Junction.joins(
  self,
  left: Color,
  right: Color,
  out_left: Color,
  out_right: Color,
) -> Bool {
  swapped = out_right == left and out_left == right
  kept = out_left == left and out_right == right
  (swapped or (kept and not @must_swap)) and (@wanted.has(left) or @wanted.has(right))
}

pub spec fn Junction.fits(self, coloring: [Color]) -> Bool {
  @joins(
    color_of(coloring, @in_left),
    color_of(coloring, @in_right),
    color_of(coloring, @out_left),
    color_of(coloring, @out_right),
  )
}

// Two strings of one color count as swapped, since a plain knot will do for them.
pub fn Junction.swaps(self, coloring: [Color]) -> Bool {
  coloring[@out_right] == coloring[@in_left]
}

// Segments are numbered from the top: the strings' starts, and then the two that leave each knot,
// left first. `sieve.find_loop` relies on that.
//
// `ends` has the last segment of the string at each position.
pub data Network { segments: Size, junctions: List<Junction>, ends: List<Size>, colors: ColorSet }
  where segments <= 1 << 48  // A coloring is a list, and no list is longer.

pub spec fn Network.accepts(self, coloring: [Color]) -> Bool {
  (every segment in 0..@segments { @colors.has(color_of(coloring, segment)) })
    and every junction in @junctions { junction.fits(coloring) }
}

// The coloring has a color for each segment, and a knot fits each junction.
pub spec fn Network.is_colored_by(self, coloring: [Color]) -> Bool {
  coloring.size == @segments and every junction in @junctions { junction.fits(coloring) }
}

// A segment stays at one position, which its number tells.
pub spec fn position_of(motif: Motif, segment: Int) -> Int {
  if segment < motif.strings { return segment }
  cell_at(motif, (segment - motif.strings) / 2).left + (segment - motif.strings) % 2
}

// The segment at a position, once this many knots have been tied.
pub spec fn segment_at(motif: Motif, steps: Int, position: Int) -> Int {
  claim if steps >= 0 and 0 <= position < motif.strings { 0 <= result < motif.strings + 2 * steps }

  claim if 0 <= position < motif.strings { position_of(motif, result) == position }

  if steps <= 0 { return position }
  side = position - cell_at(motif, steps - 1).left
  if 0 <= side <= 1 {
    motif.strings + 2 * (steps - 1) + side
  } else {
    segment_at(motif, steps - 1, position)
  }
}

pub spec fn Junction.is_step_of(self, motif: Motif, step: Int, colors: ColorSet) -> Bool {
  cell = cell_at(motif, step)
  @in_left == segment_at(motif, step, cell.left)
    and @in_right == segment_at(motif, step, cell.left + 1)
    and @out_left == segment_at(motif, step + 1, cell.left)
    and @out_right == segment_at(motif, step + 1, cell.left + 1)
    and not @must_swap
    and if cell.color is some(wanted) {
      @wanted == ColorSet.only(wanted) and colors.has(wanted)
    } else {
      @wanted == colors
    }
}

// The network asks no more than that the motif be tied for some number of steps.
pub spec fn Network.is_band_of(self, motif: Motif) -> Bool {
  @segments == motif.strings + 2 * @junctions.size
    and @colors.has(@colors.first() else 0)
    and every step, junction in @junctions { junction.is_step_of(motif, step, @colors) }
}

// A band of this many copies of the motif, whose colors may end in any order. A chart can be
// repeated for as long as you like, so if this has no coloring, there's no chart of any length.
pub fn Network.loose(motif: Motif, copies: Size) -> Network {
  claim result.is_band_of(motif) and result.junctions.size == copies * motif.cells.size
  claim result.ends.size == motif.strings
  claim every position, end in result.ends {
    end == segment_at(motif, result.junctions.size, position)
  }

  colors = ColorSet.of(motif.string_colors())
  var ends = List.filled_by(motif.strings, position => Size(position))
  var junctions = List<Junction>()
  for step in 0..copies * motif.cells.size {
    invariant every position, end in ends { end == segment_at(motif, step, position) }

    cell = motif.cells[step % motif.cells.size]
    junction = Junction {
      in_left: ends[cell.left],
      in_right: ends[cell.left + 1],
      out_left: motif.strings + 2 * step,
      out_right: motif.strings + 2 * step + 1,
      wanted: if cell.color is some(wanted) { ColorSet.only(wanted) } else { colors },
    }

    ends[cell.left] = junction.out_left
    ends[cell.left + 1] = junction.out_right
    junctions.push(junction)
  }

  Network { segments: motif.strings + 2 * junctions.size, junctions, ends, colors }
}

// As `segment_at`, in a loop of this many knots, where a position's last segment is its first.
pub spec fn looped_segment_at(motif: Motif, length: Int, steps: Int, position: Int) -> Int {
  segment = segment_at(motif, steps, position)
  if segment == segment_at(motif, length, position) { position } else { segment }
}

pub spec fn Junction.is_looped_step_of(self, motif: Motif, length: Int, step: Int) -> Bool {
  cell = cell_at(motif, step)
  @in_left == looped_segment_at(motif, length, step, cell.left)
    and @in_right == looped_segment_at(motif, length, step, cell.left + 1)
    and @out_left == looped_segment_at(motif, length, step + 1, cell.left)
    and @out_right == looped_segment_at(motif, length, step + 1, cell.left + 1)
    and not @must_swap
    and if cell.color is some(wanted) { @wanted == ColorSet.only(wanted) } else { true }
}

// The network asks that whole copies of the motif be tied, and bring the colors back.
pub spec fn Network.is_loop_of(self, motif: Motif) -> Bool {
  @segments >= motif.strings
    and @junctions.size > 0
    and @junctions.size % motif.cells.size == 0
    and every step, junction in @junctions {
      junction.is_looped_step_of(motif, @junctions.size, step)
    }
}

// A segment that enters a knot is never the last at its position.
proof fn knot_cuts_its_strings(motif: Motif, length: Int, step: Int, position: Int) {
  require 0 <= step < length, 0 <= position - cell_at(motif, step).left <= 1
  claim segment_at(motif, length, position) >= motif.strings + 2 * step

  if length > step + 1 { knot_cuts_its_strings(motif, length - 1, step, position) }
}

// The same band with its bottom joined to its top, so that each coloring is a chart. The last
// segments keep their numbers, but no longer meet any knot.
pub fn Network.looped(motif: Motif, copies: Size) -> Network {
  claim if copies > 0 { result.is_loop_of(motif) }

  var network = Network.loose(motif, copies)
  spec band = network
  joined = Map.of(List.filled_by(motif.strings, top => Size(top)), top => (network.ends[top], top))
  prove every top in 0..motif.strings { joined.get(band.ends[top]) == top }
  prove every end, top in joined { top < motif.strings and band.ends[top] == end }
  for step, edit junction in network.junctions {
    invariant every done in 0..step {
      network.junctions[done].is_looped_step_of(motif, band.junctions.size, done)
    }

    invariant every later in step..band.junctions.size {
      network.junctions[later] == band.junctions[later]
    }

    proof knot_cuts_its_strings(motif, band.junctions.size, step, cell_at(motif, step).left)
    proof knot_cuts_its_strings(motif, band.junctions.size, step, cell_at(motif, step).left + 1)
    if joined.get(junction.out_left) is some(top) { junction.out_left = top }
    if joined.get(junction.out_right) is some(top) { junction.out_right = top }
  }

  network.ends = joined.values()
  network
}

// The knot lets the colors out as the coloring has them, and shows one that's wanted.
pub spec fn Junction.is_tied_with(self, knot: Knot, coloring: [Color]) -> Bool {
  (left, right) = (color_of(coloring, @in_left), color_of(coloring, @in_right))
  color_of(coloring, @out_left) == (if knot.swaps { right } else { left })
    and color_of(coloring, @out_right) == (if knot.swaps { left } else { right })
    and @wanted.has(if knot.shows_left { left } else { right })
}

pub spec fn Network.is_tied_with(self, plan: Plan, coloring: [Color]) -> Bool {
  (every position, color in plan.start { color == color_of(coloring, position) })
    and plan.knots.size == @junctions.size
    and every step, junction in @junctions { junction.is_tied_with(plan.knots[step], coloring) }
}

// Reads the starting order and the knots off a coloring of the motif's network.
pub fn Network.plan(self, motif: Motif, coloring: [Color]) -> Plan {
  claim result.start.size == motif.strings
  claim if @is_colored_by(coloring) { @is_tied_with(result, coloring) }

  var knots = List<Knot>()
  for step, junction in @junctions {
    is_on_left = 2 * (motif.cells[step % motif.cells.size].left + 1) <= motif.strings
    knots.push(junction.knot(coloring, is_on_left))
  }

  Plan { start: copy coloring[..motif.strings], knots }
}

// Where several knots would do, this picks the plain one that points to the middle of the band, as
// in a chevron.
fn Junction.knot(self, coloring: [Color], is_on_left: Bool) -> Knot {
  (left, right) = (coloring[@in_left], coloring[@in_right])
  shows_left = @wanted.has(left) and (is_on_left or not @wanted.has(right))
  if @swaps(coloring) {
    if shows_left { :forward } else { :backward }
  } else {
    if shows_left { :forward_backward } else { :backward_forward }
  }
}
