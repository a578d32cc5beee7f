// Why a band with no coloring rules out every chart. Tie a chart over and over, and note the color
// of each segment: that's a coloring of the band, however long the band or the chart is.
import ../bracelet/color { Color }
import ../bracelet/color_set { ColorSet }
import ../bracelet/motif { Motif }
import ../bracelet/plan { Plan, cell_at, color_at, follows, is_as_drawn, repeats }
import ../search/network { Network, color_of, segment_at }

// No starting order and no knots, however many, show the motif and bring the colors back.
pub spec fn has_no_chart(motif: Motif) -> Bool {
  every plan: Plan { not (follows(motif, plan) and repeats(motif, plan)) }
}

pub proof fn uncolorable_band_has_no_chart(band: Network, motif: Motif) {
  require band.is_band_of(motif), every coloring: [Color] { not band.accepts(coloring) }
  claim has_no_chart(motif)

  prove every plan: Plan { not (follows(motif, plan) and repeats(motif, plan)) } by {
    chart_colors_band(band, motif, plan)
  }
}

// The step of the plan that's being tied, when it's repeated without end.
spec fn wrapped(plan: Plan, step: Int) -> Int {
  claim 0 <= result and (result < plan.knots.size or result == 0)

  if step <= 0 { return 0 }
  next = wrapped(plan, step - 1) + 1
  if next >= plan.knots.size { 0 } else { next }
}

proof fn same_cell(motif: Motif, plan: Plan, step: Int) {
  require step >= 0, plan.knots.size > 0, plan.knots.size % motif.cells.size == 0
  claim wrapped(plan, step) % motif.cells.size == step % motif.cells.size

  if step > 0 { same_cell(motif, plan, step - 1) }
}

// A string in a color that the band doesn't have is dyed in one that it does.
spec fn dyed(colors: ColorSet, color: Color) -> Color {
  if colors.has(color) { color } else { colors.first() else 0 }
}

pub spec fn segment_color(motif: Motif, plan: Plan, segment: Int) -> Color {
  if segment < motif.strings { return color_at(motif, plan, 0, segment) }
  (step, side) = ((segment - motif.strings) / 2, (segment - motif.strings) % 2)
  color_at(motif, plan, wrapped(plan, step + 1), cell_at(motif, step).left + side)
}

// Going back to the top of the chart changes no string's color.
proof fn seam_is_invisible(motif: Motif, plan: Plan, step: Int, position: Int) {
  require follows(motif, plan), repeats(motif, plan), step >= 0, 0 <= position < motif.strings
  claim color_at(motif, plan, wrapped(plan, step + 1), position)
    == color_at(motif, plan, wrapped(plan, step) + 1, position)
}

proof fn segment_has_its_strings_color(motif: Motif, plan: Plan, step: Int, position: Int) {
  require follows(motif, plan), repeats(motif, plan), step >= 0, 0 <= position < motif.strings
  claim segment_color(motif, plan, segment_at(motif, step, position))
    == color_at(motif, plan, wrapped(plan, step), position)

  if step > 0 {
    segment_has_its_strings_color(motif, plan, step - 1, position)
    seam_is_invisible(motif, plan, step - 1, position)
    same_cell(motif, plan, step - 1)
  }
}

spec fn coloring_of(band: Network, motif: Motif, plan: Plan) -> [Color] {
  claim result.size == band.segments
  claim every segment in 0..band.segments {
    color_of(result, segment) == dyed(band.colors, segment_color(motif, plan, segment))
  }

  range_list(0, band.segments)
    .map(segment => dyed(band.colors, segment_color(motif, plan, segment)))
}

proof fn knot_fits(band: Network, motif: Motif, plan: Plan, step: Int) {
  require band.is_band_of(motif), follows(motif, plan), repeats(motif, plan)
  require 0 <= step < band.junctions.size
  claim band.junctions[step].fits(coloring_of(band, motif, plan))

  left = cell_at(motif, step).left
  same_cell(motif, plan, step)
  prove is_as_drawn(motif, plan, wrapped(plan, step))

  // The two segments that enter the knot, and the two that leave it, have their strings' colors.
  segment_has_its_strings_color(motif, plan, step, left)
  segment_has_its_strings_color(motif, plan, step, left + 1)
  segment_has_its_strings_color(motif, plan, step + 1, left)
  segment_has_its_strings_color(motif, plan, step + 1, left + 1)
  seam_is_invisible(motif, plan, step, left)
  seam_is_invisible(motif, plan, step, left + 1)
}

proof fn chart_colors_band(band: Network, motif: Motif, plan: Plan) {
  require band.is_band_of(motif), follows(motif, plan), repeats(motif, plan)
  claim band.accepts(coloring_of(band, motif, plan))

  prove every step in 0..band.junctions.size {
    band.junctions[step].fits(coloring_of(band, motif, plan))
  } by {
    knot_fits(band, motif, plan, step)
  }
}

// When a chart is tied over and over, each knot lets out the colors that enter it, and one of them
// is the one that was drawn.
pub proof fn knot_passes_its_colors(motif: Motif, plan: Plan, step: Int) {
  require follows(motif, plan), repeats(motif, plan), step >= 0

  spec cell = cell_at(motif, step)
  spec left = segment_color(motif, plan, segment_at(motif, step, cell.left))
  spec right = segment_color(motif, plan, segment_at(motif, step, cell.left + 1))
  spec out_left = segment_color(motif, plan, segment_at(motif, step + 1, cell.left))
  spec out_right = segment_color(motif, plan, segment_at(motif, step + 1, cell.left + 1))
  claim (out_left == left and out_right == right) or (out_left == right and out_right == left)
  claim cell.color is none or cell.color == left or cell.color == right

  same_cell(motif, plan, step)
  prove is_as_drawn(motif, plan, wrapped(plan, step))

  // Each of the knot's four segments has its string's color.
  segment_has_its_strings_color(motif, plan, step, cell.left)
  segment_has_its_strings_color(motif, plan, step, cell.left + 1)
  segment_has_its_strings_color(motif, plan, step + 1, cell.left)
  segment_has_its_strings_color(motif, plan, step + 1, cell.left + 1)
  seam_is_invisible(motif, plan, step, cell.left)
  seam_is_invisible(motif, plan, step, cell.left + 1)
}
