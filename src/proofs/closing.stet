// Why a coloring of a looped network is a chart. Tie the knots that are read off it, and each
// string has the color of the segment that it's in. The last segments are the first, so the colors
// return.
import ../bracelet/color { Color }
import ../bracelet/motif { Motif }
import ../bracelet/plan { Plan, cell_at, color_at, follows, is_as_drawn, repeats }
import ../search/network { Network, color_of, looped_segment_at }

pub proof fn colored_loop_is_a_chart(
  network: Network,
  motif: Motif,
  coloring: [Color],
  plan: Plan,
) {
  require network.is_loop_of(motif), network.is_tied_with(plan, coloring)
  require plan.start.size == motif.strings
  claim follows(motif, plan) and repeats(motif, plan)

  prove every step in 0..plan.knots.size { is_as_drawn(motif, plan, step) } by {
    string_has_its_segments_color(network, motif, coloring, plan, step, cell_at(motif, step).left)
    string_has_its_segments_color(
      network,
      motif,
      coloring,
      plan,
      step,
      cell_at(motif, step).left + 1,
    )
  }

  prove every position in 0..motif.strings {
    color_at(motif, plan, plan.knots.size, position) == plan.start[position]
  } by {
    string_has_its_segments_color(network, motif, coloring, plan, plan.knots.size, position)
  }
}

proof fn string_has_its_segments_color(
  network: Network,
  motif: Motif,
  coloring: [Color],
  plan: Plan,
  steps: Int,
  position: Int,
) {
  require network.is_loop_of(motif), network.is_tied_with(plan, coloring)
  require plan.start.size == motif.strings,
    0 <= steps <= plan.knots.size,
    0 <= position < motif.strings
  claim color_at(motif, plan, steps, position)
    == color_of(coloring, looped_segment_at(motif, plan.knots.size, steps, position))

  if steps > 0 {
    left = cell_at(motif, steps - 1).left
    string_has_its_segments_color(network, motif, coloring, plan, steps - 1, position)
    string_has_its_segments_color(network, motif, coloring, plan, steps - 1, left)
    string_has_its_segments_color(network, motif, coloring, plan, steps - 1, left + 1)
  }
}
