// Why running out of orders rules out every chart. Tie a chart over and over, and the order of its
// strings is always among those that are left.
part of sieve

spec fn order_at(motif: Motif, plan: Plan, steps: Int) -> [Color] {
  range_list(0, motif.strings)
    .map(position => segment_color(motif, plan, segment_at(motif, steps, position)))
}

spec fn keeps_every_chart(left: Orders, motif: Motif, steps: Int) -> Bool {
  every plan: Plan {
    if follows(motif, plan) and repeats(motif, plan) { left.holds(order_at(motif, plan, steps)) }
  }
}

proof fn step_is_a_knot(motif: Motif, plan: Plan, step: Int) {
  require follows(motif, plan), repeats(motif, plan), step >= 0
  claim is_knot(cell_at(motif, step), order_at(motif, plan, step), order_at(motif, plan, step + 1))

  knot_passes_its_colors(motif, plan, step)
}

proof fn knot_keeps_every_chart(left: Orders, next: Orders, motif: Motif, copies: Size, at: Size) {
  spec step = copies * motif.cells.size + at

  require at < motif.cells.size, keeps_every_chart(left, motif, step)
  require next.follows_from(left, motif.cells[at])

  claim keeps_every_chart(next, motif, step + 1)

  prove every plan: Plan {
    if follows(motif, plan) and repeats(motif, plan) { next.holds(order_at(motif, plan, step + 1)) }
  } by {
    step_is_a_knot(motif, plan, step)
  }
}
