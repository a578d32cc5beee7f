// Why a band's puzzle with no solution rules out every chart. Tie a chart of a changed motif over
// and over, and set each slot to the color that it then has: that's a solution.
part of puzzle

spec fn Slots.number(self, slot: Int, index: Int) -> Int { slot * @colors.size + index }

spec fn Slots.is_set(self, slot: Int, index: Int, values: [Bool]) -> Bool {
  values.get(@number(slot, index)) else false
}

spec fn Slots.are_colored(self, original: Original, values: [Bool]) -> Bool {
  every at, cell in original.motif.cells {
    if cell.color is some(drawn) {
      any index in 0..@colors.size {
        @is_set(at, index, values)
          and (not original.kept.has(drawn) or @colors.find(drawn) == index)
      }
    }
  }
}

spec fn Slots.are_mirrored(self, motif: Motif, values: [Bool]) -> Bool {
  every at, cell in motif.cells {
    every twin, other in motif.cells {
      every index in 0..@colors.size {
        if cell.faces(other, motif.strings) {
          @is_set(at, index, values) == @is_set(twin, index, values)
        }
      }
    }
  }
}

spec fn Slots.has_at_most_one(self, slot: Int, values: [Bool]) -> Bool {
  every later in 0..@colors.size {
    every earlier in 0..later {
      not (@is_set(slot, earlier, values) and @is_set(slot, later, values))
    }
  }
}

// How many of two segments have the color at this index.
spec fn Slots.strings(self, left: Int, right: Int, index: Int, values: [Bool]) -> Int {
  Int(@is_set(@cells + left, index, values)) + Int(@is_set(@cells + right, index, values))
}

spec fn Slots.make_a_knot(self, cell: Int, junction: Junction, values: [Bool]) -> Bool {
  every index in 0..@colors.size {
    entering = @strings(junction.in_left, junction.in_right, index, values)
    entering == @strings(junction.out_left, junction.out_right, index, values)
      and entering >= Int(@is_set(cell, index, values))
  }
}

// All that a new puzzle demands.
spec fn Slots.obey(self, original: Original, network: Network, values: [Bool]) -> Bool {
  @are_colored(original, values)
    and (not original.stays_mirrored or @are_mirrored(original.motif, values))
    and (every slot in 0..@cells + @segments { @has_at_most_one(slot, values) })
    and every step, junction in network.junctions {
      @make_a_knot(step % original.motif.cells.size, junction, values)
    }
}

spec fn Slots.says_it_differs(self, literal: Literal, at: Int, drawn: Color?) -> Bool {
  index = (if drawn is some(color) { @colors.find(color) } else { 0 }) else return false
  index < @colors.size
    and literal.variable == @number(at, index)
    and literal.value == (drawn is none)
}

spec fn Slots.are_for(self, motif: Motif, network: Network) -> Bool {
  @cells == motif.cells.size and @segments == network.segments and every cell in motif.cells {
    if cell.color is some(drawn) { @colors.has(drawn) }
  }
}

spec fn Slots.are_counted_by(self, inputs: [Literal], motif: Motif) -> Bool {
  inputs.size == motif.cells.size
    and every at, input in inputs { @says_it_differs(input, at, motif.color_of(at)) }
}

pub spec fn Puzzle.is_new(self, original: Original, network: Network) -> Bool {
  @slots.are_for(original.motif, network)
    and @slots.are_counted_by(@changes.inputs, original.motif)
    and @changes.is_unused()
    and @sat.formula.variables == (@slots.cells + @slots.segments) * @slots.colors.size
    and every values: [Bool] {
      if @slots.obey(original, network, values) { @sat.allows(values) }
    }
}

// By the counter that was added to it, each solution of the puzzle has at least `limit` changes.
pub spec fn Puzzle.is_refuted(self, counter: Counter, limit: Int) -> Bool {
  counter.inputs == @changes.inputs
    and counter.starts_at(@sat.formula.variables)
    and counter.size() <= u32.max_value()  // Values are a list, which can't be just any size.
    and every values: [Bool] {
      if @sat.allows(values) and counter.is_right(values) {
        held(counter.inputs, counter.inputs.size, values) >= limit
      }
    }
}

// The index of the color that a slot has, when this chart is tied.
spec fn Slots.content(self, slot: Int, other: Motif, plan: Plan) -> Int? {
  color = if slot < @cells {
    try other.color_of(slot)
  } else {
    segment_color(other, plan, slot - @cells)
  }

  @colors.find(color)
}

spec fn Slots.describe(self, other: Motif, plan: Plan, values: [Bool]) -> Bool {
  every slot in 0..@cells + @segments {
    every index in 0..@colors.size {
      @is_set(slot, index, values) == (@content(slot, other, plan) == index)
    }
  }
}

spec fn Slots.values_of(self, other: Motif, plan: Plan) -> [Bool] {
  range_list(0, (@cells + @segments) * @colors.size)
    .map(number => @content(number / @colors.size, other, plan) == number % @colors.size)
}

proof fn values_describe_the_chart(slots: Slots, other: Motif, plan: Plan, counter: Counter) {
  spec values = counter.completed(slots.values_of(other, plan))
  claim slots.describe(other, plan, values)
}

proof fn same_segment(motif: Motif, other: Motif, steps: Int, position: Int) {
  require other.has_layout_of(motif)
  claim segment_at(other, steps, position) == segment_at(motif, steps, position)

  if steps > 0 { same_segment(motif, other, steps - 1, position) }
}

proof fn chart_makes_the_knot(
  slots: Slots,
  motif: Motif,
  band: Network,
  other: Motif,
  plan: Plan,
  values: [Bool],
  step: Int,
) {
  require slots.are_for(motif, band), band.is_band_of(motif), other.has_layout_of(motif)
  require follows(other, plan), repeats(other, plan), slots.describe(other, plan, values)
  require 0 <= step < band.junctions.size
  claim slots.make_a_knot(step % motif.cells.size, band.junctions[step], values)

  left = cell_at(motif, step).left
  knot_passes_its_colors(other, plan, step)
  same_segment(motif, other, step, left)
  same_segment(motif, other, step, left + 1)
  same_segment(motif, other, step + 1, left)
  same_segment(motif, other, step + 1, left + 1)
}

proof fn chart_colors_the_cells(
  slots: Slots,
  original: Original,
  band: Network,
  other: Motif,
  plan: Plan,
  values: [Bool],
) {
  require slots.are_for(original.motif, band), original.may_become(other)
  require slots.describe(other, plan, values)
  claim slots.are_colored(original, values)

  prove every at, cell in original.motif.cells {
    if cell.color is not none {
      slots.content(at, other, plan) is some(index)
        and 0 <= index < slots.colors.size
        and slots.is_set(at, index, values)
    }
  }
}

proof fn chart_obeys(
  slots: Slots,
  original: Original,
  band: Network,
  other: Motif,
  plan: Plan,
  values: [Bool],
) {
  require slots.are_for(original.motif, band),
    band.is_band_of(original.motif),
    original.may_become(other)
  require follows(other, plan), repeats(other, plan), slots.describe(other, plan, values)
  claim slots.obey(original, band, values)

  chart_colors_the_cells(slots, original, band, other, plan, values)
  prove every step, junction in band.junctions {
    slots.make_a_knot(step % original.motif.cells.size, junction, values)
  } by {
    chart_makes_the_knot(slots, original.motif, band, other, plan, values, step)
  }
}

proof fn changes_are_counted(
  slots: Slots,
  original: Original,
  inputs: [Literal],
  other: Motif,
  plan: Plan,
  values: [Bool],
  end: Int,
) {
  require slots.are_counted_by(inputs, original.motif), original.may_become(other)
  require slots.describe(other, plan, values), end <= slots.cells == inputs.size
  claim held(inputs, end, values) == original.distance(other, end)

  if end > 0 {
    changes_are_counted(slots, original, inputs, other, plan, values, end - 1)
  }
}

proof fn chart_has_enough_changes(
  original: Original,
  band: Network,
  puzzle: Puzzle,
  counter: Counter,
  limit: Int,
  other: Motif,
  plan: Plan,
) {
  require band.is_band_of(original.motif),
    puzzle.is_new(original, band),
    puzzle.is_refuted(counter, limit)
  require original.may_become(other), follows(other, plan), repeats(other, plan)
  claim original.distance(other, other.cells.size) >= limit

  slots = puzzle.slots
  earlier = slots.values_of(other, plan)
  values = counter.completed(earlier)
  values_describe_the_chart(slots, other, plan, counter)
  chart_obeys(slots, original, band, other, plan, values)
  completing_is_right(counter, earlier)
  changes_are_counted(slots, original, counter.inputs, other, plan, values, other.cells.size)
}

proof fn refuted_band_rules_out_charts(
  original: Original,
  band: Network,
  puzzle: Puzzle,
  counter: Counter,
  limit: Int,
) {
  require band.is_band_of(original.motif),
    puzzle.is_new(original, band),
    puzzle.is_refuted(counter, limit)
  claim original.needs_at_least(limit)

  prove every other: Motif {
    every plan: Plan {
      if original.may_become(other) and follows(other, plan) and repeats(other, plan) {
        original.distance(other, other.cells.size) >= limit
      }
    }
  } by {
    chart_has_enough_changes(original, band, puzzle, counter, limit, other, plan)
  }
}
