// Asks, as a formula, for changes to a drawing that let its network be colored.
//
// Each cell and each segment is a *slot*, which has a variable for each of the drawing's colors. A
// cell has one color, which all of its copies show. A segment may be left with none, if no knot
// needs its string to show, since the search is quicker when it needn't choose.
part proofs/puzzle

import ../bracelet/color { Color }
import ../bracelet/motif { Motif }
import ../bracelet/plan { Plan, cell_at, follows, repeats }
import ../deadline { Deadline }
import ../proofs/soundness { has_no_chart, knot_passes_its_colors, segment_color }
import ../search/network { Junction, Network, segment_at }
import ./recoloring { Change, Original }
import ./sat/counter { Counter, completing_is_right, held }
import ./sat/formula { Literal }
import ./sat/sat { Sat }

// What the changes have to be. A tie is only with changes that are as few as can be.
pub type Goal = fewer_than(Size) | win_tie(List<Change>)

// The goal that's next, once these changes have met this one.
pub fn Goal.beyond(self, changes: [Change]) -> Goal {
  match self {
    :fewer_than(_) => :fewer_than(changes.size)
    :win_tie(_) => :win_tie(changes)
  }
}

pub type Answer = solved(Solution) | unsolvable | out_of_time

// The coloring fits the network, once the drawing has these changes.
pub data Solution { changes: List<Change>, coloring: List<Color?> }

pub type Puzzle { original: Original, slots: Slots, sat: Sat, changes: Counter, strays: Counter }

// The network is a band or a loop of the drawing, and only its wiring is used. If time runs out,
// the puzzle is left unfinished, and `solve` gives no answer.
pub fn Puzzle.new(original: Original, network: Network, deadline: Deadline) -> Puzzle {
  claim result.is_new(original, network)

  cells = original.motif.cells
  slots = Slots { colors: original.motif.colors(), cells: cells.size, segments: network.segments }
  var sat = Sat()
  for _ in 0..slots.size() * slots.colors.size { _ = sat.add_variable() }
  demand_colors(edit sat, slots, original)
  if original.stays_mirrored { demand_twins_alike(edit sat, slots, original.motif) }
  for slot in 0..slots.size() {
    if deadline.has_passed() { break }
    demand_at_most_one(edit sat, slots, slot)
  }

  for step, junction in network.junctions {
    invariant every values: [Bool] {
      if slots.obey(original, network, values) { sat.allows(values) }
    }

    if deadline.has_passed() { break }
    demand_knot(edit sat, slots, step % cells.size, junction)
  }

  changed = List.filled_by(cells.size, at => slots.differs(at, cells[at].color))
  strays = original.possible_changes()
    .filter(change => original.is_stray(change))
    .map(change => slots.makes(change))
  Puzzle { original, slots, sat, changes: Counter(changed), strays: Counter(strays) }
}

// Each cell but a dot has a color, which is its own if it's kept.
fn demand_colors(edit sat: Sat, slots: Slots, original: Original) {
  claim sat.formula.variables == (old sat).formula.variables
  claim every values: [Bool] {
    if (old sat).allows(values) and slots.are_colored(original, values) { sat.allows(values) }
  }

  for at, cell in original.motif.cells {
    drawn = cell.color else continue
    as_drawn = slots.has(at, drawn)
    sat.add(if original.kept.has(drawn) { [as_drawn] } else { slots.choices(at) })
    sat.prefer(as_drawn)
  }
}

// Whatever color a cell has, its twin has too.
fn demand_twins_alike(edit sat: Sat, slots: Slots, motif: Motif) {
  claim sat.formula.variables == (old sat).formula.variables
  claim every values: [Bool] {
    if (old sat).allows(values) and slots.are_mirrored(motif, values) { sat.allows(values) }
  }

  for at in 0..motif.cells.size {
    twin = motif.twin(at)
    if twin == at { continue }
    for index in 0..slots.colors.size {
      sat.add([slots.choice(at, index).negated(), slots.choice(twin, index)])
    }
  }
}

fn demand_at_most_one(edit sat: Sat, slots: Slots, slot: Size) {
  claim sat.formula.variables == (old sat).formula.variables
  claim every values: [Bool] {
    if (old sat).allows(values) and slots.has_at_most_one(slot, values) { sat.allows(values) }
  }

  for later in 0..slots.colors.size {
    for earlier in 0..later {
      sat.add([slots.choice(slot, earlier).negated(), slots.choice(slot, later).negated()])
    }
  }
}

// Each color leaves the knot on as many strings as it enters on, and the cell's is among them.
fn demand_knot(edit sat: Sat, slots: Slots, cell: Size, junction: Junction) {
  claim sat.formula.variables == (old sat).formula.variables
  claim every values: [Bool] {
    if (old sat).allows(values) and slots.make_a_knot(cell, junction, values) { sat.allows(values) }
  }

  for index in 0..slots.colors.size {
    in_left = slots.choice(slots.cells + junction.in_left, index)
    in_right = slots.choice(slots.cells + junction.in_right, index)
    out_left = slots.choice(slots.cells + junction.out_left, index)
    out_right = slots.choice(slots.cells + junction.out_right, index)
    shown = slots.choice(cell, index)
    demand_flow(edit sat, shown, in_left, in_right, out_left, out_right)
    demand_flow(edit sat, shown, out_left, out_right, in_left, in_right)
  }
}

// The color is on at least as many of the far strings as of the near ones, and on one if it's
// shown.
fn demand_flow(
  edit sat: Sat,
  shown: Literal,
  near_left: Literal,
  near_right: Literal,
  far_left: Literal,
  far_right: Literal,
) {
  claim sat.formula.variables == (old sat).formula.variables
  claim every values: [Bool] {
    near = Int(near_left.holds(values)) + Int(near_right.holds(values))
    far = Int(far_left.holds(values)) + Int(far_right.holds(values))
    if (old sat).allows(values) and far >= near and far >= Int(shown.holds(values)) {
      sat.allows(values)
    }
  }

  sat.add([shown.negated(), far_left, far_right])
  sat.add([near_left.negated(), far_left, far_right])
  sat.add([near_right.negated(), far_left, far_right])
  sat.add([near_left.negated(), near_right.negated(), far_left])
  sat.add([near_left.negated(), near_right.negated(), far_right])
}

// Returns true if no changes that meet the goal let this many copies be tied in a row.
pub fn is_out_of_reach(original: Original, goal: Goal, copies: Size, deadline: Deadline) -> Bool {
  claim if result and goal is :fewer_than(limit) { original.needs_at_least(limit) }

  band = Network.loose(original.motif, copies)
  var puzzle = Puzzle(original, band, deadline)
  spec fresh = puzzle
  if puzzle.solve(goal, deadline) is not :unsolvable { return false }
  if goal is :fewer_than(limit) {
    proof refuted_band_rules_out_charts(original, band, fresh, puzzle.changes, limit)
  }

  true
}

// Earlier goals still stand, so each has to ask for more than the last.
pub fn Puzzle.solve(edit self, goal: Goal, deadline: Deadline) -> Answer {
  claim if result is :unsolvable and goal is :fewer_than(limit) and (old @changes).is_unused() {
    (old self).is_refuted(@changes, limit)
  }

  match goal {
    :fewer_than(limit) => @changes.demand_fewer(edit @sat, limit, deadline)
    :win_tie(best) => @demand_to_win_tie(best, deadline)
  }

  match @sat.solve(deadline) {
    :satisfied(values) => :solved(Solution {
      changes: @original.possible_changes().filter(change => values[@slots.makes(change).variable]),
      coloring: List.filled_by(@slots.segments, at => @slots.color_in(values, @slots.cells + at)),
    })
    :unsatisfiable => :unsolvable
    :out_of_time => :out_of_time
  }
}

fn Puzzle.demand_to_win_tie(edit self, best: [Change], deadline: Deadline) {
  strays = best.count(change => @original.is_stray(change))
  @changes.demand_fewer(edit @sat, best.size + 1, deadline)
  @strays.demand_fewer(edit @sat, strays + 1, deadline)

  // With as many strays, the first change that's in only one of the two lists mustn't be in `best`.
  // So each of `best` stays, unless there's a new change before it, and there has to be a new one.
  var new_changes = List<Literal>()
  for change in @original.possible_changes() {
    if best.has(change) {
      unless = (copy new_changes) + [@slots.makes(change)]
      @strays.demand_fewer(edit @sat, strays, deadline, unless)
    } else {
      new_changes.push(@slots.makes(change))
    }
  }

  @strays.demand_fewer(edit @sat, strays, deadline, unless: new_changes)
}

// Numbers the variables. The cells' slots come first.
data Slots { colors: List<Color>, cells: Size, segments: Size }

fn Slots.size(self) -> Int { @cells + @segments }

// Says that the slot has the color at this index.
fn Slots.choice(self, slot: Size, index: Size) -> Literal {
  claim result.variable == @number(slot, index) and result.value

  Literal { variable: u32(slot * @colors.size + index), value: true }
}

fn Slots.choices(self, slot: Size) -> List<Literal> {
  claim result.size == @colors.size
  claim every index, choice in result { choice.variable == @number(slot, index) and choice.value }

  List.filled_by(@colors.size, index => @choice(slot, index))
}

fn Slots.has(self, slot: Size, color: Color) -> Literal {
  @choice(slot, @colors.find(color) else panic("it's one of the drawing's colors"))
}

// Says that a cell isn't as it was drawn. Nothing ever makes a dot's slot take a color.
fn Slots.differs(self, at: Size, drawn: Color?) -> Literal {
  require not @colors.is_empty()
  claim @says_it_differs(result, at, drawn)

  if drawn is some(color) { @has(at, color).negated() } else { @choice(at, 0) }
}

fn Slots.makes(self, change: Change) -> Literal { @has(change.at, change.color) }

fn Slots.color_in(self, values: [Bool], slot: Size) -> Color? {
  @colors[try @choices(slot).find_where(choice => values[choice.variable])]
}
