// Asks, as a formula, for changes to a drawing that let its network be colored.
//
// Each cell and each segment is a *slot*, which has a variable for each of the drawing's colors. A
// cell has one color, which all of its copies show. A segment may be left with none, if no knot
// needs its string to show, since the search is quicker when it needn't choose.
import arrays
import ./color { Color }
import ./counter { Counter }
import ./deadline { Deadline }
import ./formula { Literal }
import ./network { Junction, Network }
import ./recoloring { Change, Original }
import ./sat { Sat }

// What the changes have to be. A tie is only with changes that are as few as can be.
pub type Goal = fewer_than(Size) | win_tie(List<Change>)

// The goal that's next, once these changes have met this one.
pub fn Goal.beyond(self, changes: [Change]) -> Goal {
  match self {
    :fewer_than(_) => :fewer_than(changes.size)
    :win_tie(_) => :win_tie(changes)
  }
}

pub type Answer = solved(Solution) | unsolvable | out_of_time

// The coloring fits the network, once the drawing has these changes.
pub data Solution { changes: List<Change>, coloring: List<Color?> }

pub type Puzzle { original: Original, slots: Slots, sat: Sat, changes: Counter, strays: Counter }

// The network is a band or a loop of the drawing, and only its wiring is used. If time runs out,
// the puzzle is left unfinished, and `solve` gives no answer.
pub fn Puzzle.new(original: Original, network: Network, deadline: Deadline) -> Puzzle {
  cells = original.motif.cells
  slots = Slots { colors: original.motif.colors(), cells: cells.size, segments: network.segments }
  var sat = Sat(), changed = List<Literal>()
  for _ in 0..(slots.cells + slots.segments) * slots.colors.size { _ = sat.add_variable() }
  for at, cell in cells {
    drawn = cell.color else continue
    as_drawn = slots.has(at, drawn)
    sat.add(if original.kept.has(drawn) { [as_drawn] } else { slots.choices(at) })
    sat.prefer(as_drawn)
    changed.push(as_drawn.negated())
  }

  for slot in 0..slots.cells + slots.segments {
    if deadline.has_passed() { break }
    demand_at_most_one(edit sat, slots.choices(slot))
  }

  for step, junction in network.junctions {
    if deadline.has_passed() { break }
    demand_knot(edit sat, slots, step % cells.size, junction)
  }

  strays = original.possible_changes()
    .filter(change => original.is_stray(change))
    .map(change => slots.makes(change))
  Puzzle { original, slots, sat, changes: Counter(changed), strays: Counter(strays) }
}

fn demand_at_most_one(edit sat: Sat, literals: [Literal]) {
  for at, later in literals {
    for earlier in literals[..at] { sat.add([earlier.negated(), later.negated()]) }
  }
}

// Each color leaves the knot on as many strings as it enters on, and the cell's is among them.
fn demand_knot(edit sat: Sat, slots: Slots, cell: Size, junction: Junction) {
  for index in 0..slots.colors.size {
    [in_left, in_right, out_left, out_right] =
      arrays.map(junction.segments(), segment => slots.choice(slots.cells + segment, index))
    shown = slots.choice(cell, index)
    demand_flow(edit sat, shown, in_left, in_right, out_left, out_right)
    demand_flow(edit sat, shown, out_left, out_right, in_left, in_right)
  }
}

// The color is on at least as many of the far strings as of the near ones, and on one if it's
// shown.
fn demand_flow(
  edit sat: Sat,
  shown: Literal,
  near_left: Literal,
  near_right: Literal,
  far_left: Literal,
  far_right: Literal,
) {
  sat.add([shown.negated(), far_left, far_right])
  sat.add([near_left.negated(), far_left, far_right])
  sat.add([near_right.negated(), far_left, far_right])
  sat.add([near_left.negated(), near_right.negated(), far_left])
  sat.add([near_left.negated(), near_right.negated(), far_right])
}

// Returns true if no changes that meet the goal let this many copies be tied in a row.
pub fn is_out_of_reach(original: Original, goal: Goal, copies: Size, deadline: Deadline) -> Bool {
  band = Network.loose(original.motif, copies)
  var puzzle = Puzzle(original, band, deadline)
  puzzle.solve(goal, deadline) is :unsolvable
}

// Earlier goals still stand, so each has to ask for more than the last.
pub fn Puzzle.solve(edit self, goal: Goal, deadline: Deadline) -> Answer {
  match goal {
    :fewer_than(limit) => @changes.demand_fewer(edit @sat, limit, deadline)
    :win_tie(best) => @demand_to_win_tie(best, deadline)
  }

  match @sat.solve(deadline) {
    :satisfied(values) => :solved(Solution {
      changes: @original.possible_changes().filter(change => values[@slots.makes(change).variable]),
      coloring: List.filled_by(@slots.segments, at => @slots.color_in(values, @slots.cells + at)),
    })
    :unsatisfiable => :unsolvable
    :out_of_time => :out_of_time
  }
}

fn Puzzle.demand_to_win_tie(edit self, best: [Change], deadline: Deadline) {
  strays = best.count(change => @original.is_stray(change))
  @changes.demand_fewer(edit @sat, best.size + 1, deadline)
  @strays.demand_fewer(edit @sat, strays + 1, deadline)

  // With as many strays, the first change that's in only one of the two lists mustn't be in `best`.
  // So each of `best` stays, unless there's a new change before it, and there has to be a new one.
  var new_changes = List<Literal>()
  for change in @original.possible_changes() {
    if best.has(change) {
      unless = (copy new_changes) + [@slots.makes(change)]
      @strays.demand_fewer(edit @sat, strays, deadline, unless)
    } else {
      new_changes.push(@slots.makes(change))
    }
  }

  @strays.demand_fewer(edit @sat, strays, deadline, unless: new_changes)
}

// Numbers the variables. The cells' slots come first.
data Slots { colors: List<Color>, cells: Size, segments: Size }

// Says that the slot has the color at this index.
fn Slots.choice(self, slot: Size, index: Size) -> Literal {
  Literal { variable: u32(slot * @colors.size + index), value: true }
}

fn Slots.choices(self, slot: Size) -> List<Literal> {
  List.filled_by(@colors.size, index => @choice(slot, index))
}

fn Slots.has(self, slot: Size, color: Color) -> Literal {
  @choice(slot, @colors.find(color) else panic("it's one of the drawing's colors"))
}

fn Slots.makes(self, change: Change) -> Literal { @has(change.at, change.color) }

fn Slots.color_in(self, values: [Bool], slot: Size) -> Color? {
  @colors[try @choices(slot).find_where(choice => values[choice.variable])]
}
