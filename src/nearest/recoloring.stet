// The changes that may be made to a drawing, and which of them look like mistakes.
import ../bracelet/color { Color }
import ../bracelet/color_set { ColorSet }
import ../bracelet/motif { Motif }
import ../proofs/soundness { has_no_chart }

// A drawing, the colors whose knots mustn't change, and whether it has to stay mirrored.
pub data Original { motif: Motif, kept: ColorSet, stays_mirrored: Bool = false }

// The cell at this index takes this color.
pub data Change { at: Size, color: Color }

// A knot that isn't a dot and isn't kept may take another color that the drawing's knots use.
pub spec fn Original.allows(self, at: Int, color: Color?) -> Bool {
  @motif.color_of(at) is some(drawn)
    and not @kept.has(drawn)
    and color is some(taken)
    and taken != drawn
    and any cell in @motif.cells { cell.color == taken }
}

pub spec fn Original.may_become(self, other: Motif) -> Bool {
  other.has_layout_of(@motif)
    and (not @stays_mirrored or other.is_mirrored())
    and every at in 0..other.cells.size {
      other.color_of(at) == @motif.color_of(at) or @allows(at, other.color_of(at))
    }
}

// How many of the first `end` knots are different in the other motif.
pub spec fn Original.distance(self, other: Motif, end: Int) -> Int {
  claim 0 <= result <= max(end, 0)

  if end <= 0 { return 0 }
  @distance(other, end - 1) + Int(other.color_of(end - 1) != @motif.color_of(end - 1))
}

// No motif that the drawing may become by fewer changes has a chart.
pub spec fn Original.needs_at_least(self, changes: Int) -> Bool {
  every other: Motif {
    if @may_become(other) and @distance(other, other.cells.size) < changes { has_no_chart(other) }
  }
}

// No motif that the drawing may become has a chart.
pub spec fn Original.is_hopeless(self) -> Bool {
  every other: Motif {
    if @may_become(other) { has_no_chart(other) }
  }
}

// Returns every change that's allowed, in reading order and then by the alphabet.
pub fn Original.possible_changes(self) -> List<Change> {
  colors = @motif.colors().sorted()
  var changes = List<Change>()
  for at, cell in @motif.cells {
    drawn = cell.color else continue
    if @kept.has(drawn) { continue }
    for color in colors {
      if color != drawn { changes.push(Change { at, color }) }
    }
  }

  changes
}

// The other motif is the drawing with exactly these changes, which are allowed and in reading
// order.
pub spec fn Original.becomes(self, other: Motif, changes: [Change]) -> Bool {
  other.has_layout_of(@motif)
    and (not @stays_mirrored or other.is_mirrored())
    and (every later in 1..changes.size { changes[later - 1].at < changes[later].at })
    and (every change in changes {
      @allows(change.at, change.color) and other.color_of(change.at) == change.color
    })
    and every at in 0..other.cells.size {
      other.color_of(at) == @motif.color_of(at) or any change in changes { change.at == at }
    }
}

// Checks the changes, which come from the unproved side of the search.
pub fn Original.changed(self, changes: [Change]) -> Motif {
  claim @becomes(result, changes) and @may_become(result)

  used = @motif.colors()
  var colors = @motif.cells.map(cell => cell.color)
  for done, change in changes {
    invariant every later in 1..done { changes[later - 1].at < changes[later].at }
    invariant every earlier in 0..done {
      changes[earlier].at <= changes[done - 1].at
        and @allows(changes[earlier].at, changes[earlier].color)
        and colors[changes[earlier].at] == changes[earlier].color
    }

    invariant every at, color in colors {
      color == @motif.color_of(at) or any earlier in 0..done { changes[earlier].at == at }
    }

    drawn = @motif.cells[change.at].color else panic("dots stay dots")
    if @kept.has(drawn) { panic("a kept knot was changed") }
    if change.color == drawn or not used.has(change.color) { panic("that's no color to change to") }
    if done > 0 and changes[done - 1].at >= change.at { panic("the changes are out of order") }
    colors[change.at] = change.color
  }

  other = @motif.with_colors(colors)
  if @stays_mirrored and other.first_lopsided_row() is not none { panic("twins change together") }
  other
}

// With no changes, it's still the drawing.
pub proof fn impossible_drawing_needs_a_change(original: Original) {
  require has_no_chart(original.motif)
  claim original.needs_at_least(1)

  prove every other: Motif {
    if original.may_become(other) and original.distance(other, other.cells.size) < 1 {
      other == original.motif
    }
  } by {
    no_distance_is_no_change(original, other, other.cells.size)
  }
}

proof fn no_distance_is_no_change(original: Original, other: Motif, end: Int) {
  require original.distance(other, end) == 0
  claim every at in 0..end { other.color_of(at) == original.motif.color_of(at) }

  if end > 0 { no_distance_is_no_change(original, other, end - 1) }
}

// A stray's new color is on none of the knots that touch it in the drawing.
pub fn Original.is_stray(self, change: Change) -> Bool {
  not @motif.touching(change.at).any(cell => cell.color == change.color)
}
