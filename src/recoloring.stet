// The changes that may be made to a drawing, and which of them look like mistakes.
import ./color { Color }
import ./color_set { ColorSet }
import ./motif { Motif }

// A drawing, and the colors whose knots mustn't change.
pub data Original { motif: Motif, kept: ColorSet }

// The cell at this index takes this color.
pub data Change { at: Size, color: Color }

// Returns every change that's allowed, in reading order and then by the alphabet.
pub fn Original.possible_changes(self) -> List<Change> {
  colors = @motif.colors().sorted()
  var changes = List<Change>()
  for at, cell in @motif.cells {
    drawn = cell.color else continue
    if @kept.has(drawn) { continue }
    for color in colors {
      if color != drawn { changes.push(Change { at, color }) }
    }
  }

  changes
}

pub fn Original.changed(self, changes: [Change]) -> Motif {
  var colors = @motif.cells.map(cell => cell.color)
  for change in changes { colors[change.at] = change.color }
  @motif.with_colors(colors)
}

// A stray's new color is on none of the knots that touch it in the drawing.
pub fn Original.is_stray(self, change: Change) -> Bool {
  not @motif.touching(change.at).any(cell => cell.color == change.color)
}
