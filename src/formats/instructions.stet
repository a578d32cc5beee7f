// A chart in words, to follow without the picture.
import ../bracelet/chart { Chart }
import ../bracelet/color { Palette }
import ../bracelet/plan { Knot }

// Such as "8 strings, repeating every 16 rows (the motif 2 times)".
pub fn summary(chart: Chart) -> Text {
  size = "{chart.motif.strings} strings, repeating every {chart.rows()} rows"
  if chart.copies() == 1 { size } else { "{size} (the motif {chart.copies()} times)" }
}

// Each color that's needed, with how many strings of it, such as "R: 2 red".
pub fn supplies(chart: Chart, palette: Palette) -> List<(color.Color, Text)> {
  Set.of(chart.plan.start).keys().map(used => {
    count = chart.plan.start.count(other => other == used)
    (used, "{color.letter(used)}: {count} {palette.dye(used).name}")
  })
}

pub fn write(chart: Chart, palette: Palette) -> Text {
  var text = """
    {summary(chart)}
    Strings: {supplies(chart, palette).map(((_, supply)) => supply).join(", ")}
    Start, from the left: {chart.plan.start.map(start => "{color.letter(start)}").join(" ")}


    """

  // As in the motif, an indented row leaves out the first string.
  for ties in chart.ties.chunks_by(tie => tie.row) {
    codes = ties.map(tie => tie.knot.code.pad_end(4)).join("")
    text.add(
      "{row_label(ties[0].row, chart.rows())}{"  ".repeat(ties[0].left)}{codes.trim_end()}\n"
    )
  }

  text.add("\nAn indented row skips the first string. After the last row, go back to row 1.\n")
  for knot in Knot.all { text.add("{knot.code.pad_end(2)}  {how_to_tie(knot)}\n") }
  text
}

// The labels of all the rows have the same width.
pub fn row_label(row: Int, rows: Int) -> Text { "Row {"{row + 1}".pad_start("{rows}".size)}:  " }

pub table how_to_tie(knot: Knot) -> Str {
  :forward          => "the left string knots twice and ends on the right"
  :backward         => "the right string knots twice and ends on the left"
  :forward_backward => "the left string knots forward, then back, and stays left"
  :backward_forward => "the right string knots backward, then forward, and stays right"
}
