// All that --nearest says of its outcome, before any steps.
import ../bracelet/color
import ../bracelet/color_set { ColorSet }
import ../bracelet/motif { Motif }
import ./nearest { Certainty, Outcome }

pub fn explain(drawing: Motif, kept: ColorSet, outcome: Outcome, time_limit: Duration) -> Text {
  remedy = outcome.remedy else return why_no_remedy(outcome.certainty, time_limit)
  count = remedy.changes.size.with_noun("knot", "knots")
  var text = "Impossible as drawn. Changed {count}, {how_few(outcome.certainty)}:\n"
  for change in remedy.changes {
    cell = drawing.cells[change.at]
    drawn = cell.color else panic("dots stay dots")
    text.add("Row {cell.row + 1}, knot {cell.left / 2 + 1}: ")
    text.add("{color.letter(drawn)} becomes {color.letter(change.color)}\n")
  }

  remaining = remedy.chart.motif.colors()
  for lost in drawing.colors().filter(drawn => not remaining.has(drawn)).sorted() {
    to_keep = kept.union(ColorSet.only(lost))
    text.add("No {color.letter(lost)} is left. Try --keep {to_keep.letters()}.\n")
  }

  text
}

table how_few(certainty: Certainty) -> Str {
  :certain             => "the fewest that will do"
  :certain_if_mirrored => "the fewest that keep it mirrored"
  :uncertain           => "but time ran out, so fewer may do"
}

fn why_no_remedy(certainty: Certainty, time_limit: Duration) -> Text {
  match certainty {
    :certain => "Impossible: with those knots kept, no recoloring makes this motif repeat.\n"
    :certain_if_mirrored =>
      "Impossible: with those knots kept, no mirrored recoloring makes this motif repeat.\n"
    :uncertain => "Out of time after {time_limit}. The motif is impossible as drawn, "
      + "but a near one may have a chart: try a longer --time.\n"
  }
}
