import ../formats/motif_file
import ./color

// Checks a plan that's written as its starting letters and its knots' codes.
fn chart_of(rows: Str, start: Str, codes: Str) -> Chart? {
  plan = Plan {
    start: start.char_list().map(letter => color.from_letter(letter) else panic("not a letter")),
    knots: codes.words().map(code => {
      Knot.all.first_where(knot => knot.code == code) else panic("not a knot")
    }),
  }

  Chart.of(motif_file.parse(rows).motif, plan)
}

const chevron = "R R\n R\nB B\n B"

test "the chevron that every camper knows is a chart" {
  chart = chart_of(chevron, "RBBR", "F B F  F B F") else panic("refused")
  expect chart.ties.map(tie => "{color.letter(tie.shown())}").join("") == "RRRBBB"
  expect chart.ties.map(tie => tie.row) == [0, 0, 1, 2, 2, 3]
  expect chart.copies() == 1 and chart.rows() == 4
}

test "knots that turn back leave their strings in place" {
  expect chart_of("R Y\n B", "RBGY", "FB BF FB") is not none
  expect chart_of("R Y\n G", "RBGY", "FB BF BF") is not none
  expect chart_of("R Y\n G", "RBGY", "FB BF FB") is none
}

test "a knot can't show a color that doesn't enter it" {
  expect chart_of("R R\n B", "RRRR", "F F {each(Knot.all).code}") is none
}

test "a chart goes on until the colors are back in their starting order" {
  expect chart_of("R\n .", "RBG", "FB F") is none
  chart = chart_of("R\n .", "RBG", "FB F FB F") else panic("refused")
  expect chart.copies() == 2 and chart.ties.map(tie => tie.row) == [0, 1, 2, 3]
}

test "a plan needs every string, and whole copies of the motif" {
  expect chart_of("R R\n R", each("RRR", "RRRRR"), "F F F") is none
  expect chart_of("R R\n R", "RRRR", each("", "F F", "F F F F")) is none
}
