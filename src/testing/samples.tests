// Motifs for the tests of the steps and the pictures, a model that ties them, and a way to read the
// pictures back.
import random
import ../bracelet/chart { Chart }
import ../bracelet/color { Palette }
import ../bracelet/motif { Motif }
import ../deadline { Deadline }
import ../formats/motif_file
import ../search/search

// Each row has a letter or a dot for each knot.
pub data Sample { strings: Int, is_indented: Bool = false, rows: List<Text> }

pub const chevron = Sample { strings: 6, rows: ["RYR", "RR", "BRB", "BB", "YBY", "YY"] }
const two_copies = Sample { strings: 6, rows: ["RBY", "YY", "BRB", "RR"] }

pub fn all() -> List<Sample> {
  var rng = random.new(0)
  var samples: List<Sample> = [
    chevron,
    two_copies,
    Sample { strings: 5, is_indented: true, rows: ["RB", "YY", "BR", "RY"] },
    Sample { strings: 8, rows: ["RYYB", "YYY"] },
    Sample { ..two_copies, rows: two_copies.rows + two_copies.rows + two_copies.rows },
    tied_at_random(edit rng, 4, false, 102),
  ]

  for strings in 3..=14 {
    for is_indented in [false, true] {
      samples.push(tied_at_random(edit rng, strings, is_indented, 2 + 2 * rng.below(8)))
    }
  }

  samples
}

// The second half makes the first half's swaps in reverse, which brings the strings back.
pub fn tied_at_random(
  edit rng: random.Rng,
  strings: Int,
  is_indented: Bool,
  rows: Int,
  colors: Str = "RYBG",
  has_dots: Bool = true,
) -> Sample {
  var sample = Sample { strings, is_indented, rows: [] }
  var order = List.filled_by(strings, _ => colors.char_list()[rng.below(colors.size)])
  swaps = List.filled_by(rows / 2, row => List.filled_by(strings, _ => row > 0 and rng.chance(0.7)))
  for row in 0..rows {
    var letters = ""
    for left in sample.first_string(row)..strings - 1 by 2 {
      is_dot = has_dots and row > 0 and rng.chance(0.15)
      letters.push_char(if is_dot { '.' } else { order[left + rng.below(2)] })
      if row != rows / 2 and swaps[min(row, rows - row)][left] { order.swap(left, left + 1) }
    }

    sample.rows.push(letters)
  }

  sample
}

pub fn Sample.first_string(self, row: Int) -> Int {
  (row + if @is_indented { 1 } else { 0 }) % 2
}

// The motif's file. G has a dye of its own, and the other letters keep theirs.
pub fn Sample.file(self) -> Text {
  var text = "G = #2f8f5b\n"
  for row, letters in @rows { text.add("{" ".repeat(@first_string(row))}{letters}\n") }
  text
}

pub table Yarn | letter: Char | dye: Str    | fill: Str {
  red          | 'R'          | "red"       | "#ff0000"
  yellow       | 'Y'          | "yellow"    | "#ffff00"
  blue         | 'B'          | "royalblue" | "#4169e1"
  green        | 'G'          | "#2f8f5b"   | "#2f8f5b"
}

pub fn Yarn.of(letter: Char) -> Yarn {
  Yarn.all.first_where(yarn => yarn.letter == letter) else panic("no sample has that letter")
}

pub fn Sample.motif(self) -> Motif { motif_file.parse(@file()).motif }

pub fn Sample.palette(self) -> Palette { motif_file.parse(@file()).palette }

pub fn Sample.chart(self) -> Chart {
  :found(chart) = search.find_chart(@motif(), Deadline.after(1s)) else panic("a sample has a chart")
  chart
}

// One knot to tie, as a reader learns of it.
pub data Move { row: Int, left: Int, code: Text }

pub fn Move.works_from_left(self) -> Bool { @code.starts_with("F") }

// A bracelet that was tied by hand. `orders` has the strings before each row, and after the last.
pub data Band { moves: List<Move>, shown: List<Yarn>, orders: List<List<Yarn>> }

// The model, which shares nothing with the program. The moves come row by row.
pub fn tie(start: [Yarn], moves: [Move]) -> Band {
  var band = Band { moves, shown: [], orders: [start] }, order = copy start
  for row in moves.chunks_by(move => move.row) {
    for move in row {
      band.shown.push(order[if move.works_from_left() { move.left } else { move.left + 1 }])
      if move.code.size == 1 { order.swap(move.left, move.left + 1) }
    }

    band.orders.push(order)
  }

  band
}

pub fn Band.rows(self) -> Int { @orders.size - 1 }

// Each color, from the left, with the number of strings to cut.
pub fn Band.supplies(self) -> List<Text> {
  var counts = Map<Yarn, Int>()
  for yarn in @orders[0] { counts.increment(yarn) }
  counts.map((yarn, count) => Text("{yarn.letter}: {count} {yarn.dye}"))
}

// Ties a chart's plan on the sample's own rows. The steps and both pictures have to show this band.
pub fn Sample.band(self, chart: Chart) -> Band {
  var moves = List<Move>(), row = 0
  while moves.size < chart.plan.knots.size {
    for left in @first_string(row)..@strings - 1 by 2 {
      moves.push(Move { row, left, code: chart.plan.knots[moves.size].code })
    }

    row += 1
  }

  tie(chart.plan.start.map(start => Yarn.of(color.letter(start))), moves)
}

// The band shows the motif in the motif's colors, and ends with the first copy that brings the
// strings back.
pub fn Sample.expect_tied_by(self, band: Band) {
  drawn = @rows.join("").char_list()
  expect band.orders[0].size == @strings and band.rows() % @rows.size == 0
  expect band.shown.size == band.rows() / @rows.size * drawn.size
  expect band.orders[0].all(yarn => drawn.has(yarn.letter))
  for step, yarn in band.shown { expect [yarn.letter, '.'].has(drawn[step % drawn.size]) }
  for row in @rows.size..=band.rows() by @rows.size {
    expect (band.orders[row] == band.orders[0]) == (row == band.rows())
  }
}

test "the samples have every kind of knot, row and count" {
  samples = all()
  bands = samples.map(sample => sample.band(sample.chart()))
  expect Set.of(bands.flat_map(band => band.moves.map(move => move.code))).size == 4
  expect samples.count(sample => sample.rows.any(row => row.has('.'))) >= 10
  expect bands.count(band => band.rows() >= 10) >= 10 and bands.any(band => band.rows() >= 100)
  expect any at, band in bands { band.rows() > samples[at].rows.size and band.rows() >= 10 }
  expect Set.of(bands.flat_map(band => band.supplies())).size >= 15
}

// One attribute of each element of a class. The pictures have an element on each line.
pub fn attributes(picture: Str, class: Str, name: Str) -> List<Text> {
  picture.lines()
    .filter(line => line.contains("class=\"{class}\""))
    .map(line => attribute(line, name))
}

fn attribute(element: Str, name: Str) -> Text {
  (_, some(rest)) = element.cut_text(" {name}=\"") else panic("no such attribute")
  rest.cut('"').0
}

pub fn numbers(picture: Str, class: Str, name: Str) -> List<Int> {
  attributes(picture, class, name).map(text => text.to_int() else panic("not a number"))
}

// The whole numbers in a path or a transform.
pub fn integers(text: Str) -> List<Int> {
  text.split_in(separators).filter_map(part => part.to_int())
}

const separators = ascii_set_where(byte => byte is not '0'..='9' | '-')

// The picture's width and height.
pub fn size(picture: Str) -> (Int, Int) {
  [_, _, width, height] = integers(attribute(picture, "viewBox")) else panic("no view box")
  (width, height)
}
