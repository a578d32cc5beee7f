import ../testing/samples { Move, Sample, Yarn, attributes, integers, numbers }

// `y` is the middle of the line.
data Label { x: Int, y: Int, text: Text }

fn labels(picture: Str) -> List<Label> {
  picture.lines().filter(line => line.starts_with("<text")).map(line => {
    [x, y, size, ..] = integers(line) else panic("a label has a place and a size")
    Label { x, y: y - size * 36 / 100, text: (line.cut('>').1 else "").trim_suffix("</text>") }
  })
}

// What's written to the right of a symbol in the key.
fn words_beside(picture: Str, x: Int, y: Int) -> List<Text> {
  labels(picture).filter(label => label.y == y and x < label.x < x + 36).map(label => label.text)
}

// A knot with the arrow that's on it, or a bead with the letter that's on it.
data Symbol { x: Int, y: Int, fill: Text, code: Text }

// An arrow starts on the working string's side, and its head is on the side where that ends up.
fn arrow_code(path: Str) -> Text {
  (line, head) = path.cut_last('M')
  [from_x, from_y, .., to_x, to_y] = integers(line) else panic("not a line")
  [tip_x, _, tip_y, _] = integers(head else "") else panic("not a head")
  expect from_y < to_y and (tip_x, tip_y) == (to_x, to_y)
  match (from_x < 0, to_x < 0) {
    (true, false) => "F"
    (false, true) => "B"
    (true, true) => "FB"
    (false, false) => "BF"
  }
}

// The last four are in the key.
fn knots(picture: Str) -> List<Symbol> {
  (xs, ys) = (numbers(picture, "knot", "cx"), numbers(picture, "knot", "cy"))
  (fills, arrows) = (attributes(picture, "knot", "fill"), attributes(picture, "arrow", "d"))
  places = attributes(picture, "arrow", "transform").map(integers)
  List.filled_by(xs.size, at => {
    expect places[at] == [xs[at], ys[at]]
    Symbol { x: xs[at], y: ys[at], fill: fills[at], code: arrow_code(arrows[at]) }
  })
}

// Each string has one at the top and one at the bottom, and the rest are in the key.
fn beads(picture: Str) -> List<Symbol> {
  (xs, ys) = (numbers(picture, "bead", "x"), numbers(picture, "bead", "y"))
  (fills, written) = (attributes(picture, "bead", "fill"), labels(picture))
  List.filled_by(xs.size, at => {
    (x, y) = (xs[at] + 12, ys[at] + 12)
    letter = written.first_where(label => (label.x, label.y) == (x, y)) else panic("no letter")
    Symbol { x, y, fill: fills[at], code: letter.text }
  })
}

fn Symbol.yarn(self) -> Yarn {
  yarn = Yarn.of(@code.char_list()[0])
  expect @fill == yarn.fill
  yarn
}

fn picture_of(sample: Sample) -> Text { draw(sample.chart(), sample.palette(), "sample") }

// Ties the bracelet as a reader would, from nothing but the beads, the row numbers and the arrows.
test "following the picture ties the motif, and brings the strings back" {
  sample = each(samples.all())
  picture = picture_of(sample)
  (all_beads, all_knots, written) = (beads(picture), knots(picture), labels(picture))
  tops = List.filled_by(sample.strings, position => all_beads[2 * position])
  tied = all_knots[..all_knots.size - 4]
  moves = tied.map(knot => {
    [before, after] = written.filter(label => label.y == knot.y) else panic("no row numbers")
    expect before.text == after.text and before.x < tops[0].x and after.x > tops[tops.size - 1].x
    number = before.text.to_int() else panic("not a number")
    left = tops.find_where(top => top.x == knot.x - 18) else panic("not between two strings")
    expect knot.y == tops[0].y + 18 + 36 * number
    Move { row: number - 1, left, code: knot.code }
  })

  band = samples.tie(tops.map(top => top.yarn()), moves)
  sample.expect_tied_by(band)
  expect band == sample.band(sample.chart())
  expect tied.map(knot => knot.fill) == band.shown.map(yarn => Text(yarn.fill))
  for position, top in tops {
    expect (top.x, top.y) == (tops[0].x + 36 * position, tops[0].y)
    expect all_beads[2 * position + 1] == Symbol { ..top, y: tied[tied.size - 1].y + 54 }
  }
}

test "each string runs unbroken from bead to bead, in the color that it has there" {
  sample = each(samples.all())
  (picture, band) = (picture_of(sample), sample.band(sample.chart()))
  (all_beads, tied) = (beads(picture), knots(picture))
  (paths, strokes) = (attributes(picture, "string", "d"), attributes(picture, "string", "stroke"))
  expect paths.size == 2 * band.moves.size + sample.strings

  // How the next piece at each position has to begin.
  var heads = List.filled_by(sample.strings, at => Text("M{all_beads[2 * at].x} {all_beads[0].y}"))
  for step, move in band.moves {
    (x, y) = (tied[step].x, tied[step].y)
    for side in 0..2 {
      expect paths[2 * step + side] == "{heads[move.left + side]}V{y - 18}L{x} {y}"
      expect strokes[2 * step + side] == band.orders[move.row][move.left + side].fill
      heads[move.left + side] = "M{x} {y}L{all_beads[2 * (move.left + side)].x} {y + 18}"
    }
  }

  expect paths.last_items(heads.size) == heads.map(head => Text("{head}V{all_beads[1].y}"))
  expect strokes.last_items(heads.size) == band.orders[band.rows()].map(yarn => Text(yarn.fill))
}

test "each arrow in the key stands beside the words for what it shows" {
  picture = picture_of(samples.chevron)
  key = knots(picture).last_items(4).map(knot => {
    Text("{knot.code} | {words_beside(picture, knot.x, knot.y).join(" | ")}")
  })

  expect key == [
    "F | F: the left string knots twice and ends on the right",
    "B | B: the right string knots twice and ends on the left",
    "FB | FB: the left string knots forward, then back, and stays left",
    "BF | BF: the right string knots backward, then forward, and stays right",
  ]
}

test "the key says how many strings of each color to cut, beside a bead of that color" {
  sample = each(samples.all())
  picture = picture_of(sample)
  key = beads(picture)[2 * sample.strings..]
  supplies = sample.band(sample.chart()).supplies()
  expect key.size == supplies.size
  for at, bead in key {
    expect words_beside(picture, bead.x, bead.y) == [supplies[at]]
    expect supplies[at].starts_with("{bead.yarn().letter}:")
  }
}

test "nothing is cut off, and no symbol covers another" {
  wide = Sample { strings: 31, rows: ["R".repeat(15), "R".repeat(15)] }
  picture = picture_of(each(samples.all() + [wide]))
  (width, height) = samples.size(picture)
  symbols = knots(picture) + beads(picture)
  for label in labels(picture) {
    expect 12 <= label.x <= width - 12 and 12 <= label.y <= height - 12
  }

  for at, symbol in symbols {
    expect 16 <= symbol.x <= width - 16 and 16 <= symbol.y <= height - 16
    expect symbols[..at].all(
      other => max((other.x - symbol.x).abs(), (other.y - symbol.y).abs()) >= 32
    )
  }
}

test "the title is escaped" {
  expect draw(samples.chevron.chart(), Palette {}, "<b> & me")
    .contains(">&lt;b&gt; &amp; me</text>")
}
