import ../testing/samples { Move, Yarn }

// Ties the bracelet as a reader would, from nothing but the text.
test "following the steps ties the motif, and brings the strings back" {
  sample = each(samples.all())
  chart = sample.chart()
  lines = write(chart, sample.palette()).lines()
  start = lines[2].trim_prefix("Start, from the left:").words().map(word => {
    [letter] = word.char_list() else panic("not a letter")
    Yarn.of(letter)
  })

  var moves = List<Move>()
  for line in lines.filter(line => line.starts_with("Row")) {
    (label, some(codes)) = line.cut_text(":  ") else panic("a row has a label")
    number = label.trim_prefix("Row").trim().to_int() else panic("a row has a number")

    // An indent can only be seen if the labels are all as wide.
    expect label.size == lines[4].find(':')
    var left = if codes.starts_with(" ") { 1 } else { 0 }
    for code in codes.words() {
      moves.push(Move { row: number - 1, left, code })
      left += 2
    }
  }

  band = samples.tie(start, moves)
  sample.expect_tied_by(band)
  expect band == sample.band(chart)
}

test "the heading counts the strings, the rows and the strings of each color" {
  sample = each(samples.all())
  chart = sample.chart()
  (lines, band) = (write(chart, sample.palette()).lines(), sample.band(chart))
  copies = band.rows() / sample.rows.size
  times = if copies > 1 { " (the motif {copies} times)" } else { "" }
  expect lines[0] == "{sample.strings} strings, repeating every {band.rows()} rows{times}"
  expect lines[1] == "Strings: {band.supplies().join(", ")}"
}
