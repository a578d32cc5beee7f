import ../testing/samples { Band, Sample, attributes, integers }

// A sample's preview, and the band that it should show. `left` and `top` are the x of the first
// string and the y of the first row, as the first knot gives them.
data Preview { picture: Text, band: Band, left: Int, top: Int }

fn Preview.of(sample: Sample) -> Preview {
  chart = sample.chart()
  (picture, band) = (draw(chart, sample.palette(), "sample"), sample.band(chart))
  [x, y, _] = integers(attributes(picture, "place", "transform")[0]) else panic("no place")
  Preview { picture, band, left: x - 6 - 12 * band.moves[0].left, top: y }
}

fn Preview.rows(self) -> Int {
  attributes(@picture, "knot", "fill").size / @band.moves.size * @band.rows()
}

fn Preview.bottom(self) -> Int { @top + 12 * (@rows() - 1) }

// `numbers` are those of the strand's path.
data Strand { numbers: List<Int>, stroke: Text }

fn Preview.strands(self, class: Str) -> List<Strand> {
  (paths, strokes) = (attributes(@picture, class, "d"), attributes(@picture, class, "stroke"))
  List.filled_by(paths.size, at => Strand { numbers: integers(paths[at]), stroke: strokes[at] })
}

test "the band is the motif over and over, with no gap at the seams" {
  preview = Preview.of(each(samples.all()))
  (band, fills) = (preview.band, attributes(preview.picture, "knot", "fill"))
  expect fills.size % band.moves.size == 0
  expect preview.rows() >= 3 * band.rows() and preview.rows() >= 56

  places = attributes(preview.picture, "place", "transform").map(integers)
  for step, fill in fills {
    move = band.moves[step % band.moves.size]
    row = step / band.moves.size * band.rows() + move.row
    expect fill == band.shown[step % band.moves.size].fill
    expect places[step][..2] == [preview.left + 12 * move.left + 6, preview.top + 12 * row]
  }
}

// In SVG, a positive angle turns the knot's right end down.
test "each knot leans the way that its working string sets out" {
  preview = Preview.of(each(samples.all()))
  moves = preview.band.moves
  for step, place in attributes(preview.picture, "place", "transform") {
    expect integers(place)[2] == if moves[step % moves.size].works_from_left() { 45 } else { -45 }
  }
}

test "each edge shows the string that's there, all the way from one loose end to the other" {
  sample = each(samples.all())
  preview = Preview.of(sample)
  var pieces = Map<(Int, Int), List<Text>>()  // By x, and by the y of the row above.
  for edge in preview.strands("edge") {
    [x, from, to] = edge.numbers else panic("an edge runs straight down")
    for y in from..to by 12 { pieces.get_or_insert((x, y), []).push(edge.stroke) }
  }

  for position in [0, sample.strings - 1] {
    for row in 0..preview.rows() - 1 {
      yarn = preview.band.orders[row % preview.band.rows() + 1][position]
      place = (preview.left + 12 * position, preview.top + 12 * row)
      expect pieces.get(place) is some(strokes) and strokes == [yarn.fill]
    }
  }

  expect pieces.size == 2 * (preview.rows() - 1)
}

test "each string leaves both ends of the band in its own color, and stays in the picture" {
  sample = each(samples.all())
  preview = Preview.of(sample)
  (width, height) = samples.size(preview.picture)
  ends = preview.strands("loose-end")
  expect ends.size == 2 * sample.strings
  for at, end in ends {
    (position, is_at_top) = (at % sample.strings, at < sample.strings)
    [x, y, .., tip_y] = end.numbers else panic("not a path")
    expect end.stroke == preview.band.orders[0][position].fill
    expect (x, y)
      == (preview.left + 12 * position, if is_at_top { preview.top } else { preview.bottom() })
    expect if is_at_top { tip_y < y } else { tip_y > y }
    for point in end.numbers.chunks(2) {
      expect 12 < point[0] < width - 12 and 12 < point[1] < height - 12
    }
  }

  expect Set.of(preview.strands("binding").map(wrap => wrap.stroke)).keys() == [ends[0].stroke]
}
