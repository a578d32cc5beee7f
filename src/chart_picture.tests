import ./samples { attributes, numbers }

// Ties the bracelet as a reader would, from nothing but the beads and the arrows.
test "following the picture ties the motif, and brings the strings back" {
  sample = each(samples.all())
  chart = sample.chart()
  picture = draw(chart, sample.palette(), "sample")
  (beads, bead_xs) = (attributes(picture, "bead", "fill"), numbers(picture, "bead", "x"))
  (fills, xs) = (attributes(picture, "knot", "fill"), numbers(picture, "knot", "cx"))
  (ys, arrows) = (numbers(picture, "knot", "cy"), attributes(picture, "arrow", "d"))
  (paths, strokes) = (attributes(picture, "string", "d"), attributes(picture, "string", "stroke"))
  wanted = sample.band(chart).shown.map(yarn => yarn.fill)

  var order = List.filled_by(chart.motif.strings, position => beads[2 * position])
  for step in 0..fills.size - 4 {  // The last four are in the key.
    left = (xs[step] - bead_xs[0] - 12) / 36
    for side in 0..2 {
      expect paths[2 * step + side].ends_with("L{xs[step]} {ys[step]}")
      expect strokes[2 * step + side] == order[left + side]
    }

    // An arrow starts on the working string's side, and has a corner if it turns back.
    working = if arrows[step].starts_with("M-") { left } else { left + 1 }
    expect fills[step] == order[working] and fills[step] == wanted[step]
    if arrows[step].count("L") == 1 { order.swap(left, left + 1) }
  }

  expect fills.size - 4 == wanted.size
  expect Set.of(ys).size - 4 == chart.rows()
  expect strokes.last_items(order.size) == order
  for position, fill in order {
    expect beads[2 * position] == fill and beads[2 * position + 1] == fill
  }
}

test "the title is escaped" {
  expect draw(samples.chevron.chart(), Palette {}, "<b> & me")
    .contains(">&lt;b&gt; &amp; me</text>")
}
