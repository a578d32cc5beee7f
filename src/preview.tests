import ./samples { attributes }

test "the band is the motif over and over, with no gap at the seams" {
  sample = each(samples.all())
  chart = sample.chart()
  picture = draw(chart, sample.palette(), "sample")
  fills = attributes(picture, "knot", "fill")
  wanted = sample.band(chart).shown.map(yarn => yarn.fill)
  expect repeats(chart) >= 3 and fills.size == repeats(chart) * wanted.size

  places = attributes(picture, "place", "transform").map(place => {
    [x, y, _] =
      place.replace("translate(", "").replace(")", "").words().list() else panic("no place")
    (x.to_int() else panic("no x"), y.to_int() else panic("no y"))
  })

  cells = chart.motif.cells
  for step, fill in fills {
    cell = cells[step % cells.size]
    row = step / cells.size * chart.motif.rows + cell.row
    expect fill == wanted[step % wanted.size]
    expect places[step] == (places[0].0 + 12 * (cell.left - cells[0].left), places[0].1 + 12 * row)
  }
}
