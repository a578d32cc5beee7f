import ./samples { Sample }

// Ties the bracelet as a reader would, from nothing but the text.
test "following the steps ties the motif, and brings the strings back" {
  sample = each(Sample.all)
  chart = sample.chart()
  lines = write(chart, Palette {}).lines()
  start = lines[2].trim_prefix("Start, from the left:").words().list()

  var order = copy start, shown = ""
  for line in lines.filter(line => line.starts_with("Row")) {
    (_, some(codes)) = line.cut_text(":  ") else panic("a row has a label")
    var left = if codes.starts_with(" ") { 1 } else { 0 }
    for code in codes.words() {
      shown.add(order[if code.starts_with("F") { left } else { left + 1 }])
      if code.size == 1 { order.swap(left, left + 1) }
      left += 2
    }
  }

  expect shown == sample.rows.words().list().join("").repeat(chart.copies())
  expect order == start
}
