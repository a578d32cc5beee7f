import random
import ../formats/motif_file
import ../testing/brute_force { Drawing }

fn twins(rows: Str) -> List<Size> {
  motif = motif_file.parse(rows).motif
  List.filled_by(motif.cells.size, at => motif.twin(at))
}

expect twins("ABCD\nEFG") == [3, 2, 1, 0, 6, 5, 4]
expect twins("A\nBC\nD\nEF") == [0, 2, 1, 3, 5, 4]

test "a row is lopsided if it reads differently from its other end, dots included" {
  var rng = random.new(5), found = Set<Int?>()
  for _ in 0..500 {
    drawing = Drawing.at_random(edit rng, 6)
    expect drawing.motif().has_centered_rows() == (drawing.rows[0].size != drawing.rows[1].size)
    if not drawing.motif().has_centered_rows() { continue }
    expected = drawing.rows.find_where(row => row != row.reversed())
    expect drawing.motif().first_lopsided_row() == expected
    found.add(expected)
  }

  expect found.has(none) and found.size >= 5
}
