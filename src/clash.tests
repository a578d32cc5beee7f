import ./motif { Motif }
import ./motif_file

fn clash_in(drawn: Motif, limit: Duration) -> Motif {
  :impossible(untieable) = search.find_chart(drawn, Deadline.after(1s)) else panic("it has a chart")
  narrow(untieable, Deadline.after(limit)).motif
}

const crowded = "RRRR\nRRR\nYYYY\nYYY\nGGGG\nGGG\nBBBB\nBBB"

test "a clash is a part of the motif that's impossible, and needs each of its knots" {
  drawn = motif_file.parse(crowded).motif
  clash = clash_in(drawn, 1s)
  expect search.find_chart(clash, Deadline.after(1s)) is :impossible(_)
  for at, cell in clash.cells {
    if cell.color is none { continue }
    expect cell == drawn.cells[at]
    expect search.find_chart(clash.with_free_cells(at, at + 1), Deadline.after(1s)) is :found(_)
  }
}

test "with no time left, the clash is the whole motif" {
  drawn = motif_file.parse(crowded).motif
  expect clash_in(drawn, 0s).cells == drawn.cells
}
