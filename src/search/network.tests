import ../formats/motif_file

fn wiring(network: Network) -> List<[Size; 4]> {
  network.junctions.map(junction => junction.segments())
}

test "the outer strings pass by a short row" {
  network = Network.loose(motif_file.parse("A B\n C").motif, 2)
  expect wiring(network)[..4] == [[0, 1, 4, 5], [2, 3, 6, 7], [5, 6, 8, 9], [4, 8, 10, 11]]
  expect network.segments == 16 and network.ends == [10, 14, 15, 13]
}

test "a looped band ends in the segments that it starts with" {
  network = Network.looped(motif_file.parse("A B\n C").motif, 1)
  expect wiring(network) == [[0, 1, 0, 5], [2, 3, 6, 3], [5, 6, 1, 2]]
}

test "the knots are read off the colors" {
  rows = motif_file.parse("A B\n C").motif
  network = Network.loose(rows, 1)
  expect network.plan(rows, [0, 2, 2, 1, 2, 0, 2, 1, 0, 2])
    == Plan { start: [0, 2, 2, 1], knots: [:forward, :backward_forward, :backward_forward] }
  expect network.plan(rows, [0, 2, 2, 1, 0, 2, 1, 2, 1, 2]).knots
    == [:forward_backward, :backward, :forward]
}

test "two strings of one color are knotted toward the middle" {
  rows = motif_file.parse("A A\n A").motif
  expect Network.loose(rows, 1).plan(rows, [0; 10]).knots == [:forward, :backward, :forward]
}
