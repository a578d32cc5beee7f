import random
import ../bracelet/color_set { ColorSet }
import ../formats/motif_file
import ../search/backtracking/solver { Solver }
import ../testing/brute_force { Drawing }

fn loop_puzzle(original: Original, copies: Size) -> Puzzle {
  Puzzle(original, Network.looped(original.motif, copies), Deadline.after(1s))
}

test "with no changes, a puzzle can be solved just if its network can be colored" {
  var rng = random.new(3), colored = 0
  for _ in 0..300 {
    motif = Drawing.at_random(edit rng, 14).motif()
    if motif.colors().is_empty() { continue }
    copies = Size(1 + rng.below(3))
    network = if rng.chance(0.5) {
      Network.looped(motif, copies)
    } else {
      Network.loose(motif, copies)
    }

    var solver = Solver(network)
    expected = solver.run(1000, Deadline.after(1s)) is :colored(_)
    if expected { colored += 1 }

    var counted = Puzzle(Original { motif, kept: ColorSet.empty() }, network, Deadline.after(1s))
    all_kept = Original { motif, kept: ColorSet.of(motif.colors()) }
    var kept = Puzzle(all_kept, network, Deadline.after(1s))
    expect (counted.solve(:fewer_than(1), Deadline.after(1s)) is :solved(_)) == expected
    expect (kept.solve(:fewer_than(100), Deadline.after(1s)) is :solved(_)) == expected
  }

  expect 50 < colored < 250
}

test "four colors on three strings need one change, which isn't to a kept knot" {
  motif = motif_file.parse("A\nB\nC\nD").motif
  var puzzle = loop_puzzle(Original { motif, kept: ColorSet.of([0, 1, 3]) }, 1)
  expect puzzle.solve(:fewer_than(2), Deadline.after(1s)) is :solved(solution)
    and solution.changes.map(change => change.at) == [2]

  expect puzzle.solve(:fewer_than(1), Deadline.after(1s)) is :unsolvable
}
