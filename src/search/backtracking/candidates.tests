const knot = Junction {
  in_left: 0,
  in_right: 1,
  out_left: 2,
  out_right: 3,
  wanted: ColorSet.only(0),
}

fn three_colors() -> Candidates {
  Candidates(Network {
    segments: 4,
    junctions: [knot],
    ends: [2, 3],
    colors: ColorSet.of([0, 1, 2]),
  })
}

// Colors 0 to 2, with a bit for each.
fn subset(bits: Int) -> ColorSet {
  ColorSet.of([Color(0), 1, 2].filter(color => (bits >> color) & 1 == 1))
}

test "revising keeps exactly the colors that some knot has" {
  for bits in 0..1 << 12 {
    sets = List.filled_by(4, segment => subset(bits >> (3 * segment)))
    var expected = List.filled(4, ColorSet.empty())
    for hidden in 0..3 {
      for way in [
        [0, hidden, 0, hidden],
        [0, hidden, hidden, 0],
        [hidden, 0, 0, hidden],
        [hidden, 0, hidden, 0],
      ] {
        if every segment in 0..4 { sets[segment].has(way[segment]) } {
          for segment, edit set in expected { set = set.union(ColorSet.only(way[segment])) }
        }
      }
    }

    var candidates = Candidates { sets, trail: [] }
    fits = candidates.revise(knot)
    expect fits == not expected[0].is_empty()
    if fits { expect candidates.sets == expected }
  }
}

test "backtracking undoes what a guess forced, and rules the guess out" {
  var candidates = three_colors()
  candidates.guess(0, 1)
  expect candidates.revise(knot)
  expect candidates.sets == [0b010, 0b001, 0b011, 0b011].map(subset)
  expect candidates.backtrack()
  expect candidates.sets == [0b101, 0b111, 0b111, 0b111].map(subset)
  expect not candidates.backtrack()
}
