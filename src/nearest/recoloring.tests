import ../bracelet/color
import ../formats/motif_file

fn original(rows: Str, kept: Str = "") -> Original {
  Original {
    motif: motif_file.parse(rows).motif,
    kept: ColorSet.of(kept.char_list().filter_map(color.from_letter)),
  }
}

// Such as "0B 2R".
fn written(changes: [Change]) -> Text {
  changes.map(change => "{change.at}{color.letter(change.color)}").join(" ")
}

test "a knot may take another of the drawing's letters, unless it's a dot or is kept" {
  expect written(original("G = lime\nW .\n R\nB W\n .").possible_changes())
    == "0B 0R 2B 2W 3R 3W 4B 4R"
  expect written(original("W .\n R\nB W\n .", kept: "WB").possible_changes()) == "2B 2W"
  expect original("W .\n W").possible_changes().is_empty()
}

test "changes leave the other knots and the stagger alone" {
  drawing = original(" W .\nR B")
  changes = drawing.possible_changes()
  expect drawing.changed([changes[0], changes[5]]).lines() == [" B .", "R W"]
}

// Every knot has its own letter, so the changes that aren't strays name the knots that touch it.
test "knots touch diagonally, and the last row touches the first" {
  (rows, at, touching) = each(
    ("ABC\nDE\nFGH\nIJ", 0, "DI"),
    ("ABC\nDE\nFGH\nIJ", 1, "DEIJ"),
    ("ABC\nDE\nFGH\nIJ", 4, "BCGH"),
    ("ABC\nDE\nFGH\nIJ", 7, "EJ"),
    ("ABC\nDE\nFGH\nIJ", 8, "ABFG"),
    (" AB\nCD\n EF\nG.", 0, "CDG"),
    (" AB\nCD\n EF\nG.", 1, "D"),
    (" AB\nCD\n EF\nG.", 6, "AE"),
    ("AB\nC", 2, "AB"),
  )

  drawing = original(rows)
  blending =
    drawing.possible_changes().filter(change => change.at == at and not drawing.is_stray(change))
  expect blending.map(change => "{color.letter(change.color)}").join("") == touching
}
