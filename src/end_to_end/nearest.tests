// --nearest by itself. keep.tests and mirror.tests have the options that go with it.
import server/scenarios { read_file, run_command }
import ../formats/seal
import ../testing/command {
  charted, expect_chart, nearest_files, pictures, saved_nearest, with_motif,
}
import ../testing/drawings { chevron, tulip }

test "the nearest motif is charted and saved, and a plain run on it gives the same" with scenarios {
  changes =
    "Impossible as drawn. Changed 1 knot, the fewest that will do:\n" + "Row 4, knot 1: R becomes W"
  steps = """
    8 strings, repeating every 10 rows
    Strings: R: 2 crimson, W: 4 #fff3dc, G: 2 forestgreen
    Start, from the left: R W R W W G W G

    Row  1:  B   B   F   F
    Row  2:    B   F   F
    Row  3:  F   F   F   B
    Row  4:    F   FB  FB
    Row  5:  FB  BF  BF  B
    Row  6:    B   BF  BF
    Row  7:  F   F   F   B
    Row  8:    F   F   B
    Row  9:  F   F   B   B
    Row 10:    FB  F   BF
    """

  with_motif(tulip, () => {
    for file in pictures { scenarios.write_file(file, "earlier") }
    for file in nearest_files { scenarios.write_file(file, seal.add_to("earlier")) }
    expect run_command("motif.txt --nearest") == charted("{changes}\n\n{steps}", saved_nearest)
    expect read_file("motif-nearest.txt")
      == seal.add_to(tulip.trim_prefix("# A tulip\n").replace(" R R R\n", " W R R\n") + "\n")
    expect read_file("motif.txt") == tulip and pictures.all(file => read_file(file) == "earlier")

    saved = "Saved motif-nearest-chart.svg and motif-nearest-preview.svg in plain"
    expect run_command("motif-nearest.txt -o plain") == charted(steps, saved)
    for file in nearest_files[1..] { expect read_file(file) == read_file("plain/{file}") }
  })
}

test "the nearest motif may take two copies to repeat" with scenarios {
  steps = """
    Impossible as drawn. Changed 1 knot, the fewest that will do:
    Row 1, knot 1: W becomes B

    6 strings, repeating every 8 rows (the motif 2 times)
    Strings: B: 2 royalblue, R: 2 red, W: 2 white
    Start, from the left: B R W R B W

    Row 1:  F   FB  FB
    Row 2:    F   BF
    Row 3:  B   FB  B
    Row 4:    F   F
    Row 5:  BF  BF  B
    Row 6:    FB  B
    Row 7:  F   FB  F
    Row 8:    B   B
    """

  expect_chart("W W B\n B B\nW . W\n R R", "--nearest", steps, saved_nearest)
}

test "a drawing that can be tied, or has no verdict yet, gets the usual answer" with scenarios {
  (text, options) = each((chevron, ""), (tulip, "--time 0s"))
  with_motif(text, () => {
    expect run_command("motif.txt --nearest {options}") == run_command("motif.txt {options}")
    expect nearest_files.all(file => read_file(file) is none)
  })
}
