// These tests run the real main on a simulated machine.
import server/scenarios { CommandResult, read_file, run_command }
import ./testing/command {
  charted, expect_chart, nearest_files, pictures, saved_nearest, saved_pictures, with_motif,
}
import ./testing/drawings { bow, chevron, daisy, four_colors_on_three_strings, tulip }

test "a chevron gets the knots that every camper knows" with scenarios {
  steps = """
    6 strings, repeating every 6 rows
    Strings: R: 2 red, B: 2 royalblue, Y: 2 gold
    Start, from the left: R B Y Y B R

    Row 1:  F   F   B
    Row 2:    F   B
    Row 3:  F   F   B
    Row 4:    F   B
    Row 5:  F   F   B
    Row 6:    F   B
    """

  expect_chart(chevron, "", steps, saved_pictures)
}

expect motif_name(each("heart", "heart.txt", "../a.b/heart", "/a/heart.txt")) == "heart"
expect motif_name(".heart") == ".heart"

test "a chart says when it goes through the motif more than once" with scenarios {
  with_motif("ABC\nCC\nBAB\nAA", () => {
    expect run_command("motif.txt").stdout.lines()[0]
      == "6 strings, repeating every 8 rows (the motif 2 times)"
  })
}

test "an impossible motif exits with 1" with scenarios {
  with_motif(four_colors_on_three_strings, () => {
    stdout = """
      Impossible: no starting order and no knots make this motif repeat.
      These knots clash, whatever the others are. Change at least one, or make it a dot:

      Row 1:  R
      Row 2:   G
      Row 3:  B
      Row 4:   Y

      """

    expect run_command("motif.txt") == CommandResult { exit_code: 1, stdout }
    expect read_file("motif-chart.svg") is none
  })
}

test "a clash has dots for the knots that don't matter, and pictures are left alone"
    with scenarios {
  with_motif("R\n R\nG\n G\nB\n .\nY\n Y\nR\n R", () => {
    scenarios.write_file("motif-chart.svg", "earlier")
    result = run_command("motif.txt")
    expect result.exit_code == 1 and read_file("motif-chart.svg") == "earlier"
    expect result.stdout.lines()[3..] == [
      "Row  1:  .",
      "Row  2:   .",
      "Row  3:  .",
      "Row  4:   G",
      "Row  5:  B",
      "Row  6:   .",
      "Row  7:  .",
      "Row  8:   Y",
      "Row  9:  .",
      "Row 10:   R",
    ]
  })
}

test "a motif that can't be read exits with 2" with scenarios {
  with_motif("RRR\nR\n", () => {
    stderr = "knots: motif.txt: line 2: neighboring rows can differ by one knot at most\n"
    expect run_command("motif.txt") == CommandResult { exit_code: 2, stderr }
    expect run_command("lost")
      == CommandResult { exit_code: 2, stderr: "knots: \"lost\": no such file or folder\n" }
  })
}

// The first of these lost its first indent in a paste. With that put back, it has a chart.
test "a motif whose indents contradict each other exits with 2, and saves nothing" with scenarios {
  (text, line) = each(
    ("G R\nG W\n W B\nR G\n", 3),
    ("# Spots\nR = crimson\n\nR W W\n    W R W\n     W R W\n    W W R\n", 6),
    ("R B\n B R\nR B\n B R\n R B\nB R\n", 6),
    ("R B\n    B R\n\tR B\n    B R\n", 3),
  )

  with_motif(text, () => {
    stderr = "knots: motif.txt: line {line}: this row's indent disagrees with the first two rows: "
      + "check those too, since the slip is often there\n"
    expect run_command("motif.txt") == CommandResult { exit_code: 2, stderr }
    expect read_file("motif-chart.svg") is none and read_file("motif-preview.svg") is none
  })
}

test "indents can be untidy or missing, and don't matter if the rows' lengths differ"
    with scenarios {
  (text, steps) = each(
    (
      " G R\nG W\n W B\nR G\n",
      """
        5 strings, repeating every 4 rows
        Strings: R: 2 red, W: 1 white, G: 1 forestgreen, B: 1 royalblue
        Start, from the left: R W G R B

        Row 1:    B   F
        Row 2:  BF  FB
        Row 3:    B   F
        Row 4:  FB  FB
        """,
    ),
    (
      " R B\nR B\nR B\nR B\n",
      """
        5 strings, repeating every 4 rows
        Strings: R: 2 red, B: 3 royalblue
        Start, from the left: R B R B B

        Row 1:    B   B
        Row 2:  F   B
        Row 3:    F   B
        Row 4:  FB  BF
        """,
    ),
    (
      "R B\nR B\nR B\nR B\n",
      """
        5 strings, repeating every 4 rows
        Strings: R: 3 red, B: 2 royalblue
        Start, from the left: R R B R B

        Row 1:  F   F
        Row 2:    F   B
        Row 3:  F   B
        Row 4:    FB  BF
        """,
    ),
    (
      " R R\nB\n R R\n  B\n",
      """
        4 strings, repeating every 4 rows
        Strings: R: 2 red, B: 2 royalblue
        Start, from the left: R B R B

        Row 1:  F   F
        Row 2:    BF
        Row 3:  B   B
        Row 4:    FB
        """,
    ),
  )

  expect_chart(text, "", steps, saved_pictures)
}

test "the nearest motif is charted and saved, and a plain run on it gives the same" with scenarios {
  changes =
    "Impossible as drawn. Changed 1 knot, the fewest that will do:\n" + "Row 4, knot 1: R becomes W"
  steps = """
    8 strings, repeating every 10 rows
    Strings: R: 2 crimson, W: 4 #fff3dc, G: 2 forestgreen
    Start, from the left: R W R W W G W G

    Row  1:  B   B   F   F
    Row  2:    B   F   F
    Row  3:  F   F   F   B
    Row  4:    F   FB  FB
    Row  5:  FB  BF  BF  B
    Row  6:    B   BF  BF
    Row  7:  F   F   F   B
    Row  8:    F   F   B
    Row  9:  F   F   B   B
    Row 10:    FB  F   BF
    """

  with_motif(tulip, () => {
    for file in pictures { scenarios.write_file(file, "earlier") }
    for file in nearest_files { scenarios.write_file(file, seal.add_to("earlier")) }
    expect run_command("motif.txt --nearest") == charted("{changes}\n\n{steps}", saved_nearest)
    expect read_file("motif-nearest.txt")
      == seal.add_to(tulip.trim_prefix("# A tulip\n").replace(" R R R\n", " W R R\n") + "\n")
    expect read_file("motif.txt") == tulip and pictures.all(file => read_file(file) == "earlier")

    saved = "Saved motif-nearest-chart.svg and motif-nearest-preview.svg in plain"
    expect run_command("motif-nearest.txt -o plain") == charted(steps, saved)
    for file in nearest_files[1..] { expect read_file(file) == read_file("plain/{file}") }
  })
}

test "the nearest motif may take two copies to repeat" with scenarios {
  steps = """
    Impossible as drawn. Changed 1 knot, the fewest that will do:
    Row 1, knot 1: W becomes B

    6 strings, repeating every 8 rows (the motif 2 times)
    Strings: B: 2 royalblue, R: 2 red, W: 2 white
    Start, from the left: B R W R B W

    Row 1:  F   FB  FB
    Row 2:    F   BF
    Row 3:  B   FB  B
    Row 4:    F   F
    Row 5:  BF  BF  B
    Row 6:    FB  B
    Row 7:  F   FB  F
    Row 8:    B   B
    """

  expect_chart("W W B\n B B\nW . W\n R R", "--nearest", steps, saved_nearest)
}

test "a drawing that can be tied, or has no verdict yet, gets the usual answer" with scenarios {
  (text, options) = each((chevron, ""), (tulip, "--time 0s"))
  with_motif(text, () => {
    expect run_command("motif.txt --nearest {options}") == run_command("motif.txt {options}")
    expect nearest_files.all(file => read_file(file) is none)
  })
}

test "with --mirror, twins change together, and the saved motif is mirrored" with scenarios {
  steps = """
    Impossible as drawn. Changed 2 knots, the fewest that will do:
    Row 3, knot 2: B becomes R
    Row 3, knot 3: B becomes R

    8 strings, repeating every 6 rows
    Strings: W: 4 white, R: 2 red, B: 2 royalblue
    Start, from the left: W W R B R W W B

    Row 1:  F   F   F   F
    Row 2:    B   FB  BF
    Row 3:  BF  B   B   FB
    Row 4:    F   BF  BF
    Row 5:  FB  B   BF  B
    Row 6:    B   BF  B
    """

  with_motif(bow, () => {
    expect run_command("motif.txt --nearest --mirror") == charted(steps, saved_nearest)
    expect read_file("motif-nearest.txt") == seal.add_to(bow.replace("B B B B", "B R R B") + "\n")
  })
}

test "without --mirror, a mirrored drawing may change on one side alone" with scenarios {
  steps = """
    Impossible as drawn. Changed 2 knots, the fewest that will do:
    Row 1, knot 2: R becomes B
    Row 3, knot 2: B becomes R

    8 strings, repeating every 6 rows
    Strings: W: 4 white, B: 3 royalblue, R: 1 red
    Start, from the left: W W B B R B W W

    Row 1:  F   F   FB  B
    Row 2:    B   B   F
    Row 3:  BF  BF  F   F
    Row 4:    FB  FB  FB
    Row 5:  FB  FB  F   F
    Row 6:    B   F   F
    """

  expect_chart(bow, "--nearest", steps, saved_nearest)
}

test "a middle knot is its own twin, and twins may differ in case" with scenarios {
  steps = """
    Impossible as drawn. Changed 3 knots, the fewest that will do:
    Row 2, knot 2: B becomes R
    Row 5, knot 1: W becomes B
    Row 5, knot 4: W becomes B

    8 strings, repeating every 6 rows
    Strings: R: 4 crimson, B: 2 royalblue, W: 2 white
    Start, from the left: R B W R R W B R

    Row 1:  F   B   FB  B
    Row 2:    F   BF  BF
    Row 3:  F   F   F   B
    Row 4:    FB  FB  BF
    Row 5:  BF  FB  F   FB
    Row 6:    BF  F   FB
    """

  kite = "R = crimson\nR R R R\n R B R\nb r R B\n B R B\nW W W W\n W R W"
  expect_chart(kite, "--nearest --mirror --out pictures", steps, "{saved_nearest} in pictures")
}

test "--mirror works with --keep and with dots" with scenarios {
  steps = """
    Impossible as drawn. Changed 2 knots, the fewest that will do:
    Row 3, knot 2: R becomes W
    Row 5, knot 2: R becomes B

    6 strings, repeating every 8 rows
    Strings: B: 2 royalblue, R: 2 red, W: 2 white
    Start, from the left: B R W R W B

    Row 1:  F   BF  BF
    Row 2:    B   B
    Row 3:  F   B   FB
    Row 4:    FB  BF
    Row 5:  BF  B   F
    Row 6:    B   BF
    Row 7:  B   FB  F
    Row 8:    B   B
    """

  flag = ". R .\n W W\nR R R\n R R\nR R R\n B B\nB R B\n R R"
  expect_chart(flag, "--mirror --nearest --keep W", steps, saved_nearest)
}

fn first_line(options: Str) -> Text { run_command("motif.txt {options}").stdout.lines()[0] }

test "changes aren't called the fewest that will do if a lopsided motif takes fewer"
    with scenarios {
  with_motif("A A\n B\nC C\n D\nB B\n C", () => {
    expect first_line("--nearest --keep A")
      == "Impossible as drawn. Changed 3 knots, the fewest that will do:"
    expect first_line("--nearest --keep A --mirror")
      == "Impossible as drawn. Changed 4 knots, the fewest that keep it mirrored:"
  })
}

test "--mirror only says that no recoloring will do if no lopsided one will" with scenarios {
  with_motif("G Y Y G\n G K G\nY B B Y\n W B W", () => {
    for (keep, kind) in [("GYKW", "mirrored recoloring"), ("GYKWB", "recoloring")] {
      stdout = "Impossible: with those knots kept, no {kind} makes this motif repeat.\n"
      expect run_command("motif.txt --nearest --mirror --keep {keep}")
        == CommandResult { exit_code: 1, stdout }
    }

    expect nearest_files.all(file => read_file(file) is none)
    expect run_command("motif.txt --nearest --keep GYKW").exit_code == 0
  })
}

test "a mirrored drawing that can be tied, or has no verdict yet, gets the usual answer"
    with scenarios {
  (text, options) = each((daisy, ""), (tulip, "--time 0s"))
  with_motif(text, () => {
    expect run_command("motif.txt --nearest --mirror {options}")
      == run_command("motif.txt {options}")
    expect nearest_files.all(file => read_file(file) is none)
  })
}

test "--mirror without --nearest exits with 2" with scenarios {
  with_motif(each(bow, daisy), () => {
    result = run_command("motif.txt --mirror")
    expect result.exit_code == 2 and result.stdout == ""
    expect result.stderr.contains("--mirror needs --nearest")
  })
}

// The first two can be tied.
test "--mirror on a drawing that isn't mirrored exits with 2, and says why" with scenarios {
  (text, need) = each(
    ("# One dot\n\nR W W R\n W R W\nR W W .\n W R R", lopsided_at(3)),
    ("R R\n W W\nR R\n R R", "rows of two lengths, but the motif's rows are equally long"),
    (four_colors_on_three_strings, "rows of two lengths, but the motif's rows are equally long"),
    (" R W\nR W R", lopsided_at(1)),
    (bow.replace(" W R W", " W R R"), lopsided_at(6)),
  )

  with_motif(text, () => {
    expect run_command("motif.txt --nearest --mirror {each("", "--time 0s")}")
      == CommandResult { exit_code: 2, stderr: "knots: --mirror needs {need}\n" }
    expect read_file("motif-chart.svg") is none
      and nearest_files.all(file => read_file(file) is none)
  })
}

fn lopsided_at(row: Int) -> Text {
  "a mirrored motif, but row {row} reads differently from each end"
}

test "--help describes --mirror" with scenarios {
  with_motif(bow, () => {
    expect run_command("--help").stdout.contains("--mirror          with --nearest,")
  })
}
