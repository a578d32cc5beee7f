// --mirror: its changes, how its verdicts are worded, and the drawings that it refuses.
import server/scenarios { CommandResult, read_file, run_command }
import ../formats/seal
import ../testing/command { charted, expect_chart, nearest_files, saved_nearest, with_motif }
import ../testing/drawings { bow, daisy, four_colors_on_three_strings, tulip }

test "with --mirror, twins change together, and the saved motif is mirrored" with scenarios {
  steps = """
    Impossible as drawn. Changed 2 knots, the fewest that will do:
    Row 3, knot 2: B becomes R
    Row 3, knot 3: B becomes R

    8 strings, repeating every 6 rows
    Strings: W: 4 white, R: 2 red, B: 2 royalblue
    Start, from the left: W W R B R W W B

    Row 1:  F   F   F   F
    Row 2:    B   FB  BF
    Row 3:  BF  B   B   FB
    Row 4:    F   BF  BF
    Row 5:  FB  B   BF  B
    Row 6:    B   BF  B
    """

  with_motif(bow, () => {
    expect run_command("motif.txt --nearest --mirror") == charted(steps, saved_nearest)
    expect read_file("motif-nearest.txt") == seal.add_to(bow.replace("B B B B", "B R R B") + "\n")
  })
}

test "without --mirror, a mirrored drawing may change on one side alone" with scenarios {
  steps = """
    Impossible as drawn. Changed 2 knots, the fewest that will do:
    Row 1, knot 2: R becomes B
    Row 3, knot 2: B becomes R

    8 strings, repeating every 6 rows
    Strings: W: 4 white, B: 3 royalblue, R: 1 red
    Start, from the left: W W B B R B W W

    Row 1:  F   F   FB  B
    Row 2:    B   B   F
    Row 3:  BF  BF  F   F
    Row 4:    FB  FB  FB
    Row 5:  FB  FB  F   F
    Row 6:    B   F   F
    """

  expect_chart(bow, "--nearest", steps, saved_nearest)
}

test "a middle knot is its own twin, and twins may differ in case" with scenarios {
  steps = """
    Impossible as drawn. Changed 3 knots, the fewest that will do:
    Row 2, knot 2: B becomes R
    Row 5, knot 1: W becomes B
    Row 5, knot 4: W becomes B

    8 strings, repeating every 6 rows
    Strings: R: 4 crimson, B: 2 royalblue, W: 2 white
    Start, from the left: R B W R R W B R

    Row 1:  F   B   FB  B
    Row 2:    F   BF  BF
    Row 3:  F   F   F   B
    Row 4:    FB  FB  BF
    Row 5:  BF  FB  F   FB
    Row 6:    BF  F   FB
    """

  kite = "R = crimson\nR R R R\n R B R\nb r R B\n B R B\nW W W W\n W R W"
  expect_chart(kite, "--nearest --mirror --out pictures", steps, "{saved_nearest} in pictures")
}

test "--mirror works with --keep and with dots" with scenarios {
  steps = """
    Impossible as drawn. Changed 2 knots, the fewest that will do:
    Row 3, knot 2: R becomes W
    Row 5, knot 2: R becomes B

    6 strings, repeating every 8 rows
    Strings: B: 2 royalblue, R: 2 red, W: 2 white
    Start, from the left: B R W R W B

    Row 1:  F   BF  BF
    Row 2:    B   B
    Row 3:  F   B   FB
    Row 4:    FB  BF
    Row 5:  BF  B   F
    Row 6:    B   BF
    Row 7:  B   FB  F
    Row 8:    B   B
    """

  flag = ". R .\n W W\nR R R\n R R\nR R R\n B B\nB R B\n R R"
  expect_chart(flag, "--mirror --nearest --keep W", steps, saved_nearest)
}

test "a mirrored drawing that can be tied, or has no verdict yet, gets the usual answer"
    with scenarios {
  (text, options) = each((daisy, ""), (tulip, "--time 0s"))
  with_motif(text, () => {
    expect run_command("motif.txt --nearest --mirror {options}")
      == run_command("motif.txt {options}")
    expect nearest_files.all(file => read_file(file) is none)
  })
}

fn first_line(options: Str) -> Text { run_command("motif.txt {options}").stdout.lines()[0] }

test "changes aren't called the fewest that will do if a lopsided motif takes fewer"
    with scenarios {
  with_motif("A A\n B\nC C\n D\nB B\n C", () => {
    expect first_line("--nearest --keep A")
      == "Impossible as drawn. Changed 3 knots, the fewest that will do:"
    expect first_line("--nearest --keep A --mirror")
      == "Impossible as drawn. Changed 4 knots, the fewest that keep it mirrored:"
  })
}

test "the fewest changes that keep a drawing mirrored are charted like any others" with scenarios {
  steps = """
    Impossible as drawn. Changed 2 knots, the fewest that keep it mirrored:
    Row 4, knot 1: Y becomes R
    Row 4, knot 2: Y becomes R

    6 strings, repeating every 6 rows
    Strings: R: 2 red, W: 2 white, B: 1 royalblue, Y: 1 yellow
    Start, from the left: R W B Y W R

    Row 1:  BF  F   FB
    Row 2:    FB  BF
    Row 3:  F   F   B
    Row 4:    FB  BF
    Row 5:  B   FB  F
    Row 6:    FB  BF
    """

  totem = "W B W\n W W\nR Y R\n Y Y\nR B R\n W W\n"
  expect_chart(totem, "--nearest --mirror", steps, saved_nearest)
}

test "--mirror only says that no recoloring will do if no lopsided one will" with scenarios {
  with_motif("G Y Y G\n G K G\nY B B Y\n W B W", () => {
    for (keep, kind) in [("GYKW", "mirrored recoloring"), ("GYKWB", "recoloring")] {
      stdout = "Impossible: with those knots kept, no {kind} makes this motif repeat.\n"
      expect run_command("motif.txt --nearest --mirror --keep {keep}")
        == CommandResult { exit_code: 1, stdout }
    }

    expect nearest_files.all(file => read_file(file) is none)
    expect run_command("motif.txt --nearest --keep GYKW").exit_code == 0
  })
}

test "--mirror without --nearest exits with 2" with scenarios {
  with_motif(each(bow, daisy), () => {
    result = run_command("motif.txt --mirror")
    expect result.exit_code == 2 and result.stdout == ""
    expect result.stderr.contains("--mirror needs --nearest")
  })
}

// The first two can be tied.
test "--mirror on a drawing that isn't mirrored exits with 2, and says why" with scenarios {
  (text, need) = each(
    ("# One dot\n\nR W W R\n W R W\nR W W .\n W R R", lopsided_at(3)),
    ("R R\n W W\nR R\n R R", "rows of two lengths, but the motif's rows are equally long"),
    (four_colors_on_three_strings, "rows of two lengths, but the motif's rows are equally long"),
    (" R W\nR W R", lopsided_at(1)),
    (bow.replace(" W R W", " W R R"), lopsided_at(6)),
  )

  with_motif(text, () => {
    expect run_command("motif.txt --nearest --mirror {each("", "--time 0s")}")
      == CommandResult { exit_code: 2, stderr: "knots: --mirror needs {need}\n" }
    expect read_file("motif-chart.svg") is none
      and nearest_files.all(file => read_file(file) is none)
  })
}

fn lopsided_at(row: Int) -> Text {
  "a mirrored motif, but row {row} reads differently from each end"
}

test "--help describes --mirror" with scenarios {
  with_motif(bow, () => {
    expect run_command("--help").stdout.contains("--mirror          with --nearest,")
  })
}
