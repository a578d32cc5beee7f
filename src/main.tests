// Runs with no options: a chart, a clash or a mistake. end_to_end/ has the command's other tests.
import server/scenarios { CommandResult, read_file, run_command }
import ./testing/command { expect_chart, saved_pictures, with_motif }
import ./testing/drawings { chevron, four_colors_on_three_strings, poppy }

test "a chevron gets the knots that every camper knows" with scenarios {
  steps = """
    6 strings, repeating every 6 rows
    Strings: R: 2 red, B: 2 royalblue, Y: 2 gold
    Start, from the left: R B Y Y B R

    Row 1:  F   F   B
    Row 2:    F   B
    Row 3:  F   F   B
    Row 4:    F   B
    Row 5:  F   F   B
    Row 6:    F   B
    """

  expect_chart(chevron, "", steps, saved_pictures)
}

test "a chart says when it goes through the motif more than once" with scenarios {
  with_motif("ABC\nCC\nBAB\nAA", () => {
    expect run_command("motif.txt").stdout.lines()[0]
      == "6 strings, repeating every 8 rows (the motif 2 times)"
  })
}

test "an impossible motif exits with 1" with scenarios {
  with_motif(four_colors_on_three_strings, () => {
    stdout = """
      Impossible: no starting order and no knots make this motif repeat.
      These knots clash, whatever the others are. Change at least one, or make it a dot:

      Row 1:  R
      Row 2:   G
      Row 3:  B
      Row 4:   Y

      """

    expect run_command("motif.txt") == CommandResult { exit_code: 1, stdout }
    expect read_file("motif-chart.svg") is none
  })
}

test "a clash has dots for the knots that don't matter, and pictures are left alone"
    with scenarios {
  with_motif("R\n R\nG\n G\nB\n .\nY\n Y\nR\n R", () => {
    scenarios.write_file("motif-chart.svg", "earlier")
    result = run_command("motif.txt")
    expect result.exit_code == 1 and read_file("motif-chart.svg") == "earlier"
    expect result.stdout.lines()[3..] == [
      "Row  1:  .",
      "Row  2:   .",
      "Row  3:  .",
      "Row  4:   G",
      "Row  5:  B",
      "Row  6:   .",
      "Row  7:  .",
      "Row  8:   Y",
      "Row  9:  .",
      "Row 10:   R",
    ]
  })
}

test "a clash is staggered as the drawing is" with scenarios {
  stdout = """
    Impossible: no starting order and no knots make this motif repeat.
    These knots clash, whatever the others are. Change at least one, or make it a dot:

    Row 1:  . . . .
    Row 2:   . . .
    Row 3:  . . . .
    Row 4:   . K .
    Row 5:  R R R R
    Row 6:   . . .
    Row 7:  G G G G
    Row 8:   . . .

    """

  with_motif(poppy, () => {
    expect run_command("motif.txt") == CommandResult { exit_code: 1, stdout }
  })
}

test "a motif that can't be read exits with 2" with scenarios {
  with_motif("RRR\nR\n", () => {
    stderr = "knots: motif.txt: line 2: neighboring rows can differ by one knot at most\n"
    expect run_command("motif.txt") == CommandResult { exit_code: 2, stderr }
    expect run_command("lost")
      == CommandResult { exit_code: 2, stderr: "knots: \"lost\": no such file or folder\n" }
  })
}

test "two letters of one color exit with 2" with scenarios {
  with_motif("B = #f00\nR B R\n B B\n", () => {
    stderr = "knots: motif.txt: R and B are the same color: use one letter for both\n"
    expect run_command("motif.txt") == CommandResult { exit_code: 2, stderr }
  })
}

// The first of these lost its first indent in a paste. With that put back, it has a chart.
test "a motif whose indents contradict each other exits with 2, and saves nothing" with scenarios {
  (text, line) = each(
    ("G R\nG W\n W B\nR G\n", 3),
    ("# Spots\nR = crimson\n\nR W W\n    W R W\n     W R W\n    W W R\n", 6),
    ("R B\n B R\nR B\n B R\n R B\nB R\n", 6),
    ("R B\n    B R\n\tR B\n    B R\n", 3),
  )

  with_motif(text, () => {
    stderr = "knots: motif.txt: line {line}: this row's indent disagrees with the first two rows: "
      + "check those too, since the slip is often there\n"
    expect run_command("motif.txt") == CommandResult { exit_code: 2, stderr }
    expect read_file("motif-chart.svg") is none and read_file("motif-preview.svg") is none
  })
}

test "indents can be untidy or missing, and don't matter if the rows' lengths differ"
    with scenarios {
  (text, steps) = each(
    (
      " G R\nG W\n W B\nR G\n",
      """
        5 strings, repeating every 4 rows
        Strings: R: 2 red, W: 1 white, G: 1 forestgreen, B: 1 royalblue
        Start, from the left: R W G R B

        Row 1:    B   F
        Row 2:  BF  FB
        Row 3:    B   F
        Row 4:  FB  FB
        """,
    ),
    (
      " R B\nR B\nR B\nR B\n",
      """
        5 strings, repeating every 4 rows
        Strings: R: 2 red, B: 3 royalblue
        Start, from the left: R B R B B

        Row 1:    B   B
        Row 2:  F   B
        Row 3:    F   B
        Row 4:  FB  BF
        """,
    ),
    (
      "R B\nR B\nR B\nR B\n",
      """
        5 strings, repeating every 4 rows
        Strings: R: 3 red, B: 2 royalblue
        Start, from the left: R R B R B

        Row 1:  F   F
        Row 2:    F   B
        Row 3:  F   B
        Row 4:    FB  BF
        """,
    ),
    (
      " R R\nB\n R R\n  B\n",
      """
        4 strings, repeating every 4 rows
        Strings: R: 2 red, B: 2 royalblue
        Start, from the left: R B R B

        Row 1:  F   F
        Row 2:    BF
        Row 3:  B   B
        Row 4:    FB
        """,
    ),
  )

  expect_chart(text, "", steps, saved_pictures)
}
