// --keep, and the advice to try it when a letter is lost.
import random
import server/scenarios { CommandResult, read_file, run_command }
import ../testing/brute_force { Drawing }
import ../testing/command { expect_chart, nearest_files, saved_nearest, saved_pictures, with_motif }
import ../testing/drawings { beads, daisy, poppy }

test "knots that are kept stay as drawn" with scenarios {
  steps = """
    Impossible as drawn. Changed 2 knots, the fewest that will do:
    Row 1, knot 2: G becomes R
    Row 7, knot 2: G becomes R

    8 strings, repeating every 8 rows
    Strings: R: 4 red, G: 3 forestgreen, K: 1 black
    Start, from the left: R G R K G R G R

    Row 1:  BF  F   F   F
    Row 2:    FB  F   FB
    Row 3:  F   B   F   F
    Row 4:    F   FB  FB
    Row 5:  B   F   B   B
    Row 6:    FB  F   FB
    Row 7:  BF  B   B   B
    Row 8:    FB  BF  BF
    """

  options = "--nearest --keep {each("k", "K", "Kk")} --out pictures"
  expect_chart(poppy, options, steps, "{saved_nearest} in pictures")
}

test "keeping knots makes no difference to a drawing that can be tied" with scenarios {
  steps = """
    8 strings, repeating every 8 rows
    Strings: W: 3 white, B: 4 royalblue, Y: 1 yellow
    Start, from the left: W B W B B W B Y

    Row 1:  B   B   F   F
    Row 2:    B   F   F
    Row 3:  F   F   F   B
    Row 4:    B   BF  FB
    Row 5:  F   B   B   B
    Row 6:    FB  BF  B
    Row 7:  BF  BF  B   B
    Row 8:    FB  F   BF
    """

  expect_chart(daisy, "--nearest --keep Y", steps, "Saved motif-chart.svg and motif-preview.svg")
}

test "if no recoloring will do, it exits with 1 and saves nothing" with scenarios {
  with_motif("G G G G\n G G G\nR R R R\n R K R\nR R R R\n W W W", () => {
    stdout = "Impossible: with those knots kept, no recoloring makes this motif repeat.\n"
    keep = each("--keep GRK", "--keep GR --keep K")
    expect run_command("motif.txt --nearest {keep}") == CommandResult { exit_code: 1, stdout }
    expect nearest_files.all(file => read_file(file) is none)
  })
}

test "a mistake in --keep exits with 2, even if the drawing can be tied" with scenarios {
  options = each(
    "--keep Y",
    "--nearest --keep YR",
    "--nearest --keep Y,W",
    "--nearest --keep .",
    "--nearest --keep é",
    "--nearest --keep=",
    "--nearest --keep= --keep Y",
    "--nearest --keep",
    "--keep --nearest",
  )

  with_motif("R = crimson\n{daisy}", () => {
    result = run_command("motif.txt {options}")
    expect result.exit_code == 2 and result.stdout == "" and result.stderr.contains("--keep")
    expect read_file("motif-chart.svg") is none
  })
}

test "a letter that the nearest motif loses is named" with scenarios {
  steps = """
    Impossible as drawn. Changed 1 knot, the fewest that will do:
    Row 4, knot 2: K becomes R
    No K is left. Try --keep K.

    8 strings, repeating every 8 rows
    Strings: R: 4 red, G: 4 forestgreen
    Start, from the left: R G R G G R G R

    Row 1:  B   B   F   F
    Row 2:    BF  F   FB
    Row 3:  B   B   FB  FB
    Row 4:    BF  BF  BF
    Row 5:  F   F   F   F
    Row 6:    BF  FB  BF
    Row 7:  F   F   FB  FB
    Row 8:    FB  F   BF
    """

  expect_chart(poppy, "--nearest", steps, saved_nearest)
}

test "with nothing kept, the advice is to keep the lost letter" with scenarios {
  steps = """
    Impossible as drawn. Changed 1 knot, the fewest that will do:
    Row 3, knot 2: R becomes W
    No R is left. Try --keep R.

    6 strings, repeating every 10 rows
    Strings: G: 1 forestgreen, W: 3 white, B: 1 royalblue, Y: 1 yellow
    Start, from the left: G W B W Y W

    Row  1:  B   B   B
    Row  2:    BF  BF
    Row  3:  FB  FB  FB
    Row  4:    B   BF
    Row  5:  F   FB  FB
    Row  6:    F   BF
    Row  7:  F   B   F
    Row  8:    FB  F
    Row  9:  BF  BF  B
    Row 10:    FB  B
    """

  expect_chart(beads, "--nearest", steps, saved_nearest)
}

test "the advice includes a letter that's kept already" with scenarios {
  steps = """
    Impossible as drawn. Changed 1 knot, the fewest that will do:
    Row 5, knot 2: G becomes W
    No G is left. Try --keep GR.

    6 strings, repeating every 10 rows
    Strings: R: 1 red, W: 3 white, Y: 1 yellow, B: 1 royalblue
    Start, from the left: R W Y W B W

    Row  1:  B   B   B
    Row  2:    B   BF
    Row  3:  F   FB  FB
    Row  4:    F   BF
    Row  5:  F   F   F
    Row  6:    FB  F
    Row  7:  BF  B   B
    Row  8:    FB  BF
    Row  9:  BF  B   B
    Row 10:    FB  B
    """

  expect_chart(beads, "--nearest --keep R", steps, saved_nearest)
}

test "the advice gives each letter once, in capitals and by the alphabet" with scenarios {
  steps = """
    Impossible as drawn. Changed 1 knot, the fewest that will do:
    Row 7, knot 2: B becomes W
    No B is left. Try --keep BGR.

    6 strings, repeating every 10 rows
    Strings: R: 1 red, W: 3 white, G: 1 forestgreen, Y: 1 yellow
    Start, from the left: R W G W Y W

    Row  1:  B   B   B
    Row  2:    B   BF
    Row  3:  F   F   FB
    Row  4:    FB  BF
    Row  5:  F   F   FB
    Row  6:    F   BF
    Row  7:  F   F   F
    Row  8:    FB  F
    Row  9:  BF  BF  B
    Row 10:    FB  B
    """

  expect_chart(beads, "--nearest --keep r --keep GR", steps, saved_nearest)
}

// Follows each piece of advice, and each that follows from that. Returns the most runs in a row.
fn follow_advice(tried: [Set<Char>]) -> Int {
  kept = tried[tried.size - 1].map(letter => " --keep {letter}").join("")
  var longest = tried.size
  for line in run_command("motif.txt --nearest{kept}").stdout.lines() {
    (_, some(advice)) = line.cut_text("Try --keep ") else continue
    letters = Set.of(advice.trim_suffix(".").char_list())
    expect not tried.has(letters)
    longest = max(longest, follow_advice(tried + [letters]))
  }

  longest
}

test "following the advice never comes back to letters that were tried together" with scenarios {
  var rng = random.new(9), long_trails = 0
  with_motif("", () => {
    while long_trails < 8 {
      drawing = Drawing.at_random(edit rng, 6)
      if drawing.strings > 4 or drawing.can_go_on_forever() { continue }
      scenarios.write_file("motif.txt", drawing.motif().lines().join("\n"))
      if follow_advice([Set()]) > 2 { long_trails += 1 }
    }
  })
}
