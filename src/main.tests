// These tests run the real main on a simulated machine.
import server/scenarios { CommandResult, run_command }

fn with_motif(text: Str, scene: fn()) {
  scenarios.run(main, autostart: false, files: [("motif.txt", text)], scene)
}

test "a motif is read" with scenarios {
  with_motif("R B\n R\n", () => {
    expect run_command("motif.txt") == CommandResult { stdout: "4 strings, 2 rows\n" }
  })
}

test "a motif that can't be read exits with 2" with scenarios {
  with_motif("RRR\nR\n", () => {
    stderr = "knots: motif.txt: line 2: neighboring rows can differ by one knot at most\n"
    expect run_command("motif.txt") == CommandResult { exit_code: 2, stderr }
    expect run_command("lost")
      == CommandResult { exit_code: 2, stderr: "knots: \"lost\": no such file or folder\n" }
  })
}
