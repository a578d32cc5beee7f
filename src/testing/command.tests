// Runs the real main on a simulated machine, where the drawing is in motif.txt.
import server/scenarios { CommandResult, run_command }
import ../main

pub fn with_motif(text: Str, scene: fn()) {
  scenarios.run(main.main, autostart: false, files: [("motif.txt", text)], scene)
}

const key = """
  An indented row skips the first string. After the last row, go back to row 1.
  F   the left string knots twice and ends on the right
  B   the right string knots twice and ends on the left
  FB  the left string knots forward, then back, and stays left
  BF  the right string knots backward, then forward, and stays right
  """

pub const pictures: List<Text> = ["motif-chart.svg", "motif-preview.svg"]
pub const saved_pictures = "Saved motif-chart.svg and motif-preview.svg"

pub const nearest_files: List<Text> = [
  "motif-nearest.txt", "motif-nearest-chart.svg", "motif-nearest-preview.svg",
]

pub const saved_nearest =
  "Saved motif-nearest.txt, motif-nearest-chart.svg and motif-nearest-preview.svg"

// What a run gives if it finds a chart.
pub fn charted(steps: Str, saved: Str) -> CommandResult {
  CommandResult { stdout: "{steps}\n\n{key}\n\n{saved}\n" }
}

pub fn expect_chart(text: Str, options: Str, steps: Str, saved: Str) {
  with_motif(text, () => {
    expect run_command("motif.txt {options}") == charted(steps, saved)
  })
}
