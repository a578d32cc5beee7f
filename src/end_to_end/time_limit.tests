// What a run says and saves when its time runs out, at each stage of the search.
import server/scenarios { CommandResult, read_file, run_command }
import ../bracelet/chart { Chart }
import ../bracelet/color
import ../bracelet/plan { Knot, Plan }
import ../formats/chart_picture
import ../formats/motif_file
import ../formats/preview
import ../main
import ../testing/command { nearest_files, with_motif }
import ../testing/drawings { chevron, dots, four_colors_on_three_strings }
import ../testing/samples
import ../testing/ticking { TickingClock }

test "a search with no time gives no verdict, and exits with 3" with scenarios {
  with_motif(each(chevron, dots, four_colors_on_three_strings), () => {
    stdout = "Out of time after 0s. The motif may still have a chart: try a longer --time.\n"
    expect run_command("motif.txt --time 0s") == CommandResult { exit_code: 3, stdout }
    expect read_file("motif-chart.svg") is none
  })
}

fn main_with_ticking_clock() -> u8 {
  with Clock = TickingClock { time: Clock.monotonic() } { main.main() }
}

fn with_ticking_clock(text: Str, scene: fn()) {
  scenarios.run(main_with_ticking_clock, autostart: false, files: [("motif.txt", text)], scene)
}

test "a verdict stands if the time runs out while it's being tidied" with scenarios {
  (text, verdict) = each((chevron, 0), ("R\n R\nG\n G\nB\n B\nY\n Y", 1))
  with_ticking_clock(text, () => {
    var limit = 0ms, first = run_command("motif.txt --time 0s")
    while first.exit_code == 3 {
      expect first.stdout.starts_with("Out of time") and read_file("motif-chart.svg") is none
      limit += 1ms + limit / 4
      first = run_command("motif.txt --time {limit}")
    }

    tidied = run_command("motif.txt --time 1h")
    expect first.exit_code == verdict and tidied.exit_code == verdict
    expect first.stdout != tidied.stdout
  })
}

test "wherever the time runs out, the nearest motif's steps and files are as it says"
    with scenarios {
  text = "A A\n B\nC C\n D\nA B\n C\nD A\n B\n"
  with_ticking_clock(text, () => {
    expect stages_as_time_grows(text, "", () => {})
      == ["no verdict", "no chart", "best so far", "fewest"]
  })
}

test "wherever the time runs out, the motif that --mirror saves is mirrored" with scenarios {
  text = "A A\n B\nB B\n C\nD D\n B\n"
  with_ticking_clock(text, () => {
    stages = stages_as_time_grows(text, "--mirror", () => {
      saved = read_file("motif-nearest.txt") else panic("not saved")
      expect saved.lines()[1..].all(row => row.words().list() == row.words().list().reversed())
    })

    expect stages == ["no verdict", "no chart", "best so far", "fewest if mirrored", "fewest"]
  })
}

// Runs `--nearest --keep A` with a longer limit each time, until the fewest changes are certain.
// Returns the stages that its answers went through, and calls `check_saved` after each chart.
fn stages_as_time_grows(drawing: Str, options: Str, check_saved: fn()) -> List<Text> {
  var limit = 0ms, stages = List<Text>()
  while not stages.has("fewest") {
    result = run_command("motif.txt --nearest {options} --keep A --time {limit}")
    if result.exit_code == 3 {
      stages.push(stage_of_timeout(result.stdout, limit))
      expect nearest_files.all(file => read_file(file) is none)
    } else {
      expect result.exit_code == 0
      stages.push(stage_of_remedy(result.stdout, drawing))
      check_saved()
    }

    limit += 1ms * (1 + limit.ms() / 16)
  }

  stages.dedup()
  stages
}

fn stage_of_timeout(stdout: Str, limit: Duration) -> Text {
  advice = stdout.trim_prefix("Out of time after {limit}. ")
  if advice == "The motif may still have a chart: try a longer --time.\n" { return "no verdict" }
  expect advice
    == "The motif is impossible as drawn, but a near one may have a chart: try a longer --time.\n"
  "no chart"
}

// Makes the listed changes by hand, to a drawing whose As are kept. That has to give the saved
// motif, and the printed steps have to tie it.
fn stage_of_remedy(stdout: Str, drawing: Str) -> Text {
  var rows = drawing.lines().map(line => line.words().map(letter => Text(letter)))
  listed = stdout.lines().filter(line => line.contains(" becomes "))
  for line in listed {
    ([row, knot], [_, _, _, _, from, _, to]) = (samples.integers(line), line.words().list())
      else panic("a change has a row, a knot and two letters")
    expect rows[row - 1][knot - 1] == from and from != "A" and from != to
    rows[row - 1][knot - 1] = to
  }

  saved = motif_file.parse(read_file("motif-nearest.txt") else "")
  expect saved.motif == motif_file.parse(rows.map(row => row.join(" ")).join("\n")).motif
  chart = Chart.of(saved.motif, plan_in(stdout)) else panic("the steps don't tie the saved motif")
  expect read_file(nearest_files[1]) == chart_picture.draw(chart, saved.palette, "motif-nearest")
  expect read_file(nearest_files[2]) == preview.draw(chart, saved.palette, "motif-nearest")

  verdict = stdout.lines()[0].trim_prefix("Impossible as drawn. Changed {listed.size} knots, ")
  if verdict == "the fewest that will do:" { return "fewest" }
  if verdict == "the fewest that keep it mirrored:" { return "fewest if mirrored" }
  expect verdict == "but time ran out, so fewer may do:"
  "best so far"
}

fn plan_in(stdout: Str) -> Plan {
  var plan = Plan { start: [], knots: [] }
  for line in stdout.lines() {
    if line.strip_prefix("Start, from the left: ") is some(letters) {
      plan.start = letters.char_list().filter_map(color.from_letter)
    } else if not plan.start.is_empty() and line.starts_with("Row") {
      for code in line.words() {
        if Knot.all.first_where(knot => knot.code == code) is some(knot) { plan.knots.push(knot) }
      }
    }
  }

  plan
}
