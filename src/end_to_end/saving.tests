// Which files a run saves, what it leaves if it's stopped, and which files it never replaces.
import file_details
import system
import server/scenarios { CommandResult, read_file, run_command }
import ../formats/chart_picture
import ../formats/instructions
import ../formats/preview
import ../main
import ../testing/command { charted, nearest_files, pictures, saved_pictures, with_motif }
import ../testing/drawings { beads, chevron, dots, four_colors_on_three_strings, tulip }
import ../testing/samples

test "pictures are named after the motif, and go in the folder that's asked for" with scenarios {
  with_motif(chevron, () => {
    expect run_command("motif.txt -o camp/ana").stdout.ends_with(" in camp/ana\n")
    for kind in ["chart", "preview"] {
      picture = read_file("camp/ana/motif-{kind}.svg") else panic("not saved")
      expect picture.contains("{kind}</title>") and picture.contains("#ffd700")
    }
  })
}

test "a drawing with dots gets its steps, and just its two pictures are saved" with scenarios {
  steps = """
    6 strings, repeating every 4 rows
    Strings: W: 3 #fff3dc, R: 2 red, B: 1 royalblue
    Start, from the left: W R W B W R

    Row 1:  B   F   B
    Row 2:    FB  FB
    Row 3:  F   F   B
    Row 4:    BF  BF
    """

  with_motif(dots, () => {
    expect run_command("motif.txt --out camp/pictures")
      == charted(steps, "{saved_pictures} in camp/pictures")
    expect all_files().keys().sorted()
      == ["camp/pictures/motif-chart.svg", "camp/pictures/motif-preview.svg", "motif.txt"]
  })
}

// instructions.tests, chart_picture.tests and preview.tests check that what each of those modules
// makes of a chart shows its bracelet. So this only has to show that they get the same chart.
test "the steps and both pictures are of one chart, and replace earlier pictures" with scenarios {
  sample = each(samples.all().last_items(4))
  (found, palette) = (sample.chart(), sample.palette())
  with_motif(sample.file(), () => {
    for kind in ["chart", "preview"] { scenarios.write_file("motif-{kind}.svg", "earlier") }
    expect run_command("motif.txt").stdout.starts_with(instructions.write(found, palette))
    expect read_file("motif-chart.svg") == chart_picture.draw(found, palette, "motif")
    expect read_file("motif-preview.svg") == preview.draw(found, palette, "motif")
  })
}

test "a picture that can't be saved exits with 4" with scenarios {
  with_motif(chevron, () => {
    result = run_command("motif.txt -o motif.txt")
    expect result.exit_code == 4 and result.stdout == "" and result.stderr.contains("motif.txt")
  })
}

test "a nearest motif that can't be saved exits with 4, and prints no steps" with scenarios {
  with_motif(tulip, () => {
    result = run_command("motif.txt --nearest -o motif.txt")
    expect result.exit_code == 4 and result.stdout == "" and result.stderr.contains("motif.txt")
  })
}

test "a disk that fills up doesn't leave the new chart with an earlier preview" with scenarios {
  with_motif(chevron, () => {
    for kind in ["chart", "preview"] { scenarios.write_file("motif-{kind}.svg", "earlier") }
    scenarios.main_host().edit_disk(disk => { disk.free_bytes = 30_000 })  // Only the chart fits.
    expect run_command("motif.txt").exit_code == 4
    expect read_file("motif-chart.svg") != "earlier" and read_file("motif-preview.svg") != "earlier"
  })
}

// Whether each file has red in it, leaving out any that's missing or empty.
fn red_in(files: [Text]) -> List<Bool> {
  files.filter_map(file => {
    contents = read_file(file) else ""
    if contents.is_empty() { return none }
    if file.ends_with(".txt") { return contents.contains("R") }
    expect contents.ends_with("</svg>\n")
    contents.contains("#ff0000")
  })
}

test "whatever stops a run, the pictures are never of two bracelets" with scenarios {
  with_motif("R\n R", () => {
    expect run_command("motif.txt").exit_code == 0 and red_in(pictures) == [true, true]
    scenarios.write_file("motif.txt", "Y\n Y")
    result = simulate(() => run_command("motif.txt"))
    expect Set.of(red_in(pictures)).size <= 1
    if result.exit_code != 0 { expect run_command("motif.txt").exit_code == 0 }
    expect red_in(pictures) == [false, false]
  })
}

test "whatever stops a run, the nearest motif's files are never of two bracelets" with scenarios {
  with_motif("R\n G\nB\n Y", () => {
    expect run_command("motif.txt --nearest --keep R").exit_code == 0
    expect red_in(nearest_files) == [true, true, true]
    scenarios.write_file("motif.txt", "K\n G\nB\n Y")
    result = simulate(() => run_command("motif.txt --nearest"))
    expect Set.of(red_in(nearest_files)).size <= 1
    if result.exit_code != 0 { expect run_command("motif.txt --nearest").exit_code == 0 }
    expect red_in(nearest_files) == [false, false, false]
  })
}

fn all_files() -> Map<Text, List<u8>> { scenarios.main_host().edit_disk(disk => copy disk.files) }

// The run has to exit with 4 and this message, print no steps and change no file.
fn expect_refusal(command: Str, message: Str) {
  before = all_files()
  expect run_command(command) == CommandResult { exit_code: 4, stderr: "knots: {message}\n" }
  expect all_files() == before
}

fn edited_message(file: Str) -> Text { "{file} isn't as --nearest saved it: rename or remove it" }

test "a nearest motif that was touched up is left alone, and can be charted" with scenarios {
  steps = """
    6 strings, repeating every 10 rows
    Strings: G: 1 forestgreen, W: 3 white, B: 1 royalblue, Y: 1 yellow
    Start, from the left: G W B W Y W

    Row  1:  B   B   B
    Row  2:    B   BF
    Row  3:  F   F   FB
    Row  4:    FB  BF
    Row  5:  F   B   FB
    Row  6:    F   BF
    Row  7:  F   B   F
    Row  8:    FB  F
    Row  9:  BF  BF  B
    Row 10:    FB  B
    """

  with_motif(beads, () => {
    expect run_command("motif.txt --nearest").exit_code == 0
    scenarios.write_file("motif-nearest.txt", beads.replace("R", "G"))
    expect_refusal("motif.txt --nearest", edited_message("motif-nearest.txt"))

    saved = "Saved motif-nearest-chart.svg and motif-nearest-preview.svg"
    expect run_command("motif-nearest.txt") == charted(steps, saved)
  })
}

test "an edited nearest motif doesn't stop a run that wouldn't save it" with scenarios {
  (text, options, exit_code) = each(
    (chevron.trim_prefix("Y = gold\n"), "", 0),
    (beads, "--keep WRGBY", 1),
    (beads, "--time 0s", 3),
  )

  with_motif(text, () => {
    usual = run_command("motif.txt --nearest {options}")
    edited = "# My own\nR R\n B\n"
    scenarios.write_file("motif-nearest.txt", edited)
    expect run_command("motif.txt --nearest {options}") == usual and usual.exit_code == exit_code
    expect read_file("motif-nearest.txt") == edited
  })
}

test "nothing is saved if a folder or a broken link has the nearest motif's name" with scenarios {
  with_motif(beads, () => {
    if each(true, false) {
      scenarios.write_file("motif-nearest.txt/notes", "mine")
    } else {
      file_details.make_symlink("nowhere", "motif-nearest.txt")
    }

    expect_refusal("motif.txt --nearest", edited_message("motif-nearest.txt"))
  })
}

// An edit puts these bytes in place of the ones from `at` on, counted from either end of the file.
data TouchUp { at: u8, is_from_end: Bool, removed: u8, added: List<u8> }

fn TouchUp.of(self, text: [u8]) -> List<u8> {
  offset = Int(@at) % (text.size + 1)
  from = if @is_from_end { text.size - offset } else { offset }
  concat([text[..from], @added, text[min(from + @removed, text.size)..]])
}

table Attempt | drawing: Str                          | options: Str {
  first       | four_colors_on_three_strings          | "--nearest"
  keeping     | four_colors_on_three_strings          | "--nearest --keep R"
  dyed_mirror | "R = gold\nA A\n B\nR R\n D\nE E\n B" | "--nearest --mirror"
}

type Step = attempt(Attempt) | touch_up(TouchUp) | undo | remove
type Steps = List<Step> where it.size <= 8

test "--nearest replaces its motif just when that's as it saved it" (steps: Steps) with scenarios {
  file = "camp/motif-nearest.txt"
  once: List<Step> = [:attempt(:first)]
  with_motif("", () => {
    var saved = List<u8>()
    for step in once + steps + once {
      now = scenarios.read_file_bytes(file)
      match step {
        :attempt(attempt) => {
          scenarios.write_file("motif.txt", attempt.drawing)
          command = "motif.txt {attempt.options} --out camp"
          if now is some(edited) and edited != saved {
            expect_refusal(command, edited_message("motif-nearest.txt in camp"))
          } else {
            expect run_command(command).exit_code == 0
            saved = scenarios.read_file_bytes(file) else panic("not saved")
            expect run_command("motif.txt {attempt.options}").exit_code == 0
            expect scenarios.read_file_bytes("motif-nearest.txt") == saved
          }
        }
        :touch_up(touch_up) => scenarios.write_file(file, touch_up.of(now else []))
        :undo => scenarios.write_file(file, saved)
        :remove => if now is not none { scenarios.remove_file(file) }
      }
    }
  })
}

fn drawing_message(file: Str) -> Text {
  "{file} is the drawing itself: rename it, or use another --out"
}

test "a chart isn't saved over the drawing" with scenarios {
  (text, options, chart) =
    each((chevron, "", "c-chart.svg"), (beads, "--nearest", "c-nearest-chart.svg"))
  scenarios.run(main.main, autostart: false, files: [(chart, text)], () => {
    file_details.make_symlink(system.any_path(chart), "c.txt")
    expect_refusal("c.txt {options}", drawing_message(chart))
  })
}

type Link = to_output | from_output | hard

// A first run shows which files are saved, so this covers any that's added later.
test "whichever file of a run is the drawing, by whatever link, nothing is saved" with scenarios {
  (text, options, count) = each((chevron, "", 2), (beads, "--nearest", 3))
  (link, out) = (each(Link.all), each("camp", "camp/../camp"))
  with_motif(text, () => {
    expect run_command("motif.txt {options} --out camp").exit_code == 0
    outputs = all_files().keys().filter(file => file != "motif.txt")
    expect outputs.size == count

    output = each(outputs)
    (drawing, other) = (system.any_path("camp/motif.txt"), system.any_path(output))
    name = output.trim_prefix("camp/")
    scenarios.remove_file(output)
    scenarios.write_file(if link is :from_output { "camp/motif.txt" } else { output }, text)
    match link {
      :to_output => file_details.make_symlink(system.any_path(name), drawing)
      :from_output => file_details.make_symlink("motif.txt", other)
      :hard => file_details.make_hard_link(other, drawing)
    }

    expect_refusal("camp/motif.txt {options} --out {out}", drawing_message("{name} in {out}"))
  })
}
