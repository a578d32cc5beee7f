// knots MOTIF [--out FOLDER] [--time LIMIT] [--nearest [--keep LETTERS] [--mirror]]
import cli
import io
import system
import ./chart { Chart }
import ./chart_picture
import ./clash
import ./color { Palette }
import ./color_set { ColorSet }
import ./deadline { Deadline }
import ./instructions
import ./motif { Motif }
import ./motif_file { Design }
import ./nearest { Remedy }
import ./nearest_messages
import ./preview
import ./seal
import ./search { Untieable }

// Finds the strings and knots that tie a motif as a friendship bracelet.
data Options {
  motif: cli.File,       // a text file with a letter for each knot, in staggered rows
  out: cli.File?,        // where to save the pictures, if not in this folder
  time: Duration = 10s,  // how long to search
  nearest: Bool,         // if it's impossible, change the fewest knots and chart that
  keep: List<Text>,      // with --nearest, don't change the knots that have these letters
  mirror: Bool,          // with --nearest, keep a mirrored drawing the same on both sides
}
  where nearest or keep.is_empty(), "--keep needs --nearest",
    nearest or not mirror, "--mirror needs --nearest"

Options is cli.Cli {
  motif as "MOTIF", out as "-o --out FOLDER", time as "-t --time LIMIT", keep as "--keep LETTERS"
}

table Exit     | code: u8 {
  charted      | 0
  impossible   | 1
  bad_input    | 2
  out_of_time  | 3
  write_failed | 4
}

type Failure { exit: Exit, message: Text }

fn read_design(file: cli.File) -> Design {
  text = io.read_text(file.path()) catch e { fail Failure { exit: :bad_input, message: "{e}" } }
  motif_file.parse(text) catch mistake {
    fail Failure { exit: :bad_input, message: "{file.text()}: {mistake.message()}" }
  }
}

// Each use of --keep adds to the others.
fn kept_colors(keep: [Text], design: Design) -> ColorSet {
  letters = keep.join("").char_list()
  used = design.motif.colors()
  kept = letters.filter_map(color.from_letter).filter(named => used.has(named))
  if keep.has("") or kept.size < letters.size {
    choices = ColorSet.of(used).letters()
    message = "--keep takes one or more of the letters that the motif's knots use: {choices}"
    fail Failure { exit: :bad_input, message }
  }

  ColorSet.of(kept)
}

fn check_mirrored(drawing: Motif) {
  claim succeeds == drawing.is_mirrored()

  if not drawing.has_centered_rows() {
    message = "--mirror needs rows of two lengths, but the motif's rows are equally long"
    fail Failure { exit: :bad_input, message }
  }

  if drawing.first_lopsided_row() is some(row) {
    message = "--mirror needs a mirrored motif, but row {row + 1} reads differently from each end"
    fail Failure { exit: :bad_input, message }
  }
}

fn run(options: Options) -> Exit {
  // Only the search's own verdict, which is proved, is reported as impossible.
  claim if succeeds and result is :impossible { search.find_chart returned :impossible(_, _) }
  claim before clash.explain(_) { search.find_chart returned :impossible(_, _) }
  claim if not options.nearest { nearest.find never called }
  claim before search.find_chart(drawing, _) { not options.mirror or drawing.is_mirrored() }

  // No file is saved until it's been found not to be the drawing.
  claim before io.save(file, _, _) { io.is_same_file(options.motif.path(), file) returned false }
  claim never uses files except [files.read, io.make_folders, io.save]

  design = read_design(options.motif)
  kept = kept_colors(options.keep, design)
  if options.mirror { check_mirrored(design.motif) }
  limit = Deadline.after(options.time)
  match search.find_chart(design.motif, limit) {
    :found(chart) => {
      name = motif_name(options.motif.text())
      save(options, draw_pictures(name, chart, design.palette))
      print("{instructions.write(chart, design.palette)}\nSaved {options.pictures(name)}\n")
      :charted
    }
    :impossible(untieable, _) if options.nearest =>
      run_nearest(options, design, untieable, kept, limit)
    :impossible(untieable, patience) => {
      print(clash.explain(clash.narrow(untieable, patience, limit)))
      :impossible
    }
    :out_of_time => {
      print(
        "Out of time after {options.time}. The motif may still have a chart: try a longer --time.\n"
      )
      :out_of_time
    }
  }
}

fn run_nearest(
  options: Options,
  design: Design,
  untieable: Untieable,
  kept: ColorSet,
  limit: Deadline,
) -> Exit {
  // Only the search's own verdicts, which are proved, are reported as certain.
  claim if succeeds and result is :impossible {
    any nearest.find returned found { found.remedy is none and found.certainty is not :uncertain }
  }

  claim before nearest_messages.explain(_, _, told, _) { nearest.find returned told }

  // With --mirror, whatever the verdict, the motif that's saved and printed is mirrored.
  claim before give_remedy(_, _, given, _) { not options.mirror or given.chart.motif.is_mirrored() }

  outcome = nearest.find(untieable, kept, limit, stays_mirrored: options.mirror)
  message = nearest_messages.explain(design.motif, kept, outcome, options.time)
  if outcome.remedy is some(remedy) { return give_remedy(options, design, remedy, message) }
  print(message)
  if outcome.certainty is :uncertain { :out_of_time } else { :impossible }
}

fn give_remedy(options: Options, design: Design, remedy: Remedy, changes: Str) -> Exit {
  name = "{motif_name(options.motif.text())}-nearest"
  text = motif_file.write(Design { motif: remedy.chart.motif, palette: design.palette })
  changed = Output { name: "{name}.txt", contents: seal.add_to(text), is_sealed: true }
  save(options, [changed] + draw_pictures(name, remedy.chart, design.palette))

  steps = instructions.write(remedy.chart, design.palette)
  print("{changes}\n{steps}\nSaved {name}.txt, {options.pictures(name)}\n")
  :charted
}

// A file to save. A sealed one only replaces a file whose seal is unbroken.
data Output { name: Text, contents: Text, is_sealed: Bool = false }

fn draw_pictures(name: Str, chart: Chart, palette: Palette) -> List<Output> {
  [
    Output { name: "{name}-chart.svg", contents: chart_picture.draw(chart, palette, name) },
    Output { name: "{name}-preview.svg", contents: preview.draw(chart, palette, name) },
  ]
}

// Changes no file if any of them would replace the user's own work.
fn save(options: Options, outputs: [Output]) {
  claim before io.save(file, _, _) { io.is_same_file(options.motif.path(), file) returned false }

  {
    for output in outputs { check_replaceable(options, output) }
    io.make_folders(options.folder())

    // If the run stops partway, earlier pictures mustn't be left beside a new file. They're emptied
    // and not removed, so that one that's write-protected is left alone.
    for output in reverse outputs[1..] { io.save(options.path_of(output), "") }
    for output in outputs { io.save(options.path_of(output), output.contents) }
  } catch io.Error(e) {
    fail Failure { exit: :write_failed, message: "{e}" }
  }
}

fn check_replaceable(options: Options, output: Output) {
  file = options.path_of(output)
  problem = if io.is_same_file(options.motif.path(), file) {
    "is the drawing itself: rename it, or use another --out"
  } else if output.is_sealed and not is_missing_or_sealed(file) {
    "isn't as --nearest saved it: rename or remove it"
  } else {
    return
  }

  fail Failure { exit: :write_failed, message: "{output.name}{options.place()} {problem}" }
}

// Anything but a plain file is left unread, since a pipe could keep the run waiting.
fn is_missing_or_sealed(file: Path) -> Bool {
  found = io.stat(file) else return not io.exists(file)  // A link may lead nowhere.
  found.kind is :file and seal.is_unbroken(io.read(file))
}

fn Options.folder(self) -> Path { @out?.path() else "." }

fn Options.path_of(self, output: Output) -> Path { "{@folder()}/{output.name}" }

// Names the pictures, and says where they are.
fn Options.pictures(self, name: Str) -> Text { "{name}-chart.svg and {name}-preview.svg{@place()}" }

fn Options.place(self) -> Text {
  if @out is some(out) { " in {out.text()}" } else { "" }
}

// The file's name, without its folder or its extension.
fn motif_name(path: Str) -> Str {
  file = path.cut_last('/').1 else path
  stem = file.cut_last('.').0
  if stem.is_empty() { file } else { stem }
}

fn print(text: Str) {
  io.with_stdout(add => add(text)) catch e { fail Failure { exit: :write_failed, message: "{e}" } }
}

pub fn main() -> u8 {
  options = cli.read<Options>("knots") catch e { return cli.report(e) }
  exit = run(options) catch failure {
    return io.report(failure.exit.code, "knots: {system.unquoted_line(failure.message)}")
  }

  exit.code
}
