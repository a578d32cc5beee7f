// knots MOTIF [--out FOLDER] [--time LIMIT] [--nearest [--keep LETTERS] [--mirror]]
import cli
import io
import system
import ./bracelet/color
import ./bracelet/color_set { ColorSet }
import ./bracelet/motif { Motif }
import ./deadline { Deadline }
import ./formats/instructions
import ./formats/motif_file { Design }
import ./nearest/nearest
import ./nearest/nearest_messages
import ./saving { Destination, NotSaved }
import ./search/clash
import ./search/search { Untieable }

// Finds the strings and knots that tie a motif as a friendship bracelet.
data Options {
  motif: cli.File,       // a text file with a letter for each knot, in staggered rows
  out: cli.File?,        // where to save the pictures, if not in this folder
  time: Duration = 10s,  // how long to search
  nearest: Bool,         // if it's impossible, change the fewest knots and chart that
  keep: List<Text>,      // with --nearest, don't change the knots that have these letters
  mirror: Bool,          // with --nearest, keep a mirrored drawing the same on both sides
}
  where nearest or keep.is_empty(), "--keep needs --nearest",
    nearest or not mirror, "--mirror needs --nearest"

Options is cli.Cli {
  motif as "MOTIF", out as "-o --out FOLDER", time as "-t --time LIMIT", keep as "--keep LETTERS"
}

fn Options.destination(self) -> Destination { Destination { drawing: @motif, folder: @out } }

table Exit     | code: u8 {
  charted      | 0
  impossible   | 1
  bad_input    | 2
  out_of_time  | 3
  write_failed | 4
}

type Failure { exit: Exit, message: Text }

fn read_design(file: cli.File) -> Design {
  text = io.read_text(file.path()) catch e { fail Failure { exit: :bad_input, message: "{e}" } }
  motif_file.parse(text) catch mistake {
    fail Failure { exit: :bad_input, message: "{file.text()}: {mistake.message()}" }
  }
}

// Each use of --keep adds to the others.
fn kept_colors(keep: [Text], design: Design) -> ColorSet {
  letters = keep.join("").char_list()
  used = design.motif.colors()
  kept = letters.filter_map(color.from_letter).filter(named => used.has(named))
  if keep.has("") or kept.size < letters.size {
    choices = ColorSet.of(used).letters()
    message = "--keep takes one or more of the letters that the motif's knots use: {choices}"
    fail Failure { exit: :bad_input, message }
  }

  ColorSet.of(kept)
}

fn check_mirrored(drawing: Motif) {
  claim succeeds == drawing.is_mirrored()

  if not drawing.has_centered_rows() {
    message = "--mirror needs rows of two lengths, but the motif's rows are equally long"
    fail Failure { exit: :bad_input, message }
  }

  if drawing.first_lopsided_row() is some(row) {
    message = "--mirror needs a mirrored motif, but row {row + 1} reads differently from each end"
    fail Failure { exit: :bad_input, message }
  }
}

fn run(options: Options) -> Exit {
  // Only the search's own verdict, which is proved, is reported as impossible.
  claim if succeeds and result is :impossible { search.find_chart returned :impossible(_, _) }
  claim before clash.explain(_) { search.find_chart returned :impossible(_, _) }
  claim if not options.nearest { nearest.find never called }
  claim before search.find_chart(drawing, _) { not options.mirror or drawing.is_mirrored() }

  // No file is saved until it's been found not to be the drawing.
  claim before io.save(file, _, _) { io.is_same_file(options.motif.path(), file) returned false }
  claim never uses files except [files.read, io.make_folders, io.save]

  design = read_design(options.motif)
  kept = kept_colors(options.keep, design)
  if options.mirror { check_mirrored(design.motif) }
  limit = Deadline.after(options.time)
  match search.find_chart(design.motif, limit) {
    :found(chart) => {
      saved = saving.save_chart(options.destination(), chart, design.palette)
      print("{instructions.write(chart, design.palette)}\n{saved}")
      :charted
    }
    :impossible(untieable, _) if options.nearest =>
      run_nearest(options, design, untieable, kept, limit)
    :impossible(untieable, patience) => {
      print(clash.explain(clash.narrow(untieable, patience, limit)))
      :impossible
    }
    :out_of_time => {
      print(
        "Out of time after {options.time}. The motif may still have a chart: try a longer --time.\n"
      )
      :out_of_time
    }
  }
}

fn run_nearest(
  options: Options,
  design: Design,
  untieable: Untieable,
  kept: ColorSet,
  limit: Deadline,
) -> Exit {
  // Only the search's own verdicts, which are proved, are reported as certain.
  claim if succeeds and result is :impossible {
    any nearest.find returned found { found.remedy is none and found.certainty is not :uncertain }
  }

  claim before nearest_messages.explain(_, _, told, _) { nearest.find returned told }

  // With --mirror, whatever the verdict, the motif that's saved and printed is mirrored.
  claim before saving.save_nearest(_, chart, _) { not options.mirror or chart.motif.is_mirrored() }
  claim before instructions.write(chart, _) { not options.mirror or chart.motif.is_mirrored() }

  outcome = nearest.find(untieable, kept, limit, stays_mirrored: options.mirror)
  message = nearest_messages.explain(design.motif, kept, outcome, options.time)
  remedy = outcome.remedy else {
    print(message)
    return if outcome.certainty is :uncertain { :out_of_time } else { :impossible }
  }

  saved = saving.save_nearest(options.destination(), remedy.chart, design.palette)
  print("{message}\n{instructions.write(remedy.chart, design.palette)}\n{saved}")
  :charted
}

fn print(text: Str) {
  io.with_stdout(add => add(text)) catch e { fail Failure { exit: :write_failed, message: "{e}" } }
}

fn report(exit: Exit, message: Str) -> u8 {
  io.report(exit.code, "knots: {system.unquoted_line(message)}")
}

pub fn main() -> u8 {
  options = cli.read<Options>("knots") catch e { return cli.report(e) }
  exit = run(options) catch e {
    return match e {
      Failure(failure) => report(failure.exit, failure.message)
      NotSaved(failure) => report(:write_failed, failure.message)
    }
  }

  exit.code
}
