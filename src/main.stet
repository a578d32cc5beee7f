// knots MOTIF
import cli
import io
import system
import ./motif_file

// Finds the strings and knots that tie a motif as a friendship bracelet.
data Options { motif: cli.File }

Options is cli.Cli { motif as "MOTIF" }

const exit_bad_input = 2

fn report_error(exit_code: u8, message: Str) -> u8 {
  io.report(exit_code, "knots: {system.unquoted_line(message)}")
}

fn main() -> u8 {
  options = cli.read<Options>("knots") catch e { return cli.report(e) }
  text = io.read_text(options.motif.path()) catch e { return report_error(exit_bad_input, "{e}") }
  design = motif_file.parse(text) catch mistake {
    return report_error(exit_bad_input, "{options.motif.text()}: {mistake.message()}")
  }

  Console.print("{design.motif.strings} strings, {design.motif.rows} rows")
  0
}
