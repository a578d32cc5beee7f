// Reads and writes a motif's file, which README.md describes:
//
//     # A comment
//     R = crimson
//     R W W R
//      R . R
import ../bracelet/color { Color, Dye, Palette }
import ../bracelet/motif { Motif }

pub data Design { motif: Motif, palette: Palette }

pub data Mistake { line: Int?, problem: Problem }

pub type Problem =
  | not_a_knot(Char)
  | not_a_letter
  | not_a_dye
  | dyed_twice(Color)
  | same_dye(Color, Color)
  | no_colors
  | odd_rows
  | not_staggered
  | unclear_indent
  | contrary_indent
  | wrong_length(expected: Int)

// The file doesn't say how wide its author's editor made a tab, so all the usual widths are tried.
const tab_widths = [2, 3, 4, 5, 6, 7, 8]

type Row { line: Int, indent: Text, colors: List<Color?> }

pub fn parse(text: Str) -> Design {
  var rows = List<Row>(), palette = Palette {}
  for index, content in with_plain_whitespace(text).lines() {
    line = index + 1
    if content.is_blank() or content.trim().starts_with("#") { continue }
    match content.cut('=') {
      (name, some(dye)) => set_dye(edit palette, name.trim(), dye.trim()) catch problem {
        fail Mistake { line, problem }
      }
      (_, none) => rows.push(parse_row(line, content))
    }
  }

  laid_out = lay_out(rows)
  check_dyes_differ(laid_out.colors(), palette)

  // This comes last, so that any other mistake is reported first.
  check_indents_agree(rows, starts_indented: laid_out.cells[0].left == 1)
  Design { motif: laid_out, palette }
}

pub fn write(design: Design) -> Text {
  var text = ""
  for dyed, dye in design.palette.chosen { text.add("{color.letter(dyed)} = {dye.name}\n") }
  if not text.is_empty() { text.push('\n') }
  for line in design.motif.lines() { text.add("{line}\n") }
  text
}

// Pasted text has many kinds of line break and space, which look alike. This leaves only LFs, plain
// spaces and tabs, since those are all that `lines`, `trim` and CSS colors know.
fn with_plain_whitespace(text: Str) -> Text {
  var plain = ""
  for character in text.trim_prefix("\u{feff}").replace("\r\n", "\n").chars {
    plain.push_char(match character {
      '\n' | '\r' | '\u{b}' | '\u{c}' | '\u{85}' | '\u{2028}' | '\u{2029}' => '\n'
      _ if character.is_space() and character != '\t' => ' '
      else => character
    })
  }

  plain
}

fn set_dye(edit palette: Palette, name: Str, dye: Str) {
  [character] = name.char_list() else fail Problem.not_a_letter
  dyed = color.from_letter(character) else fail Problem.not_a_letter
  if palette.chosen.has(dyed) { fail Problem.dyed_twice(dyed) }
  palette.chosen[dyed] = Dye.parse(dye) else fail Problem.not_a_dye
}

fn parse_row(line: Int, content: Str) -> Row {
  var colors = List<Color?>(), indent = ""
  for character in content.chars {
    if character.is_space() {
      if colors.is_empty() { indent.push_char(character) }
      continue
    }

    wanted = color.from_letter(character)
    if wanted is none and character != '.' {
      fail Mistake { line, problem: :not_a_knot(character) }
    }

    colors.push(wanted)
  }

  Row { line, indent, colors }
}

// The first two rows settle how many strings there are, and which rows are indented.
fn lay_out(rows: [Row]) -> Motif {
  if rows.all(row => row.colors.all(wanted => wanted is none)) {
    fail Mistake { line: none, problem: :no_colors }
  }

  if rows.size % 2 == 1 { fail Mistake { line: none, problem: :odd_rows } }
  (upper, lower) = (rows[0].colors.size, rows[1].colors.size)
  if (upper - lower).abs() > 1 { fail Mistake { line: rows[1].line, problem: :not_staggered } }

  strings = upper + lower + 1
  starts_indented = if upper == lower { is_further_in(rows[0], rows[1]) } else { upper < lower }
  for index, row in rows {
    expected = motif.knots_in_row(strings, motif.first_string(index, starts_indented))
    if row.colors.size != expected {
      fail Mistake { line: row.line, problem: :wrong_length(expected) }
    }
  }

  Motif(strings, starts_indented, rows.map(row => row.colors))
}

// Every width of a tab has to give the same answer.
fn is_further_in(upper: Row, lower: Row) -> Bool {
  answers = tab_widths.map(tab_width => upper.column(tab_width) > lower.column(tab_width))
  if answers.has(true) and answers.has(false) {
    fail Mistake { line: lower.line, problem: :unclear_indent }
  }

  answers[0]
}

// Where the rows are equally long, only their indents show the stagger. If they contradict each
// other, there's no telling which one is the slip.
fn check_indents_agree(rows: [Row], starts_indented: Bool) {
  if rows[0].colors.size != rows[1].colors.size { return }
  for lower in 1..rows.size {
    is_lower_shifted = motif.first_string(lower, starts_indented) == 1
    (shifted, other) = if is_lower_shifted { (lower, lower - 1) } else { (lower - 1, lower) }
    if tab_widths.any(width => rows[shifted].column(width) < rows[other].column(width)) {
      fail Mistake { line: rows[lower].line, problem: :contrary_indent }
    }
  }
}

// Where the row's first knot appears on the screen.
fn Row.column(self, tab_width: Int) -> Int {
  var column = 0
  for character in @indent.chars {
    column += if character == '\t' { tab_width - column % tab_width } else { 1 }
  }

  column
}

// The search takes two letters for two colors. If their strings looked the same, it could call a
// motif impossible that isn't.
fn check_dyes_differ(used: [Color], palette: Palette) {
  for at, second in used {
    for first in used[..at] {
      if palette.dye(first).rgb.rgba == palette.dye(second).rgb.rgba {
        fail Mistake { line: none, problem: :same_dye(first, second) }
      }
    }
  }
}

pub fn Mistake.message(self) -> Text {
  problem: Text = match @problem {
    :not_a_knot(character) => "'{character}' isn't a knot: use a letter, or a dot for any color"
    :not_a_letter => "a color needs one letter before the =, as in R = crimson"
    :not_a_dye => "expected a solid color after the =, such as crimson or #dc143c"
    :dyed_twice(dyed) => "{color.letter(dyed)} already has a color"
    :same_dye(first, second) =>
      "{color.letter(first)} and {color.letter(second)} are the same color: use one letter for both"
    :no_colors => "the motif has no colored knots"
    :odd_rows => "staggered rows repeat in pairs: add a row, which can be all dots, or remove one"
    :not_staggered => "neighboring rows can differ by one knot at most"
    :unclear_indent => "which row is shifted depends on how wide a tab is: indent with spaces"
    :contrary_indent => "this row's indent disagrees with the first two rows: "
      + "check those too, since the slip is often there"
    :wrong_length(expected) => "this row should have {expected.with_noun("knot", "knots")}"
  }

  if @line is some(line) { "line {line}: {problem}" } else { problem }
}
