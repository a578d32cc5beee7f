// Reads a motif's file, which README.md describes:
//
//     # A comment
//     R = crimson
//     R W W R
//      R . R
import ./color { Color, Dye, Palette }
import ./motif { Motif }

pub data Design { motif: Motif, palette: Palette }

pub data Mistake { line: Int?, problem: Problem }

pub type Problem =
  | not_a_knot(Char)
  | not_a_letter
  | not_a_dye
  | dyed_twice(Color)
  | same_dye(Color, Color)
  | no_colors
  | odd_rows
  | not_staggered
  | unclear_indent
  | wrong_length(expected: Int)

type Row { line: Int, indent: Text, colors: List<Color?> }

pub fn parse(text: Str) -> Design {
  var rows = List<Row>(), palette = Palette {}
  for index, content in with_plain_whitespace(text).lines() {
    line = index + 1
    if content.is_blank() or content.trim().starts_with("#") { continue }
    match content.cut('=') {
      (name, some(dye)) => set_dye(edit palette, name.trim(), dye.trim()) catch problem {
        fail Mistake { line, problem }
      }
      (_, none) => rows.push(parse_row(line, content))
    }
  }

  laid_out = lay_out(rows)
  check_dyes_differ(laid_out.colors(), palette)
  Design { motif: laid_out, palette }
}

// Pasted text has many kinds of line break and space, which look alike. This leaves only LFs, plain
// spaces and tabs, since those are all that `lines`, `trim` and CSS colors know.
fn with_plain_whitespace(text: Str) -> Text {
  var plain = ""
  for character in text.trim_prefix("\u{feff}").replace("\r\n", "\n").chars {
    plain.push_char(match character {
      '\n' | '\r' | '\u{b}' | '\u{c}' | '\u{85}' | '\u{2028}' | '\u{2029}' => '\n'
      _ if character.is_space() and character != '\t' => ' '
      else => character
    })
  }

  plain
}

fn set_dye(edit palette: Palette, name: Str, dye: Str) {
  [character] = name.char_list() else fail Problem.not_a_letter
  dyed = color.from_letter(character) else fail Problem.not_a_letter
  if palette.chosen.has(dyed) { fail Problem.dyed_twice(dyed) }
  palette.chosen[dyed] = Dye.parse(dye) else fail Problem.not_a_dye
}

fn parse_row(line: Int, content: Str) -> Row {
  var colors = List<Color?>(), indent = ""
  for character in content.chars {
    if character.is_space() {
      if colors.is_empty() { indent.push_char(character) }
      continue
    }

    wanted = color.from_letter(character)
    if wanted is none and character != '.' {
      fail Mistake { line, problem: :not_a_knot(character) }
    }

    colors.push(wanted)
  }

  Row { line, indent, colors }
}

// The first two rows settle how many strings there are, and which rows are indented.
fn lay_out(rows: [Row]) -> Motif {
  if rows.all(row => row.colors.all(wanted => wanted is none)) {
    fail Mistake { line: none, problem: :no_colors }
  }

  if rows.size % 2 == 1 { fail Mistake { line: none, problem: :odd_rows } }
  (upper, lower) = (rows[0].colors.size, rows[1].colors.size)
  if (upper - lower).abs() > 1 { fail Mistake { line: rows[1].line, problem: :not_staggered } }

  strings = upper + lower + 1
  starts_indented = if upper == lower { is_further_in(rows[0], rows[1]) } else { upper < lower }
  for index, row in rows {
    expected = motif.knots_in_row(strings, motif.first_string(index, starts_indented))
    if row.colors.size != expected {
      fail Mistake { line: row.line, problem: :wrong_length(expected) }
    }
  }

  Motif(strings, starts_indented, rows.map(row => row.colors))
}

// The file doesn't say how wide its author's editor made a tab, so all the usual widths have to
// agree.
fn is_further_in(upper: Row, lower: Row) -> Bool {
  answers =
    [2, 3, 4, 5, 6, 7, 8].map(tab_width => upper.column(tab_width) > lower.column(tab_width))
  if answers.has(true) and answers.has(false) {
    fail Mistake { line: lower.line, problem: :unclear_indent }
  }

  answers[0]
}

// Where the row's first knot appears on the screen.
fn Row.column(self, tab_width: Int) -> Int {
  var column = 0
  for character in @indent.chars {
    column += if character == '\t' { tab_width - column % tab_width } else { 1 }
  }

  column
}

// The search takes two letters for two colors. If their strings looked the same, it could call a
// motif impossible that isn't.
fn check_dyes_differ(used: [Color], palette: Palette) {
  for at, second in used {
    for first in used[..at] {
      if palette.dye(first).rgb.rgba == palette.dye(second).rgb.rgba {
        fail Mistake { line: none, problem: :same_dye(first, second) }
      }
    }
  }
}

pub fn Mistake.message(self) -> Text {
  problem: Text = match @problem {
    :not_a_knot(character) => "'{character}' isn't a knot: use a letter, or a dot for any color"
    :not_a_letter => "a color needs one letter before the =, as in R = crimson"
    :not_a_dye => "expected a solid color after the =, such as crimson or #dc143c"
    :dyed_twice(dyed) => "{color.letter(dyed)} already has a color"
    :same_dye(first, second) =>
      "{color.letter(first)} and {color.letter(second)} are the same color: use one letter for both"
    :no_colors => "the motif has no colored knots"
    :odd_rows => "staggered rows repeat in pairs: add a row, which can be all dots, or remove one"
    :not_staggered => "neighboring rows can differ by one knot at most"
    :unclear_indent => "which row is shifted depends on how wide a tab is: indent with spaces"
    :wrong_length(expected) => "this row should have {expected.with_noun("knot", "knots")}"
  }

  if @line is some(line) { "line {line}: {problem}" } else { problem }
}
