import random
import ../bracelet/motif { Cell }
import ../testing/samples

fn places(text: Str) -> List<(Int, Int)> {
  parse(text).motif.cells.map(cell => (Int(cell.row), Int(cell.left)))
}

fn refusal(text: Str) -> Text {
  _ = parse(text) catch mistake { return mistake.message() }
  "accepted"
}

fn expect_same_design(text: Str, plain: Str) {
  (design, expected) = (parse(text), parse(plain))
  expect design.motif.lines() == expected.motif.lines() and design.palette == expected.palette
}

test "long and short rows make an even number of strings" {
  expect parse("R B R\n B B").motif.strings == 6
  expect places("R B R\n B B") == [(0, 0), (0, 2), (0, 4), (1, 1), (1, 3)]
  expect places("BB\nRBR") == [(0, 1), (0, 3), (1, 0), (1, 2), (1, 4)]
}

test "equal rows make an odd number, and the indentation says which is shifted" {
  expect parse("RB\nBR").motif.strings == 5
  expect places(each("RB\nBR", "R B\n B R", "  R B\n   B R")) == [(0, 0), (0, 2), (1, 1), (1, 3)]
  expect places(" R B\nB R") == [(0, 1), (0, 3), (1, 0), (1, 2)]
}

// Text that's pasted from a web page or a word processor often has such spaces.
test "a row can be indented with any kind of space" {
  space = each("\u{a0}", "\u{2003}", "\u{3000}")
  expect places("{space}R B\nB R") == places(" R B\nB R")
  expect places("{space}R B\n  B R") == places("R B\n B R")
  expect places("  R B\n{space}B R") == places(" R B\nB R")
}

// Some editors put a tab in place of eight spaces. With the first row shifted, this has no chart.
test "a tab isn't taken for less than seven spaces" {
  expect refusal("       R B\n\tB R\n       B W\n\tB G")
    == "line 2: which row is shifted depends on how wide a tab is: indent with spaces"
}

test "a no-break space can come before a comment, or around a color" {
  expect refusal(each("\u{a0}# Hearts", "R\u{a0}= crimson", "R = crimson\u{a0}") + "\nR\n R")
    == "accepted"
}

test "each letter is read as the knot at its own row and place" {
  sample = each(samples.all())
  var drawn = List<Cell>()
  for row, letters in sample.rows {
    for at, letter in letters.char_list() {
      left = sample.first_string(row) + 2 * at
      drawn.push(Cell {
        row,
        left,
        color: if letter == '.' { none } else { Color(Int(letter) - 'A') },
      })
    }
  }

  parsed = parse(sample.file()).motif
  expect parsed.strings == sample.strings and parsed.cells == drawn
}

test "comments, blank lines, case, CR LF and a byte-order mark don't matter" {
  design = parse("\u{feff}# R = blue\r\n\r\nr = #d22\r\nr\tB\r\n .\r\n")
  expect design.motif.lines() == ["R B", " ."]
  expect design.motif.colors().map(used => design.palette.dye(used).name) == ["#d22", "royalblue"]
}

// Shift-Return puts U+2028 in the text in some editors, and a vertical tab in others.
test "a soft line break ends a row, or a comment" {
  expect parse("R R\u{2028} W\nB B\u{2028} W\n").motif.lines() == ["R R", " W", "B B", " W"]
  expect parse("# Stripes\u{b}R R\u{b} R\nB B\n B\n").motif.lines() == ["R R", " R", "B B", " B"]
}

// Unicode says that each of these has to end a line.
const breaks = "\n\r\u{b}\u{c}\u{85}\u{2028}\u{2029}"

test "a file has the same lines, whichever breaks end them" (seed: Int) {
  var rng = random.new(seed)
  plain = "# A comment\n" + (rng.choice(samples.all()) else panic("no samples")).file()
  endings = breaks.char_list().map(ending => Text("{ending}")) + ["\r\n"]
  var text = ""
  for line in plain.lines() { text.add(line + endings[rng.below(endings.size)]) }

  expect_same_design(text, plain)
  expect refusal(text + "?").starts_with("line {plain.lines().size + 1}: ")
}

// Every kind of space but the tab, which has no one width.
fn spaces() -> List<Char> {
  List
    .filled_by(0x10000, code => Char.of(u32(code)))
    .filter_map(character => character)
    .filter(character => character.is_space() and not "\t{breaks}".char_list().has(character))
}

test "any kind of space is read as a plain one, wherever it is" (seed: Int) {
  var rng = random.new(seed)
  rows = (rng.choice(samples.all()) else panic("no samples")).file()
  plain = " # R = red \n \n R = rgb(220 20 60) \n" + rows.replace("R", "R ")
  kinds = spaces()
  var text = ""
  for character in plain.chars {
    text.push_char(if character == ' ' { kinds[rng.below(kinds.size)] } else { character })
  }

  expect_same_design(text, plain)
}

// The text as an editor shows it, with a tab stop after every so many columns.
fn on_screen(lines: [Text], tab_width: Int) -> Text {
  lines
    .map(line => {
      var shown = ""
      for character in line.chars {
        shown.push_char(if character == '\t' { ' ' } else { character })
        while character == '\t' and shown.size % tab_width != 0 { shown.push(' ') }
      }

      shown
    })
    .join("\n")
}

const indents: List<Text> = ["", " ", "  ", "    ", "        ", "\t", "\t ", " \t", "   \t", "\t\t"]

test "a motif is read as editors show it, and is refused only if they disagree" {
  lines: List<Text> = [each(indents) + "R\tB", each(indents) + each("B R", "B")]
  seen = Set.of(List.filled_by(7, at => places(on_screen(lines, 2 + at)))).keys()
  if seen is [agreed] {
    expect places(lines.join("\n")) == agreed
  } else {
    expect refusal(lines.join("\n")).contains("how wide a tab is")
  }
}

// Tidy rows with a few slips in their indents, and some lines between them that aren't rows.
fn untidy_drawing(edit rng: random.Rng, letters: [Text; 2]) -> List<Text> {
  usual = [indents[rng.below(indents.size)], indents[rng.below(indents.size)]]
  var lines = List<Text>()
  for row in 0..2 + 2 * rng.below(6) {
    if rng.chance(0.2) {
      lines.push(indents[rng.below(indents.size)] + ["", "# A comment"][rng.below(2)])
    }

    indent = if rng.chance(0.2) { indents[rng.below(indents.size)] } else { usual[row % 2] }
    lines.push(indent + letters[row % 2])
  }

  lines
}

// The line and the column of each row's first knot, which is an R.
fn row_starts(screen: Str) -> List<(Int, Int)> {
  var starts = List<(Int, Int)>()
  for index, line in screen.lines() {
    if line.find('R') is some(column) { starts.push((index + 1, column)) }
  }

  starts
}

// The answer that a drawing of equal rows should get, going by what each editor shows.
fn answer_on_screen(lines: [Text]) -> Text {
  screens = List.filled_by(7, at => row_starts(on_screen(lines, 2 + at)))
  [first_shifted] = Set.of(screens.map(rows => if rows[0].1 > rows[1].1 { 0 } else { 1 })).keys()
    else return "line {screens[0][1].0}: which row is shifted depends on how wide a tab is"

  var contradicted = List<Int>()
  for rows in screens {
    for shifted in first_shifted..rows.size by 2 {
      for other in [shifted - 1, shifted + 1] {
        if rows.get(other) is some((line, column)) and rows[shifted].1 < column {
          contradicted.push(max(line, rows[shifted].0))
        }
      }
    }
  }

  topmost = contradicted.min() else return "row {first_shifted + 1} is shifted"
  "line {topmost}: this row's indent disagrees with the first two rows"
}

fn answer(lines: [Text]) -> Text {
  design = parse(lines.join("\n")) catch mistake { return mistake.message() }
  if design.motif.cells[0].left == 1 { "row 1 is shifted" } else { "row 2 is shifted" }
}

test "equal rows are read only in a stagger that no editor shows contradicted" (seed: Int) {
  var rng = random.new(seed)
  for _ in 0..20 {
    letters = Text("R" + " B".repeat(rng.below(3)))
    lines = untidy_drawing(edit rng, [letters, letters])
    expect answer(lines).starts_with(answer_on_screen(lines))
  }
}

test "long and short rows are read the same whatever their indents" (seed: Int) {
  var rng = random.new(seed)
  lines = untidy_drawing(edit rng, if rng.chance(0.5) { ["R B", "R"] } else { ["R", "R B"] })
  expect_same_design(lines.join("\n"), lines.map(line => Text(line.trim())).join("\n"))
}

test "any other mistake is reported before indents that contradict each other" {
  pasted = "G R\nG W\n W B\nR G\n"
  expect refusal(pasted + "R G").starts_with("staggered rows repeat in pairs")
  expect refusal(pasted + "R G\nR") == "line 6: this row should have 2 knots"
  expect refusal(pasted + "R G\nR ?").starts_with("line 6: '?' isn't a knot")
  expect refusal(pasted + "R = reddish").starts_with("line 5: expected a solid color")
  expect refusal(pasted + "B = red") == "R and B are the same color: use one letter for both"
  expect refusal(".\n.\n .\n.") == "the motif has no colored knots"
}

test "each mistake is explained" {
  expect refusal(each("", "R = red", ". .\n .")) == "the motif has no colored knots"
  expect refusal(each("R", "R R\n R\nR R")).starts_with("staggered rows repeat in pairs")
  expect refusal("RRR\nR") == "line 2: neighboring rows can differ by one knot at most"
  expect refusal("RR\nR\n\nRR\nRR") == "line 5: this row should have 1 knot"
  expect refusal("RR\né") == "line 2: 'é' isn't a knot: use a letter, or a dot for any color"
  expect refusal(each("RR = red", "= red", "1 = red")).starts_with("line 1: a color needs one")
  expect refusal(each("R = reddish", "R =", "R = transparent")).starts_with("line 1: expected a")
  expect refusal("R = red\nr = blue") == "line 2: R already has a color"
  expect refusal("B = #f00\nR\nB") == "R and B are the same color: use one letter for both"
  expect refusal("B = #f00\nG\nB") == "accepted"
}

table Piece | text: Str {
  red       | "R"
  blue      | "b"
  dot       | "."
  space     | " "
  no_break  | "\u{a0}"
  no_width  | "\u{200b}"
  tab       | "\t"
  new_line  | "\n"
  soft_line | "\u{2028}"
  equals    | "="
  dye       | "teal"
}

test "any text is refused, or gives a motif that reads back the same" (pieces: List<Piece>) {
  design = parse(pieces.map(piece => piece.text).join("")) catch _ { return }
  again = parse(design.motif.lines().join("\n")).motif
  expect again.strings == design.motif.strings and again.cells == design.motif.cells
}

expect write(parse("# Spots\nw = #FFF3DC\nrw.\nk=rgb(1 2 3)\nWR"))
  == "W = #FFF3DC\nK = rgb(1 2 3)\n\nR W .\n W R\n"

test "a design that's written is read back the same" {
  sample = each(samples.all())
  design = parse(sample.file())
  expect parse(write(design)) == design
}
