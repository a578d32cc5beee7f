// Draws the knot chart: the strings from top to bottom, with an arrow on each knot, and a key.
import colors
import markup
import ../bracelet/chart { Chart, Tie }
import ../bracelet/color { Color, Palette }
import ../bracelet/plan { Knot }
import ./instructions
import ./svg

const pitch = 36  // Between neighboring strings, and between rows.
const margin = 28
const start_y = 132  // The row of beads that gives the starting order.
const key_line = 34
const key_width = 560

// The path of the working string, around the middle of the knot.
table arrow(knot: Knot) -> Str {
  :forward          => "M-6 -6L6 6M6 -1V6H-1"
  :backward         => "M6 -6L-6 6M-6 -1V6H1"
  :forward_backward => "M-4 -8L5 -1L-4 7M-4 1V7H2"
  :backward_forward => "M4 -8L-5 -1L4 7M4 1V7H-2"
}

// `left` is the x of the first string.
type Sheet { chart: read Chart, palette: read Palette, left: Int }

pub fn draw(chart: Chart, palette: Palette, title: Str) -> Text {
  band_width = (chart.motif.strings - 1) * pitch
  width = max(max(band_width + 2 * pitch, key_width), svg.label_width(24, title)) + 2 * margin
  sheet = Sheet { chart, palette, left: (width - band_width) / 2 }
  end_y = row_y(chart.rows()) + pitch / 2

  var parts = [
    svg.label(width / 2, 40, 24, :middle, title),
    svg.label(width / 2, 68, 14, :middle, instructions.summary(chart)),
    svg.label(width / 2, start_y - 30, 13, :middle, "Start with the strings in this order"),
  ]
    + sheet.row_guides()
    + sheet.strings(end_y)

  for tie in chart.ties {
    parts.push(knot(sheet.knot_x(tie), row_y(tie.row), tie.knot, palette.dye(tie.shown()).rgb))
  }

  for position, start in chart.plan.start {
    for y in [start_y, end_y] { parts.push(sheet.bead(sheet.string_x(position), y, start)) }
  }

  parts.push(svg.label(width / 2, end_y + 32, 13, :middle, "The order is back: go on from row 1"))
  bottom = sheet.add_key(edit parts, (width - key_width) / 2, end_y + 80)
  svg.document("{title}: knot chart", width, bottom + margin, "#ffffff", parts)
}

fn row_y(row: Int) -> Int { start_y + pitch * 3 / 2 + row * pitch }

fn Sheet.string_x(self, position: Int) -> Int { @left + position * pitch }

fn Sheet.knot_x(self, tie: Tie) -> Int { @string_x(tie.left) + pitch / 2 }

// Numbers the rows on both sides, and shades every other one.
fn Sheet.row_guides(self) -> List<Html> {
  (left, right) = (@string_x(-1), @string_x(@chart.motif.strings))
  var parts = List<Html>()
  for row in 0..@chart.rows() {
    if row % 2 == 0 {
      parts.push("""
        <rect x="{left - 18}" y="{row_y(row) - pitch / 2}" width="{right - left + 36}" height="{pitch}" rx="8" fill="#f3f0ea"/>

        """)
    }

    for x in [left, right] {
      parts.push(svg.label(x, row_y(row), 13, :middle, "{row + 1}"))
    }
  }

  parts
}

// Draws each string from one knot to the next. Between rows, it's always at its position's x.
fn Sheet.strings(self, end_y: Int) -> List<Html> {
  var paths = List.filled_by(@chart.motif.strings, at => Text("M{@string_x(at)} {start_y}"))
  var parts = List<Html>()
  for tie in @chart.ties {
    (x, y) = (@knot_x(tie), row_y(tie.row))
    for (position, entering) in [(tie.left, tie.left_color), (tie.left + 1, tie.right_color)] {
      parts.push(@string("{paths[position]}V{y - pitch / 2}L{x} {y}", entering))
      paths[position] = "M{x} {y}L{@string_x(position)} {y + pitch / 2}"
    }
  }

  for position, start in @chart.plan.start {
    parts.push(@string("{paths[position]}V{end_y}", start))
  }

  parts
}

// The outline keeps a pale string visible.
fn Sheet.string(self, path: Str, color: Color) -> Html {
  """
    <path d="{path}" fill="none" stroke="{svg.ink}" stroke-width="8"/>
    <path class="string" d="{path}" fill="none" stroke="{svg.hex(@palette.dye(color).rgb)}" stroke-width="6"/>

    """
}

fn knot(x: Int, y: Int, kind: Knot, rgb: colors.Color) -> Html {
  """
    <circle class="knot" cx="{x}" cy="{y}" r="16" fill="{svg.hex(rgb)}" stroke="{svg.ink}" stroke-width="1.5"/>
    <path class="arrow" transform="translate({x} {y})" d="{arrow(kind)}" fill="none" stroke="{svg.ink_on(rgb)}" stroke-width="2.2"/>

    """
}

// A square with a color's letter, so that the order can be read without telling colors apart.
fn Sheet.bead(self, x: Int, y: Int, dyed: Color) -> Html {
  rgb = @palette.dye(dyed).rgb
  """
    <rect class="bead" x="{x - 12}" y="{y - 12}" width="24" height="24" rx="6" fill="{svg.hex(rgb)}" stroke="{svg.ink}"/>
    {svg.label(x, y, 14, :middle, "{color.letter(dyed)}", svg.ink_on(rgb))}
    """
}

// Explains the four arrows, and lists the strings to cut. Returns the y of its bottom.
fn Sheet.add_key(self, edit parts: List<Html>, left: Int, top: Int) -> Int {
  var y = top
  for kind in Knot.all {
    parts.push(knot(left + 16, y, kind, colors.rgb(255, 255, 255)))
    parts.push(svg.label(left + 44, y, 13, :start, "{kind.code}: {instructions.how_to_tie(kind)}"))
    y += key_line + 4
  }

  for (dyed, supply) in instructions.supplies(@chart, @palette) {
    parts.push(@bead(left + 16, y, dyed))
    parts.push(svg.label(left + 44, y, 13, :start, supply))
    y += key_line
  }

  y - key_line / 2
}
