// Draws the finished bracelet: the chart tied several times, with the strings gathered at each end.
import markup
import ../bracelet/chart { Chart }
import ../bracelet/color { Color, Palette }
import ./svg

const pitch = 12  // Between neighboring strings, and between rows.
const margin = 70
const fringe = 60  // The loose ends beyond each gathering knot.

// The band is long enough to look like a bracelet, and always shows that it repeats.
const fewest_rows = 56
const fewest_repeats = 3

pub fn repeats(chart: Chart) -> Int { max(fewest_rows.ceil_div(chart.rows()), fewest_repeats) }

pub fn draw(chart: Chart, palette: Palette, title: Str) -> Text {
  band_width = (chart.motif.strings - 1) * pitch
  band_height = (repeats(chart) * chart.rows() - 1) * pitch
  tail = 40 + band_width / 3  // From the band to a gathering knot.
  (left, top) = (margin, 24 + fringe + tail)
  fills = chart.plan.start.map(start => svg.hex(palette.dye(start).rgb))

  var parts = gathered_end(fills, left, top, top - tail)
    + gathered_end(fills, left, top + band_height, top + band_height + tail)
  parts.push("""
    <rect x="{left}" y="{top}" width="{band_width}" height="{band_height}" fill="#8d8580"/>

    """)

  for position in [0, chart.motif.strings - 1] {
    parts.append(edge(chart, palette, position, left + position * pitch, top))
  }

  for repeat in 0..repeats(chart) {
    for tie in chart.ties {
      y = top + (repeat * chart.rows() + tie.row) * pitch
      fill = svg.hex(palette.dye(tie.shown()).rgb)
      parts.push(knot(left + tie.left * pitch + pitch / 2, y, tie.knot.shows_left, fill))
    }
  }

  (width, height) = (band_width + 2 * margin, band_height + 2 * top)
  svg.document("{title}: preview", width, height, "#dfe6e9", parts)
}

// An outer string skips every other row, and can be seen on its way down to each of its knots. If
// it skips the last row, it goes on down to meet its loose end.
fn edge(chart: Chart, palette: Palette, position: Int, x: Int, top: Int) -> List<Html> {
  var stops = List<(Int, Color)>()
  for repeat in 0..repeats(chart) {
    for tie in chart.ties {
      row = repeat * chart.rows() + tie.row
      if position == tie.left { stops.push((row, tie.left_color)) }
      if position == tie.left + 1 { stops.push((row, tie.right_color)) }
    }
  }

  stops.push((repeats(chart) * chart.rows() - 1, chart.plan.start[position]))
  var parts = List<Html>(), from = 0
  for (to, dyed) in stops {
    if to == from { continue }
    path = "M{x} {top + from * pitch}V{top + to * pitch}"
    parts.push(strand("edge", path, svg.hex(palette.dye(dyed).rgb)))
    from = to
  }

  parts
}

// A knot is two wraps side by side, which lean the way that the working string goes.
fn knot(x: Int, y: Int, leans_right: Bool, fill: Str) -> Html {
  """
    <g class="place" transform="translate({x} {y}) rotate({if leans_right { 45 } else { -45 }})">
    <rect class="knot" x="-9.5" y="-8.5" width="19" height="17" rx="5" fill="{fill}" stroke="#000" stroke-opacity=".3" stroke-width=".8"/>
    <path d="M0 -7.5Q1.5 0 0 7.5" fill="none" stroke="#000" stroke-opacity=".14"/>
    <path d="M-5 -4.5V1M4.5 -4.5V1" stroke="#fff" stroke-opacity=".25" stroke-width="2.5"/>
    </g>

    """
}

// The strings leave the band at `band_y`, are bound together at `knot_y`, and then spread out.
fn gathered_end(fills: [Text], left: Int, band_y: Int, knot_y: Int) -> List<Html> {
  middle = left + (fills.size - 1) * pitch / 2
  outward = (knot_y - band_y).sign()
  bend_y = (band_y + knot_y) / 2
  var parts = List<Html>()
  for position, fill in fills {
    x = left + position * pitch
    bound_x = middle + (x - middle) * 8 / (middle - left)
    tip_y = knot_y + outward * (fringe - position * 7 % 4 * 4)  // The ends are cut unevenly.
    path = "M{x} {band_y}C{x} {bend_y} {bound_x} {bend_y} {bound_x} {knot_y}"
      + "Q{bound_x} {(knot_y + tip_y) / 2} {middle + (x - middle) / 2} {tip_y}"
    parts.push(strand("loose-end", path, fill))
  }

  for wrap in -2..=2 {
    parts.push(strand("binding", "M{middle - 10} {knot_y + 5 * wrap - 1}l20 3", fills[0]))
  }

  parts
}

fn strand(class: Str, path: Str, fill: Str) -> Html {
  """
    <path d="{path}" fill="none" stroke="#000" stroke-opacity=".35" stroke-width="6.5"/>
    <path class="{class}" d="{path}" fill="none" stroke="{fill}" stroke-width="5"/>

    """
}
