import random
import ../bracelet/color
import ../formats/motif_file
import ../testing/brute_force { Drawing }
import ../testing/ticking { TickingClock }
import ../testing/verdicts { verdict_on }

fn narrowed(untieable: Untieable, limit: Duration = 1s) -> Untieable {
  narrow(untieable, search.patience_with(untieable.motif), Deadline.after(limit))
}

const crowded = "RRRR\nRRR\nYYYY\nYYY\nGGGG\nGGG\nBBBB\nBBB"

test "a clash is a part of the motif that's impossible, and needs each of its knots" {
  drawn = motif_file.parse(crowded).motif
  clash = narrowed(verdict_on(drawn)).motif
  expect search.find_chart(clash, Deadline.after(1s)) is :impossible(_, _)
  for at, cell in clash.cells {
    if cell.color is none { continue }
    expect cell == drawn.cells[at]
    expect search.find_chart(clash.with_free_cells(at, at + 1), Deadline.after(1s)) is :found(_)
  }
}

test "with no time left, the clash is the whole motif" {
  drawn = motif_file.parse(crowded).motif
  expect narrowed(verdict_on(drawn), 0s).motif.cells == drawn.cells
}

// Small motifs that have no chart.
fn impossible_drawings(count: Int) -> List<Drawing> {
  var rng = random.new(2), drawings = List<Drawing>()
  while drawings.size < count {
    drawing = Drawing.at_random(edit rng, 12)
    if not drawing.can_go_on_forever() { drawings.push(drawing) }
  }

  drawings
}

// Reads a clash from its text alone. It has to lie over the drawing, and be impossible by itself.
fn read_clash(text: Str, drawing: Drawing) -> Drawing {
  lines = text.lines()[3..]
  expect lines.size == drawing.rows.size
  var clash = Drawing { ..drawing, rows: [] }
  for row, line in lines {
    (label, some(knots)) = line.cut_text(":  ") else panic("a row has a label")
    expect label.words().list() == ["Row", "{row + 1}"] and label.size == lines[0].find(':')
    letters = knots.words().list()
    expect knots == " ".repeat(drawing.first_string(row)) + letters.join(" ")
    expect letters.size == drawing.rows[row].size
    for at, letter in letters {
      expect letter == "."
        or (drawing.rows[row][at] is some(drawn) and letter == "{color.letter(drawn)}")
    }

    clash.rows.push(letters.map(letter => color.from_letter(letter.char_list()[0])))
  }

  expect not clash.can_go_on_forever()
  clash
}

fn colored_knots(drawing: Drawing) -> List<(Int, Int)> {
  var places = List<(Int, Int)>()
  for row, knots in drawing.rows {
    for at, knot in knots {
      if knot is not none { places.push((row, at)) }
    }
  }

  places
}

// These clashes need every knot, as most do. The next test has two that don't.
test "a printed clash lies over the motif, is impossible, and needs each of its knots" {
  var freed = 0, long = 0
  for drawing in impossible_drawings(60) {
    untieable = verdict_on(drawing.motif())
    clash = read_clash(explain(narrowed(untieable)), drawing)
    for (row, at) in colored_knots(clash) {
      var freer = copy clash
      freer.rows[row][at] = none
      expect freer.can_go_on_forever()
    }

    if clash != drawing { freed += 1 }
    if clash.rows.size >= 10 { long += 1 }
  }

  expect freed > 40 and long > 10
}

test "wherever the solver's patience runs out, the sieve narrows to the same clash" {
  var rng = random.new(8), by_sieve = 0
  for drawing in impossible_drawings(60) {
    untieable = verdict_on(drawing.motif())
    var clash = copy untieable, patience = Patience { work_left: rng.below(1 << rng.below(18)) }
    free_needless_cells(edit clash, 0, clash.motif.cells.size, edit patience, Deadline.after(1s))
    expect clash.motif == narrowed(untieable).motif
    by_sieve += Int(patience.has_run_out())
  }

  expect by_sieve > 30
}

// Narrowing makes a short search of one length. With one more dot, the first clash is still
// impossible but only over more copies, and the second takes a longer search to show it.
test "a clash that keeps a needless knot is still a clash" {
  (strings, is_indented, letters) =
    each((4, false, "CC A BC D BA B AC A"), (5, true, "BB CC AA AA BA AB CD .D CA AA CD AD"))

  rows = letters.words().map(row => row.char_list().map(color.from_letter))
  drawing = Drawing { strings, colors: 4, is_indented, rows }
  clash = read_clash(explain(narrowed(verdict_on(drawing.motif()))), drawing)
  expect colored_knots(clash).size < colored_knots(drawing).size
}

test "wherever the time runs out, narrowing stops and what's printed is still a clash" {
  drawing = each(impossible_drawings(6))
  untieable = verdict_on(drawing.motif())
  narrowest = explain(narrowed(untieable))
  var texts: List<Text> = [explain(untieable)], limit = 0ms
  while texts.last() != narrowest {
    with Clock = TickingClock { time: Clock.monotonic() } {
      began = Clock.monotonic()
      texts.push_unique(explain(narrowed(untieable, limit)))

      // Each level of the halving may look at the clock once more.
      expect Clock.monotonic() - began <= limit + 12ms
    }

    limit += 1ms + limit / 8  // Trying each millisecond would take minutes.
  }

  // More time only ever frees more knots.
  var wider = copy drawing
  for text in texts { wider = read_clash(text, wider) }
  expect texts.size > 2
}
