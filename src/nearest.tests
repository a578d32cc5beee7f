import random
import ./color { Color }
import ./motif_file
import ./testing/brute_force { Drawing, Edit }
import ./testing/ticking { TickingClock }
import ./testing/verdicts { verdict_on }

// The remedy's chart has to be of the drawing with just these edits, and in its colors.
fn edits_in(remedy: Remedy, drawing: Drawing) -> List<Edit> {
  cells = drawing.motif().cells
  edits = remedy.changes.map(change => {
    Edit { row: cells[change.at].row, knot: cells[change.at].left / 2, color: change.color }
  })

  expect remedy.chart.motif == drawing.edited(edits).motif()
  expect remedy.chart.plan.start.all(color => remedy.chart.motif.colors().has(color))
  edits
}

test "the changes are those of trying every recoloring" {
  set_time_limit(120s)
  var rng = random.new(4), counts = List<Int>(), hopeless = 0, settled_by_strays = 0
  while counts.size < 150 {
    drawing = Drawing.at_random(edit rng, 8)
    if drawing.strings > 5 or drawing.can_go_on_forever() { continue }
    kept = drawing.motif().colors().filter(_ => rng.chance(0.35))
    expected = drawing.fewest_edits(kept)
    match find(verdict_on(drawing.motif()), ColorSet.of(kept), Deadline.after(1s)) {
      :fewest(remedy) => {
        expect edits_in(remedy, drawing)
          == expected.min_by(edits => (edits.count(change => drawing.is_stray(change)), edits))
        if expected.min() != edits_in(remedy, drawing) { settled_by_strays += 1 }
        counts.push(remedy.changes.size)
      }
      :hopeless => {
        expect expected.is_empty()
        hopeless += 1
      }
      :best_so_far(_) | :out_of_time => panic("a test's clock stands still")
      :fewest_if_mirrored(_) | :hopeless_if_mirrored => panic("it needn't stay mirrored")
    }
  }

  expect hopeless >= 5 and settled_by_strays >= 15 and counts.count(count => count > 1) >= 15
}

test "mirrored changes are those of trying every mirrored recoloring" {
  set_time_limit(120s)
  var rng = random.new(6), counts = List<Int>(), hopeless = 0, settled_by_strays = 0, dearer = 0
  while counts.size < 100 {
    drawing = Drawing.at_random(edit rng, 8).mirrored()
    if drawing.strings % 2 == 1 or drawing.strings * drawing.rows.size > 24 { continue }
    if drawing.can_go_on_forever() { continue }
    kept = drawing.motif().colors().filter(_ => rng.chance(0.5))
    expected = drawing.fewest_mirrored_edits(kept)
    least_of_any_shape = drawing.fewest_edits(kept).first()?.size
    untieable = verdict_on(drawing.motif())
    outcome = find(untieable, ColorSet.of(kept), Deadline.after(1s), stays_mirrored: true)
    match outcome {
      :fewest(remedy) | :fewest_if_mirrored(remedy) => {
        expect edits_in(remedy, drawing)
          == expected.min_by(edits => (edits.count(change => drawing.is_stray(change)), edits))
        expect (outcome is :fewest(_)) == (least_of_any_shape == remedy.changes.size)
        if outcome is not :fewest(_) { dearer += 1 }
        if expected.min() != edits_in(remedy, drawing) { settled_by_strays += 1 }
        counts.push(remedy.changes.size)
      }
      :hopeless | :hopeless_if_mirrored => {
        expect expected.is_empty() and (outcome is :hopeless) == (least_of_any_shape is none)
        hopeless += 1
      }
      :best_so_far(_) | :out_of_time => panic("a test's clock stands still")
    }
  }

  expect hopeless >= 5 and settled_by_strays >= 10 and counts.count(count => count > 1) >= 15
  expect dearer >= 10
}

test "wherever the time runs out, what's said is true" {
  rows = "AA B CC D AB C DA B".words().map(row => row.char_list().map(color.from_letter))
  drawing = Drawing { strings: 4, colors: 4, is_indented: false, rows }
  (untieable, fewest) = (verdict_on(drawing.motif()), drawing.fewest_edits([0]))
  :fewest(settled) = find(untieable, ColorSet.only(0), Deadline.after(1s)) else panic("it has one")
  var limit = 0ms, stages = List<Text>()
  while not stages.has("settled") {
    with Clock = TickingClock { time: Clock.monotonic() } {
      began = Clock.monotonic()
      outcome = find(untieable, ColorSet.only(0), Deadline.after(limit))

      // Each part of a counter may look at the clock once more.
      expect Clock.monotonic() - began <= limit + 30ms
      stages.push(match outcome {
        :out_of_time => "none"
        :best_so_far(remedy) => {
          edits = edits_in(remedy, drawing)
          expect edits.all(change => rows[change.row][change.knot] != 0)
          "some"
        }
        :fewest(remedy) => {
          expect fewest.has(edits_in(remedy, drawing))
          if remedy.changes == settled.changes { "settled" } else { "fewest" }
        }
        :hopeless | :hopeless_if_mirrored => panic("it has a remedy")
        :fewest_if_mirrored(_) => panic("it needn't stay mirrored")
      })
    }

    limit += 1ms + limit / 50
  }

  stages.dedup()
  expect stages == ["none", "some", "fewest", "settled"]
}

test "changes are counted from 1 with the dots, and lost letters are listed by the alphabet" {
  drawing = motif_file.parse(" . Y\nR R\n R R\nB R").motif
  changes: List<Change> = [Change { at: 1, color: 17 }, Change { at: 6, color: 17 }]
  changed = Original { motif: drawing, kept: ColorSet.empty() }.changed(changes)
  :found(chart) = search.find_chart(changed, Deadline.after(1s)) else panic("it's all red")
  expect explain(drawing, ColorSet.empty(), Remedy { changes, chart }, :best_so_far) == """
    Impossible as drawn. Changed 2 knots, but time ran out, so fewer may do:
    Row 1, knot 2: Y becomes R
    Row 4, knot 1: B becomes R
    No B is left. Try --keep B.
    No Y is left. Try --keep Y.

    """
}

test "one change is the fewest, however little time is left" {
  untieable = verdict_on(motif_file.parse("R\nG\nB\nY").motif)
  with Clock = TickingClock { time: Clock.monotonic() } {
    var limit = 0ms, is_fewest = false
    while not is_fewest {
      outcome = find(untieable, ColorSet.empty(), Deadline.after(limit))
      expect not (outcome is :best_so_far(remedy) and remedy.changes.size == 1)
      is_fewest = outcome is :fewest(_)
      limit += 1ms
    }
  }
}
