import random
import ../bracelet/color { Color }
import ../formats/motif_file
import ../testing/brute_force { Drawing, Edit }
import ../testing/ticking { TickingClock }
import ../testing/verdicts { verdict_on }

// The remedy's chart has to be of the drawing with just these edits, and in its colors.
fn edits_in(remedy: Remedy, drawing: Drawing) -> List<Edit> {
  cells = drawing.motif().cells
  edits = remedy.changes.map(change => {
    Edit { row: cells[change.at].row, knot: cells[change.at].left / 2, color: change.color }
  })

  expect remedy.chart.motif == drawing.edited(edits).motif()
  expect remedy.chart.plan.start.all(color => remedy.chart.motif.colors().has(color))
  edits
}

test "the changes are those of trying every recoloring" {
  set_time_limit(120s)
  var rng = random.new(4), counts = List<Int>(), hopeless = 0, settled_by_strays = 0
  while counts.size < 150 {
    drawing = Drawing.at_random(edit rng, 8)
    if drawing.strings > 5 or drawing.can_go_on_forever() { continue }
    kept = drawing.motif().colors().filter(_ => rng.chance(0.35))
    expected = drawing.fewest_edits(kept)
    outcome = find(verdict_on(drawing.motif()), ColorSet.of(kept), Deadline.after(1s))
    expect outcome.certainty is :certain
    match outcome.remedy {
      some(remedy) => {
        expect edits_in(remedy, drawing)
          == expected.min_by(edits => (edits.count(change => drawing.is_stray(change)), edits))
        if expected.min() != edits_in(remedy, drawing) { settled_by_strays += 1 }
        counts.push(remedy.changes.size)
      }
      none => {
        expect expected.is_empty()
        hopeless += 1
      }
    }
  }

  expect hopeless >= 5 and settled_by_strays >= 15 and counts.count(count => count > 1) >= 15
}

test "mirrored changes are those of trying every mirrored recoloring" {
  set_time_limit(120s)
  var rng = random.new(6), counts = List<Int>(), hopeless = 0, settled_by_strays = 0, dearer = 0
  while counts.size < 100 {
    drawing = Drawing.at_random(edit rng, 8).mirrored()
    if drawing.strings % 2 == 1 or drawing.strings * drawing.rows.size > 24 { continue }
    if drawing.can_go_on_forever() { continue }
    kept = drawing.motif().colors().filter(_ => rng.chance(0.5))
    expected = drawing.fewest_mirrored_edits(kept)
    least_of_any_shape = drawing.fewest_edits(kept).first()?.size
    untieable = verdict_on(drawing.motif())
    outcome = find(untieable, ColorSet.of(kept), Deadline.after(1s), stays_mirrored: true)
    expect outcome.certainty is not :uncertain
    expect (outcome.certainty is :certain) == (least_of_any_shape == outcome.remedy?.changes.size)
    match outcome.remedy {
      some(remedy) => {
        expect edits_in(remedy, drawing)
          == expected.min_by(edits => (edits.count(change => drawing.is_stray(change)), edits))
        if outcome.certainty is not :certain { dearer += 1 }
        if expected.min() != edits_in(remedy, drawing) { settled_by_strays += 1 }
        counts.push(remedy.changes.size)
      }
      none => {
        expect expected.is_empty()
        hopeless += 1
      }
    }
  }

  expect hopeless >= 5 and settled_by_strays >= 10 and counts.count(count => count > 1) >= 15
  expect dearer >= 10
}

test "wherever the time runs out, what's said is true" {
  rows = "AA B CC D AB C DA B".words().map(row => row.char_list().map(color.from_letter))
  drawing = Drawing { strings: 4, colors: 4, is_indented: false, rows }
  (untieable, fewest) = (verdict_on(drawing.motif()), drawing.fewest_edits([0]))
  Outcome { remedy: some(settled), certainty: :certain } =
    find(untieable, ColorSet.only(0), Deadline.after(1s)) else panic("it has one")
  var limit = 0ms, stages = List<Text>()
  while not stages.has("settled") {
    with Clock = TickingClock { time: Clock.monotonic() } {
      began = Clock.monotonic()
      outcome = find(untieable, ColorSet.only(0), Deadline.after(limit))

      // Each part of a counter may look at the clock once more.
      expect Clock.monotonic() - began <= limit + 30ms
      stages.push(match (outcome.remedy, outcome.certainty) {
        (none, :uncertain) => "none"
        (some(remedy), :uncertain) => {
          edits = edits_in(remedy, drawing)
          expect edits.all(change => rows[change.row][change.knot] != 0)
          "some"
        }
        (some(remedy), :certain) => {
          expect fewest.has(edits_in(remedy, drawing))
          if remedy.changes == settled.changes { "settled" } else { "fewest" }
        }
        (none, _) => panic("it has a remedy")
        (_, :certain_if_mirrored) => panic("it needn't stay mirrored")
      })
    }

    limit += 1ms + limit / 50
  }

  stages.dedup()
  expect stages == ["none", "some", "fewest", "settled"]
}

test "one change is the fewest, however little time is left" {
  untieable = verdict_on(motif_file.parse("R\nG\nB\nY").motif)
  with Clock = TickingClock { time: Clock.monotonic() } {
    var limit = 0ms, is_fewest = false
    while not is_fewest {
      outcome = find(untieable, ColorSet.empty(), Deadline.after(limit))
      expect not (outcome.certainty is :uncertain and outcome.remedy?.changes.size == 1)
      is_fewest = outcome.remedy is not none and outcome.certainty is :certain
      limit += 1ms
    }
  }
}
