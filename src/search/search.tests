import random
import ../formats/motif_file
import ../testing/brute_force { Drawing }
import ../testing/samples
import ../testing/ticking { TickingClock }

fn search(rows: Str) -> Outcome { find_chart(motif_file.parse(rows).motif, Deadline.after(1s)) }

const needs_two_copies = "ABC\nCC\nBAB\nAA"
const fails_only_later = "ACB\nAB\nCBC\nBA"

test "a chart may have to go through the motif twice" {
  expect search(needs_two_copies) is :found(chart) and chart.copies() == 2
}

test "a motif that can be tied a few times may still have no chart" {
  expect search(fails_only_later) is :impossible(untieable, _) and untieable.copies == 4
}

test "a chart ends as soon as the colors are back" {
  plan = Plan { start: [0, 0, 0], knots: List.filled(6, :forward) }
  expect shortest_chart(motif_file.parse("A\nA").motif, plan).copies() == 1
}

test "wherever the time runs out, a motif that has a chart isn't called impossible" {
  rows = motif_file.parse(needs_two_copies).motif
  with Clock = TickingClock { time: Clock.monotonic() } {
    var limit = 0ms
    while find_chart(rows, Deadline.after(limit)) is :out_of_time { limit += 1ms }
    expect limit > 20ms and find_chart(rows, Deadline.after(limit)) is :found(_)
  }
}

test "the verdict is that of trying every order" {
  var rng = random.new(1), found = 0, impossible = 0
  for _ in 0..800 {
    drawing = Drawing.at_random(edit rng, 8)
    expected = drawing.can_go_on_forever()
    match find_chart(drawing.motif(), Deadline.after(1s)) {
      :found(_) => {
        expect expected
        found += 1
      }
      :impossible(_, _) => {
        expect not expected
        impossible += 1
      }
      :out_of_time => panic("a test's clock stands still")
    }
  }

  expect found > 50 and impossible > 50
}

test "finds a chart for a wide band that was tied at random" {
  var rng = random.new(each(0..5))
  band = samples.tied_at_random(edit rng, 16, false, 20, colors: "ABCDE", has_dots: false)
  expect find_chart(band.motif(), Deadline.after(1s)) is :found(chart) and chart.copies() == 1
}

test "wherever the solver's patience runs out, the verdict is that of trying every order" {
  var rng = random.new(7), found_by_sieve = 0, impossible_by_sieve = 0
  for _ in 0..400 {
    drawing = Drawing.at_random(edit rng, 8)
    var patience = Patience { work_left: rng.below(2000) }
    outcome = ask_each_length(drawing.motif(), edit patience, Deadline.after(1s))
    if drawing.can_go_on_forever() {
      expect outcome is :found(chart) and chart.motif == drawing.motif()
      found_by_sieve += Int(patience.has_run_out())
    } else {
      expect outcome is :impossible(_, left_over) and left_over == patience
      impossible_by_sieve += Int(patience.has_run_out())
    }
  }

  expect found_by_sieve > 30 and impossible_by_sieve > 30
}

test "wherever the time runs out, the sieve gives no verdict or the right one" {
  (rows, has_chart) = each((needs_two_copies, true), (fails_only_later, false))
  (drawn, spent) = (motif_file.parse(rows).motif, Patience { work_left: 0 })
  with Clock = TickingClock { time: Clock.monotonic() } {
    var limit = 0ms
    while ask_sieve(drawn, spent, Deadline.after(limit)) is :out_of_time { limit += 1ms }
    expect limit > 3ms
      and (ask_sieve(drawn, spent, Deadline.after(limit)) is :found(_)) == has_chart
  }
}
