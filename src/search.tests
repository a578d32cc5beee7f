import random
import ./color { Color }
import ./motif_file

fn search(rows: Str) -> Outcome { find_chart(motif_file.parse(rows).motif, Deadline.after(1s)) }

const needs_two_copies = "ABC\nCC\nBAB\nAA"
const fails_only_later = "ACB\nAB\nCBC\nBA"

test "a chart may have to go through the motif twice" {
  expect search(needs_two_copies) is :found(chart) and chart.copies() == 2
}

test "a motif that can be tied a few times may still have no chart" {
  expect search(fails_only_later) is :impossible(untieable) and untieable.copies == 4
}

test "a chart ends as soon as the colors are back" {
  plan = Plan { start: [0, 0, 0], knots: List.filled(6, :forward) }
  expect shortest_chart(motif_file.parse("A\nA").motif, plan).copies() == 1
}

// Each look at this clock takes a millisecond.
type TickingClock { time: MonotonicTime }

TickingClock is Clock {
  forward now, monotonic_micros

  fn monotonic(edit self) -> MonotonicTime {
    @time += 1ms
    @time
  }
}

test "wherever the time runs out, a motif that has a chart isn't called impossible" {
  rows = motif_file.parse(needs_two_copies).motif
  with Clock = TickingClock { time: Clock.monotonic() } {
    var limit = 0ms
    while find_chart(rows, Deadline.after(limit)) is :out_of_time { limit += 1ms }
    expect limit > 20ms and find_chart(rows, Deadline.after(limit)) is :found(_)
  }
}

// The model, which shares nothing with the search. Returns each order that the strings can be in
// after a row, whose first knot is at `first`.
fn orders_after(before: Set<List<Int>>, first: Int, row: [Color?]) -> Set<List<Int>> {
  var orders = copy before
  for at, wanted in row {
    left = first + 2 * at
    var next = Set<List<Int>>()
    for order in orders {
      if wanted is some(shown) and order[left] != shown and order[left + 1] != shown { continue }
      var swapped = copy order
      swapped.swap(left, left + 1)
      next.extend([order, swapped])
    }

    orders = next
  }

  orders
}

// Starts from every order, and ties copy after copy until the set of orders stops shrinking.
fn can_go_on_forever(strings: Size, colors: Int, is_indented: Bool, rows: [List<Color?>]) -> Bool {
  var orders = Set<List<Int>>()
  for number in 0..colors.pow(strings) {
    orders.add(List.filled_by(strings, at => number / colors.pow(at) % colors))
  }

  loop {
    count = orders.size
    for at, row in rows {
      orders = orders_after(orders, (at + if is_indented { 1 } else { 0 }) % 2, row)
    }

    if orders.size == count { return count > 0 }
  }
}

test "the verdict is that of trying every order" {
  var rng = random.new(1), found = 0, impossible = 0
  for _ in 0..800 {
    (strings, colors, is_indented) = (Size(3 + rng.below(4)), 2 + rng.below(3), rng.chance(0.5))
    rows = List.filled_by(Size(2 + 2 * rng.below(4)), row => {
      knots = (strings - (row + if is_indented { 1 } else { 0 }) % 2) / 2
      List<Color?>.filled_by(knots, _ => if rng.chance(0.1) {
        none
      } else {
        Color(rng.below(colors))
      })
    })

    expected = can_go_on_forever(strings, colors, is_indented, rows)
    match find_chart(Motif(strings, is_indented, rows), Deadline.after(1s)) {
      :found(_) => {
        expect expected
        found += 1
      }
      :impossible(_) => {
        expect not expected
        impossible += 1
      }
      :out_of_time => panic("a test's clock stands still")
    }
  }

  expect found > 50 and impossible > 50
}

test "finds a chart for a wide band that was tied at random" {
  var rng = random.new(each(0..5))
  var order = List.filled_by(16, _ => Color(rng.below(5))), rows = List<List<Color?>>()

  // The second half makes the first half's swaps in reverse, which brings the strings back.
  swaps = List.filled_by(10, row => List.filled_by(16, _ => row > 0 and rng.chance(0.7)))
  for row in 0..20 {
    var shown = List<Color?>()
    for left in row % 2..15 by 2 {
      shown.push(order[left + rng.below(2)])
      if row != 10 and swaps[min(row, 20 - row)][left] { order.swap(left, left + 1) }
    }

    rows.push(shown)
  }

  expect find_chart(Motif(16, false, rows), Deadline.after(1s)) is :found(chart)
    and chart.copies() == 1
}
