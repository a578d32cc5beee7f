import random
import ../../bracelet/chart { Chart }
import ../../formats/motif_file
import ../../testing/brute_force { Drawing }
import ../network { Network }

test "the verdict is that of the slow model, and a loop is a chart" {
  var rng = random.new(3), loops = List<Int>(), ends = List<Int>()
  for _ in 0..800 {
    drawing = Drawing.at_random(edit rng, 8)
    motif = drawing.motif()
    match sift(motif, Deadline.after(1s)) {
      :lasting(lasting) => {
        found = find_loop(motif, lasting, Deadline.after(1s)) else panic("it has a loop")
        plan = Network.looped(motif, found.copies).plan(motif, found.coloring)
        expect Chart.of(motif, plan) is not none
        loops.push(found.copies)
      }
      :gone_after(copies) => {
        expect not drawing.can_go_on_forever()
        ends.push(copies)
      }
      :undecided => panic("a test's clock stands still")
    }
  }

  expect loops.size > 50 and ends.size > 50 and loops.has(2) and ends.has(2)
}

test "it stops at the limit on copies, and when time runs out" {
  motif = motif_file.parse("ACB\nAB\nCBC\nBA").motif
  expect sift(motif, Deadline.after(1s), most_copies: 4) is :gone_after(4)
  expect sift(motif, Deadline.after(1s), most_copies: 3) is :undecided
  expect sift(motif, Deadline.after(0s)) is :undecided

  plain = motif_file.parse("A\nA").motif
  :lasting(lasting) = sift(plain, Deadline.after(1s)) else panic("it can be tied")
  expect find_loop(plain, lasting, Deadline.after(0s)) is none
}

test "it takes 40 rows of 8 strings in five colors, 10 in four and 12 in three" {
  (most_strings, most_colors) = each((8, 5), (10, 4), (12, 3))
  for strings in 3..=most_strings {
    for colors in 1..=most_colors {
      rows = List.filled_by(40, row => {
        List<Color?>.filled((strings - row % 2) / 2, Color(row % colors))
      })

      expect can_take(Motif(Size(strings), false, rows))
    }
  }
}
