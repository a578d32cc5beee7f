import random

fn every_order(strings: Size, colors: [Color]) -> List<List<Color>> {
  var all: List<List<Color>> = [[]]
  for _ in 0..strings {
    all = all.flat_map(order => colors.map(color => order + [color]))
  }

  all
}

// The last three have columns in more than one word.
test "knots leave the orders that a plain list has" {
  (strings, base) = each((3, 1), (3, 5), (4, 3), (5, 4), (7, 2), (4, 9), (6, 5), (8, 3))
  var rng = random.new(each(0..3))
  colors = List.filled_by(base, index => Color(25 - 2 * index))
  all = every_order(strings, colors)
  var orders = Orders.all(strings, colors), model = Set.of(all)
  for _ in 0..12 {
    left = Size(rng.below(strings - 1))
    color = if rng.chance(0.3) { none } else { rng.choice(colors) }
    orders = orders.after(Cell { row: 0, left, color })
    model.retain(order => color is none or color == order[left] or color == order[left + 1])
    for order in model.keys() {
      var swapped = copy order
      swapped.swap(left, left + 1)
      model.add(swapped)
    }

    expect all.all(order => orders.has(order) == model.has(order))
    expect if orders.first() is some(first) { model.has(first) } else { model.is_empty() }
  }
}

test rows_needed {
  8, 5     => 625
  9, 4     => 1024
  10, 4    => 1024
  12, 3    => 729
  10, 5    => none
  2000, 1  => 1
  2000, 26 => none
}
