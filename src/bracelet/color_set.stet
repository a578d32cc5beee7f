// A set of colors, with a bit for each.
import ./color { Color, color_count }

pub type ColorSet { bits: u32 }

pub fn ColorSet.empty() -> ColorSet {
  claim every color: Color { not result.has(color) }

  ColorSet { bits: 0 }
}

pub fn ColorSet.only(color: Color) -> ColorSet {
  claim every other: Color { result.has(other) == (other == color) }

  ColorSet { bits: u32(1) << color }
}

pub fn ColorSet.of(colors: [Color]) -> ColorSet {
  claim every color in colors { result.has(color) }

  var set = ColorSet.empty()
  for color in colors { set = set.union(ColorSet.only(color)) }
  set
}

pub fn ColorSet.has(self, color: Color) -> Bool { (@bits >> color) & 1 == 1 }

pub fn ColorSet.is_empty(self) -> Bool {
  claim if result {
    every color: Color { not @has(color) }
  }

  @bits == 0
}

pub fn ColorSet.count(self) -> Int {
  claim every color: Color {
    if result <= 1 and @has(color) { self == ColorSet.only(color) }
  }

  Int(@bits.count_ones())
}

pub fn ColorSet.first(self) -> Color? {
  claim every color: Color {
    if @has(color) { result is some(first) and @has(first) }
  }

  claim if result is some(first) { @has(first) }

  Color.of(Int(@bits.trailing_zeros()))
}

pub fn ColorSet.list(self) -> List<Color> {
  List.filled_by(color_count, color => Color(color)).filter(color => @has(color))
}

// In capitals, and in alphabetical order.
pub fn ColorSet.letters(self) -> Text { @list().map(listed => "{color.letter(listed)}").join("") }

pub fn ColorSet.union(self, other: ColorSet) -> ColorSet {
  claim every color: Color { result.has(color) == (@has(color) or other.has(color)) }

  ColorSet { bits: @bits | other.bits }
}

pub fn ColorSet.common(self, other: ColorSet) -> ColorSet {
  claim every color: Color { result.has(color) == (@has(color) and other.has(color)) }

  claim every color: Color {
    if self == ColorSet.only(color) {
      result == if other.has(color) { self } else { ColorSet.empty() }
    }
  }

  ColorSet { bits: @bits & other.bits }
}

pub fn ColorSet.without(self, color: Color) -> ColorSet {
  claim every other: Color { result.has(other) == (@has(other) and other != color) }

  ColorSet { bits: @bits & ~ColorSet.only(color).bits }
}

test "agrees with a list of colors" (some_colors: List<Color>, others: List<Color>, color: Color) {
  (set, other) = (ColorSet.of(some_colors), ColorSet.of(others))
  expect set.count() == Set.of(some_colors).size and set.is_empty() == some_colors.is_empty()
  expect set.first() == some_colors.min()
  expect set.list() == Set.of(some_colors).keys().sorted()
  expect set.union(other) == ColorSet.of(some_colors + others)
  expect set.common(other) == ColorSet.of(some_colors.filter(kept => others.has(kept)))
  expect set.without(color) == ColorSet.of(some_colors.filter(kept => kept != color))
}
