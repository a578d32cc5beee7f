// Where the knots of a band lie. A motif's cells and a chart's knots are both claimed to lie so.

// The knot in this row that joins the strings at positions `left` and `left + 1`.
pub spec data Place { row: Int, left: Int }

// The top row pairs the strings off from position `first`, and each row is shifted by one string
// from the row above.
pub spec fn Place.is_pair(self, strings: Int, rows: Int, first: Int) -> Bool {
  0 <= @row < rows and 0 <= @left < strings - 1 and (@row + @left) % 2 == first
}

// Knots are tied row by row, from left to right.
pub spec fn Place.is_before(self, other: Place) -> Bool {
  @row < other.row or (@row == other.row and @left < other.left)
}

// These are all of the band's pairs and nothing else, once each, in the order that they're tied.
pub spec fn is_staggered(places: [Place], strings: Int, rows: Int, first: Int) -> Bool {
  opaque
  (every place in places { place.is_pair(strings, rows, first) })
    and (every later in 0..places.size {
      every earlier in 0..later { places[earlier].is_before(places[later]) }
    })
    and every place: Place {
      if place.is_pair(strings, rows, first) { places.has(place) }
    }
}
