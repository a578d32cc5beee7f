// Copies of a staggered motif, one below another, are staggered too.
part of chart

proof fn step_is_a_pair(motif: Motif, copies: Int, step: Int) {
  require 0 <= step < copies * motif.cells.size
  claim place_at(motif, step).is_pair(motif.strings, copies * motif.rows, motif.cells[0].left)

  prove cell_at(motif, step).place().is_pair(motif.strings, motif.rows, motif.cells[0].left)
  prove step / motif.cells.size < copies
  prove step / motif.cells.size * motif.rows % 2 == 0
}

proof fn steps_are_in_order(motif: Motif, earlier: Int, later: Int) {
  require 0 <= earlier < later
  claim place_at(motif, earlier).is_before(place_at(motif, later))

  prove cell_at(motif, earlier).row < motif.rows

  if earlier / motif.cells.size == later / motif.cells.size {
    prove earlier % motif.cells.size < later % motif.cells.size
    prove cell_at(motif, earlier).place().is_before(cell_at(motif, later).place())
  } else {
    prove earlier / motif.cells.size < later / motif.cells.size
  }
}

proof fn pair_has_a_step(motif: Motif, copies: Int, place: Place) {
  require place.is_pair(motif.strings, copies * motif.rows, motif.cells[0].left)
  claim any step in 0..copies * motif.cells.size { place_at(motif, step) == place }

  prove motif.cells[0].row < motif.rows

  (above, in_motif) = (place.row / motif.rows, Place { ..place, row: place.row % motif.rows })
  prove above * motif.rows % 2 == 0
  prove in_motif.is_pair(motif.strings, motif.rows, motif.cells[0].left)
  prove any cell in motif.cells { cell.place() == in_motif }
  if motif.cells.find_where(cell => cell.place() == in_motif) is some(at) {
    step = above * motif.cells.size + at
    prove above < copies
    prove step / motif.cells.size == above and step % motif.cells.size == at
    prove 0 <= step < copies * motif.cells.size and place_at(motif, step) == place
  }
}

proof fn copies_are_staggered(motif: Motif, copies: Int, places: [Place]) {
  require places.size == copies * motif.cells.size
  require every step, place in places { place == place_at(motif, step) }
  claim is_staggered(places, motif.strings, copies * motif.rows, motif.cells[0].left)

  prove every step in 0..places.size {
    places[step].is_pair(motif.strings, copies * motif.rows, motif.cells[0].left)
  } by {
    step_is_a_pair(motif, copies, step)
  }

  prove every later in 0..places.size {
    every earlier in 0..later { places[earlier].is_before(places[later]) }
  } by {
    steps_are_in_order(motif, earlier, later)
  }

  prove every place: Place {
    if place.is_pair(motif.strings, copies * motif.rows, motif.cells[0].left) { places.has(place) }
  } by {
    pair_has_a_step(motif, copies, place)
  }
}

// Each row has a knot, so counting the rows can't overflow.
proof fn row_is_in_range(motif: Motif, step: Int) {
  require step >= 0
  claim 0 <= step / motif.cells.size * motif.rows <= step
}
