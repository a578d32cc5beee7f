// Copies of a staggered motif, one below another, are staggered too.
part of chart

proof fn pair_has_a_step(motif: Motif, copies: Int, place: Place) {
  require place.is_pair(motif.strings, copies * motif.rows, motif.cells[0].left)
  claim any step in 0..copies * motif.cells.size { place_at(motif, step) == place }

  (above, in_motif) = (place.row / motif.rows, Place { ..place, row: place.row % motif.rows })
  prove in_motif.is_pair(motif.strings, motif.rows, motif.cells[0].left)
  if motif.cells.find_where(cell => cell.place() == in_motif) is some(at) {
    step = above * motif.cells.size + at
    prove 0 <= step < copies * motif.cells.size and place_at(motif, step) == place
  }
}

proof fn copies_are_staggered(motif: Motif, copies: Int, places: [Place]) {
  require places.size == copies * motif.cells.size
  require every step, place in places { place == place_at(motif, step) }
  claim is_staggered(places, motif.strings, copies * motif.rows, motif.cells[0].left)

  prove every later in 0..places.size {
    every earlier in 0..later { places[earlier].is_before(places[later]) }
  }

  prove every place: Place {
    if place.is_pair(motif.strings, copies * motif.rows, motif.cells[0].left) { places.has(place) }
  } by {
    pair_has_a_step(motif, copies, place)
  }
}
