// Chooses the variable to guess next: the one that was most involved in the latest conflicts.

// Each conflict counts for this much more than the one before, so that old ones fade.
const blame_growth = 1.05

// `heap` is a binary heap of the variables that are waiting, with the most trouble at the top.
// std's Heap won't do, since it can't move a variable up when it's blamed.
pub type Agenda {
  heap: List<u32> = [],
  places: List<Size?> = [],
  trouble: List<F64> = [],
  next_blame: F64 = 1.0,
}

pub fn Agenda.new() -> Agenda { Agenda {} }

pub fn Agenda.add_variable(edit self) {
  @places.push(none)
  @trouble.push(0.0)
  @put_back(u32(@places.size - 1))
}

pub fn Agenda.put_back(edit self, variable: u32) {
  if @places[variable] is not none { return }
  @heap.push(variable)
  @rise(variable, @heap.size - 1)
}

pub fn Agenda.take_next(edit self) -> u32? {
  last = try @heap.pop()
  next = @heap.first() else last
  @places[next] = none
  if next != last { @sink(last) }
  next
}

pub fn Agenda.blame(edit self, variable: u32) {
  @trouble[variable] += @next_blame
  if @places[variable] is some(place) { @rise(variable, place) }
}

pub fn Agenda.fade(edit self) {
  @next_blame *= blame_growth
  if @next_blame > 1e100 {
    for edit trouble in @trouble { trouble /= @next_blame }
    @next_blame = 1.0
  }
}

fn Agenda.rise(edit self, variable: u32, from: Size) {
  var place = from
  while place > 0 and @trouble[@heap[(place - 1) / 2]] < @trouble[variable] {
    @put(@heap[(place - 1) / 2], place)
    place = (place - 1) / 2
  }

  @put(variable, place)
}

// Puts the variable in place of the top one, and moves it down to where it belongs.
fn Agenda.sink(edit self, variable: u32) {
  var place: Size = 0
  while 2 * place + 1 < @heap.size {
    var child = 2 * place + 1
    if child + 1 < @heap.size and @trouble[@heap[child + 1]] > @trouble[@heap[child]] { child += 1 }
    if @trouble[@heap[child]] <= @trouble[variable] { break }
    @put(@heap[child], place)
    place = child
  }

  @put(variable, place)
}

fn Agenda.put(edit self, variable: u32, place: Size) {
  @heap[place] = variable
  @places[variable] = place
}

test "each variable comes up once, and the most blamed first" (blamed: List<u8>, early: u8) {
  var agenda = Agenda.new(), taken = List<u32>()
  for _ in 0..10 { agenda.add_variable() }
  for _ in 0..early % 11 { _ = agenda.take_next() }
  for number in blamed { agenda.blame(number % 10) }
  for variable in 0..10 { agenda.put_back(u32(variable)) }
  while agenda.take_next() is some(variable) { taken.push(variable) }

  expect taken.sorted() == List.filled_by(10, variable => u32(variable))
  expect taken.map(variable => -blamed.count(number => number % 10 == variable)).is_sorted()
}
