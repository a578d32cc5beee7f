// How much more work the solver may do before it gives up. This counts work and not time, so that a
// motif gets the same answer on any computer.

pub data Patience { work_left: Int? }

pub fn Patience.endless() -> Patience { Patience { work_left: none } }

pub fn Patience.spend(edit self, work: Int) {
  if edit @work_left is some(left) { left -= work }
}

pub fn Patience.has_run_out(self) -> Bool { @work_left is some(left) and left <= 0 }
