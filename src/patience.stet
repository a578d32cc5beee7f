// How much more work the solver may do before the sieve takes over. This counts work and not time,
// so that a motif gets the same answer on any computer.
import ./motif { Motif }
import ./sieve

// This takes about two seconds. Much less would change answers that the solver gives within one.
const work_before_sieve = 2_500_000_000

pub data Patience { work_left: Int? }

pub fn Patience.endless() -> Patience { Patience { work_left: none } }

pub fn Patience.with_motif(motif: Motif) -> Patience {
  if sieve.can_take(motif) { Patience { work_left: work_before_sieve } } else { Patience.endless() }
}

pub fn Patience.spend(edit self, work: Int) {
  if edit @work_left is some(left) { left -= work }
}

pub fn Patience.has_run_out(self) -> Bool { @work_left is some(left) and left <= 0 }
