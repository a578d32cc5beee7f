// Colors a network by guessing and backtracking. It gives up on an attempt that goes badly and
// starts again, beginning with the segments that gave the most trouble.
//
// This is the method that every drawing goes to first. It also simplifies charts and clashes.
import random
import ../../bracelet/color { Color }
import ../../bracelet/color_set { ColorSet }
import ../../deadline { Deadline }
import ../network { Junction, Network }
import ./candidates { Candidates, allows, can_go_back, is_broken, is_postponed, only_color }
import ./patience { Patience }

// An attempt's allowance of dead ends is this, times 1, 2, 1, 4, 1, 2, 1, 8 and so on. The
// allowances grow without end, so in time one attempt gets to finish.
const dead_ends_per_attempt = 50

// Each dead end counts for this much more than the one before, so that old ones fade.
const blame_growth = 1.01

// Following up a narrowing takes about as long as looking at this many segments for a guess.
const work_per_narrowing = 40

pub type Answer = colored(List<Color>) | uncolorable | undecided

pub type Solver { pub readonly network: Network, guide: Guide, attempts: Size = 0 }
  claim lists_junctions(@guide.touching, @network)

// Each junction is listed under each of its segments.
spec fn lists_junctions(touching: [List<Size>], network: Network) -> Bool {
  touching.size == network.segments
    and every step, junction in network.junctions { is_listed(touching, step, junction) }
}

spec fn is_listed(touching: [List<Size>], step: Int, junction: Junction) -> Bool {
  every segment in junction.segments() { segment < touching.size and touching[segment].has(step) }
}

pub fn Solver.new(take network: Network) -> Solver {
  guide = Guide(network)
  Solver { network, guide }
}

// Has the next attempt try these colors first.
pub fn Solver.start_from(edit self, coloring: [Color]) {
  for segment, color in coloring { @guide.last_colors[segment] = color }
}

// Makes up to this many more attempts.
pub fn Solver.run(edit self, attempts: Size, deadline: Deadline) -> Answer {
  claim @network == old @network
  claim if result is :colored(coloring) { @network.is_colored_by(coloring) }
  claim if result is :uncolorable {
    every coloring: [Color] { not @network.accepts(coloring) }
  }

  var patience = Patience.endless()
  @run_within(attempts, edit patience, deadline)
}

// The same, but it spends patience as it works, and stops if that runs out.
pub fn Solver.run_within(
  edit self,
  attempts: Size,
  edit patience: Patience,
  deadline: Deadline,
) -> Answer {
  claim @network == old @network
  claim if result is :colored(coloring) { @network.is_colored_by(coloring) }
  claim if result is :uncolorable {
    every coloring: [Color] { not @network.accepts(coloring) }
  }

  for _ in 0..attempts {
    if patience.has_run_out() or deadline.has_passed() { break }
    @attempts += 1
    allowance = dead_ends_per_attempt << @attempts.trailing_zeros()
    answer = attempt(@network, edit @guide, allowance, edit patience, deadline)
    if answer is not :undecided { return answer }
  }

  :undecided
}

fn attempt(
  network: Network,
  edit guide: Guide,
  allowance: Int,
  edit patience: Patience,
  deadline: Deadline,
) -> Answer {
  proved require lists_junctions(guide.touching, network)
  claim guide.touching == old guide.touching
  claim if result is :colored(coloring) { network.is_colored_by(coloring) }
  claim if result is :uncolorable {
    every coloring: [Color] { not network.accepts(coloring) }
  }

  var candidates = Candidates(network)
  patience.spend(work_per_narrowing * network.junctions.size)
  for step, junction in network.junctions {
    invariant every done in 0..step { candidates.watches(network.junctions[done], 0) }
    invariant every other in network.junctions {
      can_go_back(other, candidates.sets, candidates.trail)
    }

    invariant every coloring: [Color] {
      if network.accepts(coloring) { allows(candidates.sets, coloring) }
    }

    if not candidates.revise(junction) { return :uncolorable }
  }

  // `unseen` is the first narrowing that hasn't been followed up.
  var unseen: Size = 0, dead_ends = 0
  while dead_ends < allowance and not patience.has_run_out() and not deadline.has_passed() {
    invariant every junction in network.junctions {
      candidates.watches(junction, unseen)
        and can_go_back(junction, candidates.sets, candidates.trail)
    }

    invariant every coloring: [Color] {
      if network.accepts(coloring) { candidates.keeps(coloring) }
    }

    dead_end = follow_up(network, guide.touching, edit candidates, unseen)
    patience.spend(work_per_narrowing * (candidates.trail.size - unseen))
    if dead_end is some(stuck) {
      if not candidates.backtrack() { return :uncolorable }
      guide.blame(stuck)
      dead_ends += 1
    } else {
      patience.spend(network.segments)
      (segment, color) = guide.next_guess(network, candidates.sets)
        else return :colored(remaining_colors(candidates.sets))

      candidates.guess(segment, color)
    }

    unseen = candidates.trail.size - 1
  }

  :undecided
}

fn remaining_colors(sets: [ColorSet]) -> List<Color> {
  proved require every set in sets { set.count() <= 1 }
  claim result.size == sets.size
  claim every segment, color in result { only_color(sets, segment) == color }

  sets.map(set => set.first() else panic("one color is left"))
}

// Revises the junctions beside each narrowing from `first` on, including those that this makes.
// Returns a junction where no knot fits, if it comes to one.
fn follow_up(
  network: Network,
  touching: [List<Size>],
  edit candidates: Candidates,
  first: Size,
) -> Junction? {
  proved require lists_junctions(touching, network)
  claim every coloring: [Color] {
    if network.accepts(coloring) and (old candidates).keeps(coloring) {
      if result is none {
        candidates.keeps(coloring)
      } else {
        is_postponed(candidates.sets, candidates.trail, coloring)
      }
    }
  }

  claim candidates.follows_from(old candidates)
  claim every junction in network.junctions {
    if result is none and (old candidates).watches(junction, first) {
      not is_broken(junction, candidates.sets)
    }
  }

  var at = first
  while at < candidates.trail.size {
    invariant candidates.follows_from(old candidates)
    invariant every junction in network.junctions {
      if (old candidates).watches(junction, first) { candidates.watches(junction, at) }
    }

    // Revising rules out no coloring that fits.
    invariant every coloring: [Color] {
      if network.accepts(coloring) and (old candidates).keeps(coloring) {
        candidates.keeps(coloring)
      }
    }

    steps = touching[candidates.trail[at].segment]
    for next, step in steps {
      // A broken junction is beside a later narrowing, or is still to come in this loop.
      invariant every other, junction in network.junctions {
        if (old candidates).watches(junction, first) {
          candidates.watches(junction, at + 1)
            or any later in next..steps.size { steps[later] == other }
        }
      }

      junction = network.junctions[step]
      if not candidates.revise(junction) { return junction }
    }

    at += 1
  }

  none
}

// Chooses the guesses, and is kept from one attempt to the next.
type Guide {
  touching: List<List<Size>>,  // For each segment, the junctions at its ends.
  trouble: List<F64>,
  next_blame: F64 = 1.0,
  last_colors: List<Color?>,
  rng: random.Rng,
}

fn Guide.new(network: Network) -> Guide {
  claim lists_junctions(result.touching, network)

  var touching = List.filled(network.segments, List<Size>())
  for step, junction in network.junctions {
    invariant every done in 0..step { is_listed(touching, done, network.junctions[done]) }

    for segment in junction.segments() { touching[segment].push_unique(step) }
  }

  Guide {
    touching,
    trouble: List.filled(network.segments, 1.0),
    last_colors: List<Color?>.filled(network.segments, none),
    rng: random.new(0),  // The seed is fixed, so that a motif always gets the same chart.
  }
}

fn Guide.blame(edit self, junction: Junction) {
  for segment in junction.segments() { @trouble[segment] += @next_blame }
  @next_blame *= blame_growth
  if @next_blame > 1e100 {
    for edit trouble in @trouble { trouble /= @next_blame }
    @next_blame = 1.0
  }
}

// Picks the segment with the most trouble for each color that it has left. Returns none if every
// segment is down to one color.
fn Guide.next_guess(edit self, network: Network, sets: [ColorSet]) -> (Size, Color)? {
  claim if result is none {
    every set in sets { set.count() <= 1 }
  }

  var best: Size? = none, best_score = -1.0
  for segment, set in sets {
    if set.count() <= 1 {
      @last_colors[segment] = set.first()
    } else if @trouble[segment] > best_score * F64(set.count()) {
      (best, best_score) = (segment, @trouble[segment] / F64(set.count()))
    }
  }

  // Looking again keeps the claim from resting on floats, and costs nothing in the loop above.
  segment = try (best else sets.find_where(set => set.count() > 1))
  (segment, @likely_color(network, segment, sets[segment]))
}

// Prefers the color that the segment last had, which keeps the parts of the band that were going
// well, and then a color that a knot at one of its ends wants.
fn Guide.likely_color(edit self, network: Network, segment: Size, set: ColorSet) -> Color {
  if @last_colors[segment] is some(last) and set.has(last) { return last }
  wanted = @touching[segment].filter_map(step => set.common(network.junctions[step].wanted).first())
  @rng.choice(wanted) else @rng.choice(set.list()) else panic("the segment has colors left")
}
