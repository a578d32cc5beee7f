// Looks for a chart, and at the same time for a reason that there's none.
//
// Some motifs take several copies to bring their strings back, so failing to close a loop of one
// length settles nothing. But each length has a second question, whether that many copies can be
// tied at all, and a no to that one rules out every chart. There are only so many string orders,
// so a band that can go on for long enough has to repeat one. Given time, one side always wins.
//
// Plain stretches can make that take minutes, so a narrow motif goes to the sieve if it's slow.
import ../bracelet/chart { Chart }
import ../bracelet/color { Color }
import ../bracelet/motif { Motif }
import ../bracelet/plan { Plan, follows, repeats }
import ../deadline { Deadline }
import ../proofs/closing { colored_loop_is_a_chart }
import ../proofs/soundness { has_no_chart, uncolorable_band_has_no_chart }
import ./backtracking/patience { Patience }
import ./backtracking/solver { Solver }
import ./network { Network }
import ./sieve/sieve
import ./simplify

// A question gets this many attempts in its first round, and twice as many in each one after.
const first_attempts = 32

// This takes about two seconds. Much less would change answers that the solver gives within one.
const work_before_sieve = 2_500_000_000

pub type Outcome =
  | found(Chart)
  | impossible(Untieable, Patience)  // The patience that's left over is for narrowing the clash.
  | out_of_time

// A motif that has no chart, since not even this many copies of it can be tied in a row.
pub type Untieable { pub readonly motif: Motif, pub readonly copies: Size }
  claim has_no_chart(@motif)

// The solver only gives up on a motif if the sieve can take over.
pub fn patience_with(motif: Motif) -> Patience {
  if sieve.can_take(motif) { Patience { work_left: work_before_sieve } } else { Patience.endless() }
}

// Makes a short search of one length. Returns none if that doesn't show the motif to be untieable.
// The patience has to come from `patience_with`, for this motif or one that it was freed from.
pub fn Untieable.try_to_show(
  motif: Motif,
  copies: Size,
  edit patience: Patience,
  deadline: Deadline,
) -> Untieable? {
  claim if result is some(untieable) { untieable.motif == motif }

  var solver = Solver(Network.loose(motif, copies))
  match solver.run_within(first_attempts, edit patience, deadline) {
    :uncolorable => {
      proof uncolorable_band_has_no_chart(solver.network, motif)
    }
    :undecided if patience.has_run_out() => {
      // Patience only runs out on a motif that the sieve can take, and freeing cells adds no color.
      if sieve.sift(motif, deadline, most_copies: copies) is not :gone_after(_) { return none }
    }
    :undecided | :colored(_) => return none
  }

  Untieable { motif, copies }
}

pub fn find_chart(motif: Motif, deadline: Deadline) -> Outcome {
  // Whatever the clock does, a verdict is right, and is about this motif.
  claim if result is :found(chart) { chart.motif == motif }
  claim if result is :impossible(untieable, _) { untieable.motif == motif and has_no_chart(motif) }

  var patience = patience_with(motif)
  ask_each_length(motif, edit patience, deadline)
}

// Each round adds one more length, and gives the shorter ones that are still open more effort.
fn ask_each_length(motif: Motif, edit patience: Patience, deadline: Deadline) -> Outcome {
  claim if result is :found(chart) { chart.motif == motif }
  claim if result is :impossible(untieable, _) { untieable.motif == motif }

  var loops = List<Question>(), bands = List<Question>(), copies: Size = 0
  while not deadline.has_passed() {
    invariant every question in loops { question.solver.network.is_loop_of(motif) }
    invariant every question in bands { question.solver.network.is_band_of(motif) }

    if patience.has_run_out() { return ask_sieve(motif, patience, deadline) }
    copies += 1
    loops.push(Question { copies, solver: Solver(Network.looped(motif, copies)) })
    for edit question in loops {
      if question.ask(edit patience, deadline) is :colored(coloring) {
        return :found(tidy_chart(motif, question.solver.network, coloring, deadline))
      }
    }

    // The band has a copy more than the loop, so that it takes in the seam.
    bands.push(Question { copies: copies + 1, solver: Solver(Network.loose(motif, copies + 1)) })
    for edit question in bands {
      if question.ask(edit patience, deadline) is :uncolorable {
        proof uncolorable_band_has_no_chart(question.solver.network, motif)
        return :impossible(Untieable { motif, copies: question.copies }, patience)
      }
    }

    loops.retain(question => question.is_open)
    bands.retain(question => question.is_open)
  }

  :out_of_time
}

fn ask_sieve(motif: Motif, patience: Patience, deadline: Deadline) -> Outcome {
  claim if result is :found(chart) { chart.motif == motif }
  claim if result is :impossible(untieable, _) { untieable.motif == motif }

  match sieve.sift(motif, deadline) {
    :gone_after(copies) => :impossible(Untieable { motif, copies }, patience)
    :lasting(orders) => {
      found = sieve.find_loop(motif, orders, deadline) else return :out_of_time

      // The sieve's loop isn't proved, so the solver goes over it.
      var solver = Solver(Network.looped(motif, found.copies))
      solver.start_from(found.coloring)
      :colored(coloring) = solver.run(1, deadline) else {
        if not deadline.has_passed() { panic("the sieve's loop doesn't fit") }
        return :out_of_time
      }

      :found(tidy_chart(motif, solver.network, coloring, deadline))
    }
    :undecided => :out_of_time
  }
}

fn tidy_chart(motif: Motif, network: Network, coloring: [Color], deadline: Deadline) -> Chart {
  proved require network.is_loop_of(motif), network.is_colored_by(coloring)
  claim result.motif == motif

  simplest = simplify.prefer_plain_knots(network, coloring, deadline)
  plan = network.plan(motif, simplest)
  proof colored_loop_is_a_chart(network, motif, simplest, plan)
  shortest_chart(motif, plan)
}

// Whether a network of this many copies can be colored.
type Question {
  copies: Size,
  solver: Solver,
  attempts: Size = first_attempts,
  is_open: Bool = true,
}

fn Question.ask(edit self, edit patience: Patience, deadline: Deadline) -> solver.Answer {
  claim @solver.network == old @solver.network
  claim if result is :colored(coloring) { @solver.network.is_colored_by(coloring) }
  claim if result is :uncolorable {
    every coloring: [Color] { not @solver.network.accepts(coloring) }
  }

  answer = @solver.run_within(@attempts, edit patience, deadline)
  @attempts *= 2
  @is_open = answer is :undecided
  answer
}

// Ends the chart at the first copy after which the colors are back in their starting order.
pub fn shortest_chart(motif: Motif, plan: Plan) -> Chart {
  proved require follows(motif, plan) and repeats(motif, plan)
  claim never panics
  claim result.motif == motif

  for steps in motif.cells.size..plan.knots.size by motif.cells.size {
    shorter = Plan { start: copy plan.start, knots: copy plan.knots[..steps] }
    if Chart.of(motif, shorter) is some(chart) { return chart }
  }

  Chart.of(motif, plan) else panic("the whole plan is proved to be a chart")
}
