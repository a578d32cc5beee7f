// Looks for a chart, and at the same time for a reason that there's none.
//
// Some motifs take several copies to bring their strings back, so failing to close a loop of one
// length settles nothing. But each length has a second question, whether that many copies can be
// tied at all, and a no to that one rules out every chart. There are only so many string orders,
// so a band that can go on for long enough has to repeat one. Given time, one side always wins.
import ./chart { Chart }
import ./closing { colored_loop_is_a_chart }
import ./color { Color }
import ./deadline { Deadline }
import ./motif { Motif }
import ./network { Network }
import ./plan { Plan, follows, repeats }
import ./simplify
import ./solver { Solver }
import ./soundness { has_no_chart, uncolorable_band_has_no_chart }

// A question gets this many attempts in its first round, and twice as many in each one after.
const first_attempts = 32

pub type Outcome = found(Chart) | impossible(Untieable) | out_of_time

// A motif that has no chart, since not even this many copies of it can be tied in a row.
pub type Untieable { pub readonly motif: Motif, pub readonly copies: Size }
  claim has_no_chart(@motif)

// Makes a short search of one length. Returns none if that doesn't show the motif to be untieable.
pub fn Untieable.try_to_show(motif: Motif, copies: Size, deadline: Deadline) -> Untieable? {
  claim if result is some(untieable) { untieable.motif == motif }

  var solver = Solver(Network.loose(motif, copies))
  if solver.run(first_attempts, deadline) is :uncolorable {
    proof uncolorable_band_has_no_chart(solver.network, motif)
    Untieable { motif, copies }
  } else {
    none
  }
}

// Each round adds one more length, and gives the shorter ones that are still open more effort.
pub fn find_chart(motif: Motif, deadline: Deadline) -> Outcome {
  // Whatever the clock does, a verdict is right, and is about this motif.
  claim if result is :found(chart) { chart.motif == motif }
  claim if result is :impossible(untieable) { untieable.motif == motif and has_no_chart(motif) }

  var loops = List<Question>(), bands = List<Question>(), copies: Size = 0
  while not deadline.has_passed() {
    invariant every question in loops { question.solver.network.is_loop_of(motif) }
    invariant every question in bands { question.solver.network.is_band_of(motif) }

    copies += 1
    loops.push(Question { copies, solver: Solver(Network.looped(motif, copies)) })
    for edit question in loops {
      if question.ask(deadline) is :colored(coloring) {
        network = question.solver.network
        simplest = simplify.prefer_plain_knots(network, coloring, deadline)
        plan = network.plan(motif, simplest)
        proof colored_loop_is_a_chart(network, motif, simplest, plan)
        return :found(shortest_chart(motif, plan))
      }
    }

    // The band has a copy more than the loop, so that it takes in the seam.
    bands.push(Question { copies: copies + 1, solver: Solver(Network.loose(motif, copies + 1)) })
    for edit question in bands {
      if question.ask(deadline) is :uncolorable {
        proof uncolorable_band_has_no_chart(question.solver.network, motif)
        return :impossible(Untieable { motif, copies: question.copies })
      }
    }

    loops.retain(question => question.is_open)
    bands.retain(question => question.is_open)
  }

  :out_of_time
}

// Whether a network of this many copies can be colored.
type Question {
  copies: Size,
  solver: Solver,
  attempts: Size = first_attempts,
  is_open: Bool = true,
}

fn Question.ask(edit self, deadline: Deadline) -> solver.Answer {
  claim @solver.network == old @solver.network
  claim if result is :colored(coloring) { @solver.network.is_colored_by(coloring) }
  claim if result is :uncolorable {
    every coloring: [Color] { not @solver.network.accepts(coloring) }
  }

  answer = @solver.run(@attempts, deadline)
  @attempts *= 2
  @is_open = answer is :undecided
  answer
}

// Ends the chart at the first copy after which the colors are back in their starting order.
pub fn shortest_chart(motif: Motif, plan: Plan) -> Chart {
  proved require follows(motif, plan) and repeats(motif, plan)
  claim never panics
  claim result.motif == motif

  for steps in motif.cells.size..plan.knots.size by motif.cells.size {
    shorter = Plan { start: copy plan.start, knots: copy plan.knots[..steps] }
    if Chart.of(motif, shorter) is some(chart) { return chart }
  }

  Chart.of(motif, plan) else panic("the whole plan is proved to be a chart")
}
