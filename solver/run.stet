// Carries a problem from its start to its ending. Nothing here or below is given the output times,
// which is why they can't change the steps.

import ./model { Rates }
import ./problem { Problem }
import ./step { Point, Step }
import ./stepper { Stepper }

// Is shown each step, and the time up to which the run followed it.
pub type Observer = fn(Step, F64)

pub type Run {
  problem: Problem,
  // How far the run has come.
  pub readonly time: F64,
  pub readonly state: List<F64>,
  pub readonly step_count: Int = 0,
}

pub fn Run.new(problem: Problem) -> Run {
  Run { problem, time: problem.start, state: problem.state }
}

// Runs to the end, or else fails with the Ending that came first.
pub fn Run.finish(edit self, rates: Rates, observe: Observer) {
  from = Point.new(@time, @state, rates)
  var stepper = Stepper.new(from, @problem.end, @problem.options, rates)
  while @time < @problem.end {
    step = stepper.next(rates)
    @step_count += 1
    observe(step, step.end.time)
    @time = step.end.time
    @state = step.end.state
  }
}
