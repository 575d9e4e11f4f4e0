// Carries a problem from its start to its ending.

import ./model { Rates }
import ./problem { Problem }
import ./step { Point }
import ./stepper { Stepper }

pub type Run {
  problem: Problem,
  // How far the run has come.
  pub readonly time: F64,
  pub readonly state: List<F64>,
  pub readonly step_count: Int = 0,
}

pub fn Run.new(problem: Problem) -> Run {
  Run { problem, time: problem.start, state: problem.state }
}

// Runs to the end, or else fails with the Ending that came first.
pub fn Run.finish(edit self, rates: Rates) {
  from = Point.new(@time, @state, rates)
  var stepper = Stepper.new(from, @problem.end, @problem.options, rates)
  while @time < @problem.end {
    step = stepper.next(rates)
    @step_count += 1
    @time = step.end.time
    @state = step.end.state
  }
}
