// Solves differential equations with adaptive steps, and handles the events on the way.

import ./solver/ending { Ending }
import ./solver/model { Canceled, Rates }
import ./solver/outputs { Outputs }
import ./solver/problem { Problem, Refusal }
import ./solver/run { Run }

pub data Solution {
  ending: Ending,
  // The time and the state at which the run ended.
  time: F64,
  state: List<F64>,
  // The state at each output time that the run reached, in the same order.
  values: List<List<F64>>,
  step_count: Int,
}

// Solves a problem. A run that ends early still returns all that it found up to then.
export fn solve(problem: Problem, output_times: [F64], rates: Rates) -> Solution
    fails Refusal | Canceled {
  problem.check()
  problem.check_output_times(output_times)

  var run = Run.new(problem), outputs = Outputs.new(output_times)
  ending = {
    run.finish(rates, (step, until) => outputs.record_before(until, time => step.state_at(time)))
    Ending.finished
  } catch Ending(early) {
    early
  }

  outputs.record_last(run.time, run.state)
  Solution {
    ending,
    time: run.time,
    state: run.state,
    values: outputs.values,
    step_count: run.step_count,
  }
}

// Says why a run ended, and what to try if it ended badly.
export fn explain_ending(ending: Ending, time: F64) -> Text { ending.explain(time) }

// Says what's wrong with a problem that was refused.
export fn explain_refusal(refusal: Refusal) -> Text { "{refusal}" }
