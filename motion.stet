// Solves differential equations with adaptive steps, and handles the events on the way.

import ./solver/ending { Ending }
import ./solver/model { Canceled, Rates }
import ./solver/problem { Problem, Refusal }
import ./solver/run { Run }

pub data Solution {
  ending: Ending,
  // The time and the state at which the run ended.
  time: F64,
  state: List<F64>,
  step_count: Int,
}

// Solves a problem. A run that ends early still returns all that it found up to then.
export fn solve(problem: Problem, rates: Rates) -> Solution fails Refusal | Canceled {
  problem.check()

  var run = Run.new(problem)
  ending = {
    run.finish(rates)
    Ending.finished
  } catch Ending(early) {
    early
  }

  Solution { ending, time: run.time, state: run.state, step_count: run.step_count }
}

// Says why a run ended, and what to try if it ended badly.
export fn explain_ending(ending: Ending, time: F64) -> Text { ending.explain(time) }

// Says what's wrong with a problem that was refused.
export fn explain_refusal(refusal: Refusal) -> Text { "{refusal}" }
