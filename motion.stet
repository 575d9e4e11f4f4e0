// Solves differential equations with adaptive steps, and handles the events on the way.

import ./solver/ending { Ending }
import ./solver/events {
  Event, Handler, call_handler, is_at, is_in_order, match_the_calls, may_handle, was_told_to_stop,
}
import ./solver/model { Canceled, Measure, Rates, is_finite }
import ./solver/outputs { Outputs }
import ./solver/problem { Problem, Refusal, is_valid }
import ./solver/run { Run, has_every_event_found }

pub data Solution {
  ending: Ending,
  // The time and the state at which the run ended.
  time: F64,
  state: List<F64>,
  // The state at each output time that the run reached, in the same order.
  values: List<List<F64>>,
  // The events that were handled, in that order.
  events: List<Event>,
  // Events at the last moment that weren't handled, since an earlier one stopped the run.
  skipped: List<Event>,
  step_count: Int,
}

// Solves a problem. A run that ends early still returns all that it found up to then.
export fn solve(
  problem: Problem,
  output_times: [F64],
  rates: Rates,
  measure: Measure,
  handler: Handler,
) -> Solution fails Refusal | Canceled {
  // A problem is refused just if it isn't valid.
  claim (fails Refusal(_)) == not is_valid(problem, output_times)

  // The handler is called in strict order, and never after a stop. The log is just those calls.
  claim before call_handler(event, _, _) { may_handle(event) }
  claim if succeeds {
    match_the_calls(result.events) and is_in_order(result.events)
  }

  // No event that the run finds is dropped.
  claim if succeeds { has_every_event_found(result.events + result.skipped) }

  // Only a handler's stop skips events, or ends a run as stopped.
  claim if succeeds { result.skipped.is_empty() or was_told_to_stop() }
  claim if succeeds and result.ending is not :rates_not_finite {
    (result.ending is :stopped) == was_told_to_stop()
  }

  // The run ends within its span, and only says that it has finished at the end of that.
  claim if succeeds { problem.start <= result.time <= problem.end }
  claim if succeeds and result.ending is :finished { result.time == problem.end }

  // Each event lies within the run.
  claim if succeeds {
    every event in result.events { problem.start < event.time <= result.time }
  }

  claim if succeeds { is_at(result.skipped, result.time) }

  // An output time has a value just if the run reached it.
  claim if succeeds {
    result.values.size <= output_times.size
      and every i, time in output_times { (i < result.values.size) == (time <= result.time) }
  }

  // The state is finite unless the ending says otherwise, and so is each value, unless it's that
  // same state.
  claim if succeeds and result.ending is not :rates_not_finite { is_finite(result.state) }
  claim if succeeds {
    every value in result.values { is_finite(value) or identical(value, result.state) }
  }

  problem.check()
  problem.check_output_times(output_times)

  var run = Run.new(problem), outputs = Outputs.new(output_times)
  ending = {
    while run.time < problem.end {
      // The prover can find this by itself, but far more slowly.
      invariant identical(run.problem, problem) and identical(outputs.times, output_times)

      // A state that isn't finite ends the run.
      invariant is_finite(run.state) and every value in outputs.values { is_finite(value) }

      invariant match_the_calls(run.log.handled)
      invariant has_every_event_found(run.log.handled)
      invariant run.log.skipped.is_empty() and not was_told_to_stop()

      // The run never goes back, so each value stays within it.
      invariant every i in 0..outputs.values.size { output_times[i] <= run.time }

      stride = run.advance(rates, measure)
      outputs.record_before(run.time, time => stride.step.state_at(time))
      if stride.events is some(events) { run.handle(events, rates, measure, handler) }
    }

    Ending.finished
  } catch Ending(early) {
    early
  }

  outputs.record_last(run.time, run.state)
  Solution {
    ending,
    time: run.time,
    state: run.state,
    values: outputs.values,
    events: run.log.handled,
    skipped: run.log.skipped,
    step_count: run.step_count,
  }
}

// Says why a run ended, and what to try if it ended badly.
export fn explain_ending(ending: Ending, time: F64) -> Text { ending.explain(time) }

// Says what's wrong with a problem that was refused.
export fn explain_refusal(refusal: Refusal) -> Text { "{refusal}" }
