// Solves differential equations with adaptive steps, and handles the events on the way.

import ./solver/ending { Ending }
import ./solver/events {
  Event, Handler, call_handler, is_at, is_in_order, match_the_calls, may_handle, was_told_to_stop,
}
import ./solver/model { Canceled, Measure, Rates, is_finite }
import ./solver/open_run { Misuse, OpenRun }
import ./solver/problem { Problem, Refusal, is_valid }
import ./solver/run { has_every_event_found }

pub type Solution = open_run.Solution

// Solves a problem. A run that ends early still returns all that it found up to then.
export fn solve(
  problem: Problem,
  output_times: [F64],
  rates: Rates,
  measure: Measure,
  handler: Handler,
) -> Solution fails Refusal | Canceled {
  // A problem is refused just if it isn't valid.
  claim (fails Refusal(_)) == not is_valid(problem, output_times)

  // The handler is called in strict order, and never after a stop. The log is just those calls.
  claim before call_handler(event, _, _) { may_handle(event) }
  claim if succeeds {
    match_the_calls(result.events) and is_in_order(result.events)
  }

  // Only jumps have rounds of their own.
  claim if succeeds { problem.allows_rounds(result.events) }

  // No event that the run finds is dropped.
  claim if succeeds { has_every_event_found(result.events + result.skipped) }

  // Only a handler's stop skips events, or ends a run as stopped.
  claim if succeeds { result.skipped.is_empty() or was_told_to_stop() }
  claim if succeeds and result.ending is not :rates_not_finite {
    (result.ending is :stopped) == was_told_to_stop()
  }

  // The run ends within its span, and only says that it has finished at the end of that.
  claim if succeeds { problem.start <= result.time <= problem.end }
  claim if succeeds and result.ending is :finished { result.time == problem.end }

  claim if succeeds { result.ending is not :waiting }

  // Each event lies within the run.
  claim if succeeds {
    every event in result.events { problem.start < event.time <= result.time }
  }

  claim if succeeds { is_at(result.skipped, result.time) }

  // An output time has a value just if the run reached it.
  claim if succeeds {
    result.values.size <= output_times.size
      and every i, time in output_times { (i < result.values.size) == (time <= result.time) }
  }

  // The state is finite unless the ending says otherwise, and so is each value, unless it's that
  // same state.
  claim if succeeds and result.ending is not :rates_not_finite { is_finite(result.state) }
  claim if succeeds {
    every value in result.values { is_finite(value) or identical(value, result.state) }
  }

  var run = OpenRun.new(problem, output_times)
  run.carry_on(problem.end, rates, measure, handler, is_last: true)
}

// Says why a run ended, and what to try if it ended badly.
export fn explain_ending(ending: Ending, time: F64) -> Text { ending.explain(time) }

// Says what's wrong with a problem that was refused.
export fn explain_refusal(refusal: Refusal) -> Text { "{refusal}" }

// Says why an open run refused a call.
export fn explain_misuse(misuse: Misuse) -> Text { "{misuse}" }
