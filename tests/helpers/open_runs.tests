// Ways to drive an open run.

import ../../motion { Solution }
import ../../solver/events { Event, Handler, Reply }
import ../../solver/model { Measure, Rates }
import ../../solver/open_run { OpenRun }
import ../../solver/problem { Problem }
import ../../solver/watch { Watch }

pub fn frame(number: Int) -> F64 { F64(number) / 60.0 }

// Advances a run that mustn't call any of its functions.
pub fn advance_idly(edit run: OpenRun, until: F64) -> Solution {
  run.advance(
    until,
    (_, _, edit _rates) => panic("the rates were called"),
    (_, _, edit _values) => panic("the watches were called"),
    (_, edit _state) => panic("the handler was called"),
  )
}

// The latest advance, with the events and values of those before it.
pub fn joined(earlier: Solution, latest: Solution) -> Solution {
  Solution {
    ..latest,
    values: earlier.values + latest.values,
    events: earlier.events + latest.events,
  }
}

pub fn change_nothing(edit run: OpenRun, rates: Rates, measure: Measure) {
  run.change(rates, measure, (edit _state) => {})
}

// Runs a problem by frames, with a change that does nothing after each.
pub fn solve_with_changes(
  problem: Problem,
  length: F64,
  rates: Rates,
  measure: Measure,
  handler: Handler,
) -> Solution {
  var run = OpenRun.new(problem, [])
  var whole = run.advance(problem.start, rates, measure, handler)
  while whole.ending is :waiting {
    change_nothing(edit run, rates, measure)
    whole =
      joined(whole, run.advance(min(whole.time + length, problem.end), rates, measure, handler))
  }

  whole
}

// Two watches trip together when a level gets to 1. The first stops, and the second empties it.
pub fn tank(output_times: [F64] = []) -> OpenRun {
  watches: List<Watch> = [Watch { trigger: :rising, priority: 1 }, Watch { trigger: :rising }]
  OpenRun.new(Problem { start: 0.0, end: 10.0, state: [0.0], watches }, output_times)
}

pub fn stop_or_empty(event: Event, edit state: [F64]) -> Reply {
  if event.watch == 0 { return :stop }
  state[0] = 0.0
  :proceed
}
