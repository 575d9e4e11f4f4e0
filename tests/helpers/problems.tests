// Ways to set a problem up.

import ../../motion { Solution, solve }
import ../../solver/model { Rates }
import ../../solver/problem { Options, Problem }
import ../../solver/watch { Trigger, Watch }
import ./models { carry_on }

// The triggers that let a watch go on through zero.
pub type Passable = Trigger where it != :barrier

pub fn marked(trigger: Trigger, priority: Int = 0) -> Watch {
  Watch { trigger, priority, counts_jumps: true }
}

pub fn unmarked(trigger: Trigger, priority: Int = 0) -> Watch { Watch { trigger, priority } }

// A problem that starts at 0, with a watch for each trigger.
pub fn watched(end: F64, state: [F64], triggers: [Trigger]) -> Problem {
  Problem { start: 0.0, end, state, watches: triggers.map(trigger => Watch { trigger }) }
}

pub fn until_ten(state: [F64], watches: [Watch]) -> Problem {
  Problem { start: 0.0, end: 10.0, state, watches }
}

// A spring that's let go from 1.
pub const released = Problem { start: 0.0, end: 10.0, state: [1.0, 0.0] }

// Its tie window joins the events of `two_close_levels`.
pub fn close_levels_problem() -> Problem {
  Problem { ..watched(10.0, [0.0], [:rising, :rising]), options: Options { tie_window: 0.001 } }
}

// Evenly spaced times, from 0 to `end`.
pub fn grid(end: F64, intervals: Int) -> List<F64> {
  List.filled_by(intervals + 1, i => end * (F64(i) / F64(intervals)))
}

// Solves a problem that has no events.
pub fn solve_smooth(problem: Problem, rates: Rates, output_times: [F64] = []) -> Solution {
  solve(problem, output_times, rates, (_, _, edit _values) => {}, carry_on)
}
