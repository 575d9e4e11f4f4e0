// Small physical models that the tests share.

import ../motion { Solution, solve }
import ../solver/model { Rates }
import ../solver/problem { Problem }

// The state is a position and a velocity. From [1, 0], the position is cos t.
pub fn spring(_time: F64, state: [F64], edit rates: [F64]) {
  rates[0] = state[1]
  rates[1] = -state[0]
}

// Solves a problem that has no events.
pub fn solve_smooth(problem: Problem, rates: Rates, output_times: [F64] = []) -> Solution {
  solve(problem, output_times, rates)
}

// Evenly spaced times, from 0 to `end`.
pub fn grid(end: F64, intervals: Int) -> List<F64> {
  List.filled_by(intervals + 1, i => end * (F64(i) / F64(intervals)))
}
