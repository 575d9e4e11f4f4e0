// Small physical models that the tests share.

import ../motion { Solution, solve }
import ../solver/events { Event, Reply }
import ../solver/model { Rates }
import ../solver/problem { Problem }
import ../solver/watch { Trigger, Watch }

// The triggers that let a watch go on through zero.
pub type Passable = Trigger where it != :barrier

// The state is a position and a velocity. From [1, 0], the position is cos t.
pub fn spring(_time: F64, state: [F64], edit rates: [F64]) {
  rates[0] = state[1]
  rates[1] = -state[0]
}

pub const gravity = 9.81

// The state is a height and a velocity.
pub fn free_fall(_time: F64, state: [F64], edit rates: [F64]) {
  rates[0] = state[1]
  rates[1] = -gravity
}

// Nothing changes, so the steps grow as fast as they can.
pub fn standstill(_time: F64, _state: [F64], edit rates: [F64]) { rates.fill(0.0) }

// The state is each part's position and then its velocity, which doesn't change.
pub fn coast(_time: F64, state: [F64], edit rates: [F64]) {
  for i, edit rate in rates {
    rate = if i % 2 == 0 { state[i + 1] } else { 0.0 }
  }
}

// Every watch is the first part of the state.
pub fn position(_time: F64, state: [F64], edit values: [F64]) { values.fill(state[0]) }

pub fn carry_on(_event: Event, edit _state: [F64]) -> Reply { :proceed }

// Solves a problem that has no events.
pub fn solve_smooth(problem: Problem, rates: Rates, output_times: [F64] = []) -> Solution {
  solve(problem, output_times, rates, (_, _, edit _values) => {}, carry_on)
}

// A problem that starts at 0, with a watch for each trigger.
pub fn watched(end: F64, state: [F64], triggers: [Trigger]) -> Problem {
  Problem { start: 0.0, end, state, watches: triggers.map(trigger => Watch { trigger }) }
}

pub fn watches_of(solution: Solution) -> List<Int> { solution.events.map(event => event.watch) }

pub fn expect_event_times(solution: Solution, times: [F64], tolerance: F64) {
  expect solution.events.size == times.size
  for i, event in solution.events { expect event.time.is_near(times[i], tolerance) }
}

pub fn expect_state(solution: Solution, state: [F64], tolerance: F64) {
  expect solution.ending == :finished
  for i, part in solution.state { expect part.is_near(state[i], tolerance) }
}

// Evenly spaced times, from 0 to `end`.
pub fn grid(end: F64, intervals: Int) -> List<F64> {
  List.filled_by(intervals + 1, i => end * (F64(i) / F64(intervals)))
}
