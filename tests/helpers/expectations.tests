// Ways to check a solution.

import ../../motion { Solution }
import ../../solver/watch { Direction }

pub fn watches_of(solution: Solution) -> List<Int> { solution.events.map(event => event.watch) }

pub fn expect_event_times(solution: Solution, times: [F64], tolerance: F64) {
  expect solution.events.size == times.size
  for i, event in solution.events { expect event.time.is_near(times[i], tolerance) }
}

// Takes each event's watch, direction and time.
pub fn expect_events(solution: Solution, events: [(Int, Direction, F64)]) {
  expect solution.events.map(event => (event.watch, event.direction))
    == events.map(event => (event.0, event.1))
  for i, event in solution.events { expect event.time.is_near(events[i].2, 1e-9) }
}

pub fn expect_to_finish_with(solution: Solution, state: [F64], tolerance: F64) {
  expect solution.ending == :finished
  for i, part in solution.state { expect part.is_near(state[i], tolerance) }
}
