// Watches that close on zero and then draw away.

import ../motion { Solution, solve }
import ../solver/watch { Trigger }
import ./models { carry_on, coast, expect_event_times, watched }

// Slides a puck from x = 0 at speed 1, and only logs the events of a watch of its x.
fn slide(end: F64, trigger: Trigger, watch: fn(F64) -> F64) -> Solution {
  solution = solve(watched(end, [0.0, 1.0], [trigger]), [], coast, (_, state, edit values) => {
    values.fill(watch(state[0]))
  }, carry_on)

  expect solution.ending == :finished
  solution
}

test "a puck hits a round post" {
  expect_event_times(slide(20.0, :falling, x => (x - 10.0).hypot(0.0) - 0.1), [9.9], 1e-9)
  expect_event_times(slide(20.0, :rising, x => 0.1 - (x - 10.0).abs()), [9.9], 1e-9)
  expect_event_times(slide(2000.0, :falling, x => (x - 1000.0).abs() - 0.001), [999.999], 1e-9)
}

test "a puck that clips a post goes in and comes out" {
  solution = slide(20.0, :either, x => (x - 10.0).hypot(0.06) - 0.1)

  expect_event_times(solution, [9.92, 10.08], 1e-9)
  expect solution.events.map(event => event.direction) == [:falling, :rising]
}

test "a puck that misses a post has no event" {
  offset = each(0.11, 0.1 + 1e-12)
  expect slide(20.0, :either, x => (x - 10.0).hypot(offset) - 0.1).events.is_empty()
}
