// A crossing that nothing stops or turns back is one event, whatever its watch is like.

import ../motion { Solution, solve }
import ../solver/watch { Trigger }
import ./models { coast, expect_event_times, watched }

// A part moves at 0.8, and is overtaken by a mark that starts at `place` and moves at 1.
fn overtake(place: F64, lead: F64, gain: F64, trigger: Trigger, end: F64) -> Solution {
  var count = 0
  solve(
    watched(end, [place + lead, 0.8], [trigger]),
    [],
    coast,
    (time, state, edit values) => values.fill(gain * (state[0] - place - time)),
    (_, edit _state) => {
      count += 1
      if count < 100 { :proceed } else { :stop }
    },
  )
}

test "a stiff spring's force crosses zero once" {
  solution = overtake(1e5, 5.0, 1e6, each<Trigger>(:falling, :either, :impact), 1e4)
  expect_event_times(solution, [25.0], 1e-4)
  expect solution.ending == :finished and solution.events[0].direction == :falling
}

test "so does a gap between two places that are far away, in meters" {
  lead = each(1000.0, 2000.0, 3000.0, 8000.0)
  solution = overtake(1.5e11, lead, 1.0, :falling, 1e7)
  expect_event_times(solution, [5.0 * lead], 0.01)
  expect solution.ending == :finished
}
