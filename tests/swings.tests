// Watches that swing quickly, and that a handler sets going partway through the run.

import math { pi }
import ../motion { Solution, solve }
import ./helpers/expectations { expect_event_times }
import ./helpers/models { coast }
import ./helpers/problems { watched }

// A timer starts a rotor at t = 100, and it then has ten turns. The state is its angle and speed.
fn spin_up(angle: F64, speed: F64, watch: fn(F64, [F64]) -> F64) -> Solution {
  solution = solve(
    watched(100.0 + 20.0 * pi / speed, [angle, 0.0], [:rising, :rising]),
    [],
    coast,
    (time, state, edit values) => values.copy_from([watch(time, state), time - 100.0]),
    (_, edit state) => {
      state[1] = speed
      :proceed
    },
  )

  Solution { ..solution, events: solution.events.filter(event => event.watch == 0) }
}

fn quarter_past_each_turn(speed: F64) -> List<F64> {
  List.filled_by(10, turn => 100.0 + 2.0 * pi * (F64(turn) + 0.25) / speed)
}

test "a rotor that's started after a long wait trips its switch on each turn" {
  speed = each(1e2, 1e3, 1e4, 1e5)
  solution = spin_up(2.0 * pi * each(0.0, 15.0, 15_000.0), speed, (_, state) => -state[0].cos())
  expect_event_times(solution, quarter_past_each_turn(speed), 1e-9)
}

test "a watch that's switched to follow an alternating current has each of its events" {
  speed = each(1e2, 1e3, 1e4, 1e5)
  solution = spin_up(each(0.0, 1e5), speed, (time, state) => -(state[1] * (time - 100.0)).cos())
  expect_event_times(solution, quarter_past_each_turn(speed), 1e-9)
}
