// A change that leaves a watch alone doesn't add to its events, or lose any.

import ../motion { solve }
import ../solver/events { Event, Reply }
import ../solver/problem { Options, Problem }
import ../solver/watch { Trigger }
import ./helpers/expectations { expect_event_times }
import ./helpers/models { carry_on, coast }
import ./helpers/open_runs { solve_with_changes }
import ./helpers/problems { watched }

test "idle changes don't hide the dip of a watch that levels off just after it" {
  // It comes back to where it was as the frame began, and every step is cut short.
  center = 100.0 * 0.0039 + 5e-4
  problem = Problem { ..watched(0.4, [0.0, 1.0], [:falling]), options: Options { max_step: 0.004 } }
  solution = solve_with_changes(problem, 0.0039, coast, (_, state, edit values) => {
    gap = (state[0] - center).abs() - 1e-9
    values.fill(if state[0] < center { 0.03 * (gap / 0.03).tanh() } else { min(1e6 * gap, 5e-4) })
  }, carry_on)

  expect_event_times(solution, [center - 1e-9], 1e-12)
}

// A part is sent back down when it gets high enough.
fn pull_back(_time: F64, state: [F64], edit rates: [F64]) {
  rates.copy_from([state[1], if state[0] > 0.15 and state[1] > -1.0 { -20.0 } else { 0.0 }])
}

fn dead_zone(_time: F64, state: [F64], edit values: [F64]) {
  values.fill(state[0] - state[0].clamp(-0.1, 0.1))
}

fn bounce_once(event: Event, edit state: [F64]) -> Reply {
  if event.time < 0.15 { state[1] = 1.0 }
  :proceed
}

test "a watch that has bounced, and then crosses a dead zone, has one event there" {
  options = Options { max_step: each(0.01, 1.0) }
  problem = Problem { ..watched(2.0, [0.2, -1.0], [each<Trigger>(:falling, :impact)]), options }
  single = solve(problem, [], pull_back, dead_zone, bounce_once)
  changed = solve_with_changes(problem, each(0.01, 0.03), pull_back, dead_zone, bounce_once)

  expect single.events.size == 2
  expect_event_times(changed, single.events.map(event => event.time), 1e-4)
}

test "parts that touch aren't hit for a change when their watch's rounding is large" {
  // Near -1.53, jittering the two places moves them equally, so the rounding can't be measured
  // anew.
  (place, speed) = each((-1.5292, -0.004), (-1.5, -0.31))
  problem = watched(0.1, [place, speed, place + 1.0, speed], [:barrier])
  solution = solve_with_changes(problem, 0.005, coast, (_, state, edit values) => {
    values.fill(1e15 * (state[2] - state[0] - 1.0))
  }, carry_on)

  expect solution.ending == :finished and solution.events.is_empty()
}
