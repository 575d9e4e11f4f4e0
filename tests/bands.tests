// A watch has no event while it's within a band around its last crossing. These check, from
// outside, that the band is no wider than rounding calls for.

import ../motion { solve }
import ../solver/problem { Options, Problem }
import ../solver/watch { Trigger }
import ./helpers/expectations { expect_event_times }
import ./helpers/models { carry_on, coast, free_fall, reverse_speed, standstill }
import ./helpers/problems { Passable, watched }

type Power = Int where -6 <= it <= 6

// A part rises through a mark after a second. Its handler may also start an idle part.
data Approach {
  trigger: Passable,
  gain: Power,
  speed: Power,
  mark: Power?,
  start: Power?,
  wakes: Bool,
}

fn scale(power: Int?) -> F64 {
  if power is some(n) { F64(10).powi(n) / 3.0 } else { 0.0 }
}

test "a part that's set back by 500 roundings has its next event" (approach: Approach) {
  (mark, speed, start) = (scale(approach.mark), scale(approach.speed), scale(approach.start))
  trigger = if approach.trigger is :falling { Trigger.rising } else { approach.trigger }

  // This is how long the part takes to move by a rounding of its place and of the time.
  rounding = F64.epsilon() * (mark / speed + start + 1.0)
  var is_first = true
  solution = solve(
    Problem { ..watched(start + 2.0, [mark - speed, speed, 7.0, 0.0], [trigger]), start },
    [],
    coast,
    (_, state, edit values) => values.fill(scale(approach.gain) * (state[0] - mark)),
    (_, edit state) => {
      if is_first { state[0] = mark - 500.0 * rounding * speed }
      if approach.wakes { state[3] = 1.0 }
      is_first = false
      :proceed
    },
  )

  expect solution.ending == :finished
  expect_event_times(solution, [start + 1.0, start + 1.0 + 500.0 * rounding], 10.0 * rounding)
}

test "a part that starts 500 roundings from its mark has its event there" {
  mark = each(1e-3, 0.3, 1e6)
  gap = 500.0 * F64.epsilon() * max(mark, 1.0)
  solution = solve(
    watched(1.0, [mark - gap, 1.0], [each(Trigger.rising, :either, :impact)]),
    [],
    coast,
    (_, state, edit values) => values.fill(state[0] - mark),
    carry_on,
  )

  expect_event_times(solution, [gap], gap / 100.0)
}

// What a sensor reads, if it only shows whole multiples of `least`.
fn coarsely(value: F64, least: F64) -> F64 { (value / least).floor() * least }

test "a thermostat with a coarse sensor keeps to its set points, however cold it starts" {
  least = each(0.1, 0.01, 0.001)
  start = each(19.0, 10.0, -100.0)
  swing = each(1.0, 3.0, 10.0) * least
  first = 20.0 + least - start
  solution = solve(
    watched(first + 7.5 * swing, [start, 1.0], [:rising, :falling]),
    [],
    coast,
    (_, state, edit values) => {
      excess = coarsely(state[0], least) - (20.0 + least / 2.0)
      values.copy_from([excess, excess + swing])
    },
    reverse_speed,
  )

  expect solution.ending == :finished
  expect_event_times(solution, List.filled_by(8, i => first + F64(i) * swing), 1e-9)
}

test "a watch that's only ever one of two values isn't deaf after a brief pulse" {
  width = each(1e-2, 1e-4, 1e-6, 1e-9)
  problem = watched(10.0, [], [:either, :rising])
  solution = solve(problem, [], standstill, (time, _, edit values) => {
    // The timer makes sure that the pulse is seen.
    is_on = 1.0 <= time < 1.0 + width or time >= 5.0
    values.copy_from([if is_on { 1.0 } else { -1.0 }, time - 1.0])
  }, carry_on)

  expect_event_times(solution, [1.0, 1.0, 1.0 + width, 5.0], 0.0)
}

test "a ball whose height is read coarsely has its small bounces" {
  least = each(1e-2, 1e-3, 2e-4)
  solution = solve(
    watched(10.0, [each(1.0, 10.0), 0.0], [each(Trigger.falling, :impact, :barrier)]),
    [],
    free_fall,
    (_, state, edit values) => values.fill(coarsely(state[0], least) + least / 2.0),
    (_, edit state) => {
      state[1] *= -0.5
      :proceed
    },
  )

  expect solution.ending is :piled_up(_) and solution.state[0].is_near(0.0, 1e-9)
}

test "a watch that's undefined for a part of its tie window isn't deaf once it's switched" {
  // Its handler sets it later, where it's always defined. The state is its setting.
  problem = watched(3.0, [1.0], [:rising, :rising])
  solution = solve(
    Problem { ..problem, options: Options { tie_window: 1e-3 } },
    [],
    standstill,
    (time, state, edit values) => {
      is_defined = state[0] > 1.0 or not (1.0001 <= time < 1.0009)
      values.copy_from([if is_defined { time - state[0] } else { F64.nan() }, time - 1.0005])
    },
    (event, edit state) => {
      if event.watch == 0 { state[0] += 1.5 }
      :proceed
    },
  )

  expect_event_times(solution, [1.0001, 1.0005, 2.5], 1e-12)
}

test "a coarse sensor that reads just its set point for a while trips once" {
  least = each(1.0, 0.5, 0.125)
  solution = solve(
    watched(10.0, [15.0, 1.0], [each(Trigger.rising, :either, :impact)]),
    [],
    coast,
    (_, state, edit values) => values.fill(coarsely(state[0], least) - 21.0),
    carry_on,
  )

  expect_event_times(solution, [6.0], 1e-9)
}

test "a watch that's the sign of a timer trips once" {
  problem = watched(3.0, [], [each(Trigger.rising, :either, :impact)])
  solution = solve(problem, [], standstill, (time, _, edit values) => {
    values.fill(if time == 1.0 { 0.0 } else { F64(1).copysign(time - 1.0) })
  }, carry_on)

  expect_event_times(solution, [1.0], 0.0)
}
