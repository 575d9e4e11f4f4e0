import math { pi }
import ../motion { explain_ending, solve }
import ../solver/watch { Watch }
import ./helpers/expectations { expect_event_times }
import ./helpers/models { carry_on, free_fall, gravity, position, spring, standstill }
import ./helpers/problems { watched }

test "each crossing of a spring is one event, whichever ways are watched" {
  problem = watched(10.0, [1.0, 0.0], [:rising, :falling, :either])
  solution = solve(problem, [], spring, position, carry_on)

  expect_event_times(solution, [0.5, 0.5, 1.5, 1.5, 2.5, 2.5].map(turns => turns * pi), 1e-7)
  expect solution.events.map(event => event.watch) == [1, 2, 0, 2, 1, 2]
  expect solution.events[1].direction == :falling and solution.events[3].direction == :rising
}

test "a thermostat trips at its two set points, with the heater as part of the state" {
  solution = solve(
    watched(3.0, [19.0, 1.0], [:rising, :falling]),
    [],
    (_, state, edit rates) => rates.copy_from([10.0 + 20.0 * state[1] - state[0], 0.0]),
    (_, state, edit values) => values.copy_from([state[0] - 21.0, state[0] - 19.0]),
    (event, edit state) => {
      state[1] = F64(event.watch)
      :proceed
    },
  )

  // Heating and cooling each take ln(11 / 9).
  expect_event_times(solution, List.filled_by(14, i => F64(i + 1) * (11.0 / 9.0).ln()), 1e-6)
}

test "an output at an event's time is what the handler left, even at the end of the run" {
  solution = solve(
    watched(2.0, [0.0], [:rising]),
    [0.5, 1.0, 2.0],
    standstill,
    (time, state, edit values) => values.fill(time - (state[0] + 1.0)),
    (_, edit state) => {
      state[0] += 1.0
      :proceed
    },
  )

  expect_event_times(solution, [1.0, 2.0], 0.0)
  expect solution.ending == :finished and solution.values == [[0.0], [1.0], [2.0]]
}

test "a handler that stops the run ends its outputs there" {
  problem = watched(10.0, [1.0, 0.0], [:falling])
  solution = solve(problem, [1.0, 2.0], spring, position, (_, edit _state) => :stop)

  expect solution.ending == :stopped and solution.time.is_near(pi / 2.0, 1e-7)
  expect solution.values.size == 1 and -1e-15 < solution.state[0] <= 0.0
}

test "a handler's jump across zero isn't an event" {
  solution = solve(watched(2.0, [1.0, 0.0], [:either]), [], spring, position, (_, edit state) => {
    state[0] = 5.0
    :proceed
  })

  expect_event_times(solution, [pi / 2.0], 1e-7)
}

test "a watch that stops being finite ends the run there" {
  bad = each(F64.nan(), F64.infinity())
  limit = each(0.0, 1.25)
  solution = solve(watched(2.0, [], [:rising, :rising]), [], standstill, (time, _, edit values) => {
    values.copy_from([1.0, if time < limit { -1.0 } else { bad }])
  }, carry_on)

  expect solution.ending == :watch_not_finite(1) and solution.time == limit
  expect solution.events.is_empty()
  expect explain_ending(solution.ending, limit) == "Watch 1 stops being finite at t = {limit}."
}

test "a throw that only just clears a line crosses it twice within one step" {
  clearance = each(1e-2, 1e-6, 1e-12)
  problem = watched(3.0, [clearance - gravity / 2.0, gravity], [:either])
  solution = solve(problem, [], free_fall, position, carry_on)

  half_span = (2.0 * clearance / gravity).sqrt()
  expect_event_times(solution, [1.0 - half_span, 1.0 + half_span], 1e-8)
}

test "a throw that only just misses a line has no event" {
  problem = watched(3.0, [-1e-12 - gravity / 2.0, gravity], [:either])
  expect solve(problem, [], free_fall, position, carry_on).events.is_empty()
}

test "a watch that swings quickly is followed, though the state would allow long steps" {
  speed = each(1.0, 1e3, 1e6)
  problem = watched(100.0 / speed, [1.0], [:either])
  solution = solve(
    problem,
    [],
    (_, _, edit rates) => rates.fill(1e-3),
    (time, _, edit values) => values.fill((speed * time).cos()),
    carry_on,
  )

  expect_event_times(solution, List.filled_by(32, i => (F64(i) + 0.5) * pi / speed), 1e-13 / speed)
}

test "a watch that swings ever faster, and only just crosses, is still followed" {
  solution = solve(watched(20.0, [], [:rising]), [], standstill, (time, _, edit values) => {
    values.fill((time * time).sin() - 0.999)
  }, carry_on)

  times = List.filled_by(64, i => (F64(0.999).asin() + 2.0 * pi * F64(i)).sqrt())
  expect_event_times(solution, times, 1e-12)
}

test "a watch that's only noise can't stall the run" {
  solution = solve(watched(0.01, [], [:either]), [], standstill, (time, _, edit values) => {
    values.fill(0.1 + F64(time.bits() % 1009))
  }, carry_on)

  expect solution.ending == :finished and solution.events.is_empty()
}

// A coin toss that's always the same for one time.
fn is_heads(time: F64) -> Bool {
  residue = time.bits() % 1_000_003
  residue * residue % 1009 % 2 == 0
}

test "a watch that flickers by a rounding on each side of zero can't stall the run" {
  onset = 1.0 + F64(each(0..8)) / 10.0
  var calls = 0
  solution = solve(
    watched(3.0, [], [:falling]),
    [],
    standstill,
    (time, _, edit values) => {
      calls += 1
      expect calls < 100_000
      values.fill(if time < onset or is_heads(time) { 1e-12 } else { -1e-12 })
    },
    (_, edit _state) => :stop,
  )

  expect solution.ending == :stopped and solution.time >= onset
}

test "the watches are only asked about times in the run, and modes that a handler set" {
  solution = solve(
    watched(1.0, [0.0, 1.0], [:either]),
    [],
    (_, state, edit rates) => rates.copy_from([state[1], 0.0]),
    (time, state, edit values) => {
      expect 0.0 <= time <= 1.0 and (state[1] == 1.0 or state[1] == 2.0)
      values.fill(state[0])
    },
    (_, edit state) => {
      state[1] = 2.0
      :proceed
    },
  )

  expect_event_times(solution, [0.0], 1e-12)
}
