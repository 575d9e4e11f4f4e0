// Floors that are curved or moving, so that a part's height isn't straight in the state and time.

import ../motion { Solution, solve }
import ../solver/problem { Problem }
import ../solver/watch { Trigger }
import ./helpers/expectations { expect_event_times }
import ./helpers/models { carry_on, free_fall, gravity, standstill }
import ./helpers/problems { watched }

fn expect_to_pile_up(solution: Solution, height: F64) {
  expect solution.ending is :piled_up(_) and height.is_near(0.0, 1e-9)
}

test "a ball that lands on a wavy floor and doesn't bounce stays on it" {
  solution = solve(
    watched(2.0, [each(0.3, 1.0, 2.0, 4.0), 1.0, 1.0, 0.0], [each(Trigger.falling, :impact)]),
    [],
    (_, state, edit rates) => rates.copy_from([state[2], state[3], 0.0, -gravity]),
    (_, state, edit values) => values.fill(state[1] - 0.1 * state[0].cos()),
    (_, edit state) => {
      normal = 0.1 * state[0].sin()
      push = (normal * state[2] + state[3]) / (1.0 + normal * normal)
      state[2] -= push * normal
      state[3] -= push
      :proceed
    },
  )

  expect_to_pile_up(solution, solution.state[1] - 0.1 * solution.state[0].cos())
}

test "a spinning rod whose end doesn't bounce stays on the floor" {
  // The state is its middle's height and its tilt, each followed by its rate. It's 1 m long.
  solution = solve(
    watched(2.0, [1.0, 0.0, 0.3, each(-2.0, 1.0, 2.0)], [:falling]),
    [],
    (_, state, edit rates) => rates.copy_from([state[1], -gravity, state[3], 0.0]),
    (_, state, edit values) => values.fill(state[0] - 0.5 * state[2].sin()),
    (_, edit state) => {
      arm = -0.5 * state[2].cos()
      push = (state[1] + arm * state[3]) / (1.0 + 12.0 * arm * arm)
      state[1] -= push
      state[3] -= 12.0 * push * arm
      :proceed
    },
  )

  expect_to_pile_up(solution, solution.state[0] - 0.5 * solution.state[2].sin())
}

// A table that shakes by 1 cm, too gently to throw a ball off.
data Table { start: F64, phase: F64 }

fn Table.height(self, time: F64) -> F64 { 0.01 * (10.0 * (time - @start) + @phase).sin() }

fn Table.speed(self, time: F64) -> F64 { 0.1 * (10.0 * (time - @start) + @phase).cos() }

fn Table.expect_to_hold(self, state: [F64], restitution: F64) {
  solution = solve(
    Problem { ..watched(@start + 3.0, state, [:falling]), start: @start },
    [],
    free_fall,
    (time, ball, edit values) => values.fill(ball[0] - @height(time)),
    (event, edit ball) => {
      ball[1] -= (1.0 + restitution) * (ball[1] - @speed(event.time))
      :proceed
    },
  )

  expect_to_pile_up(solution, solution.state[0] - @height(solution.time))
}

test "a ball that's dropped on a shaking table doesn't fall through" {
  shaker = Table { start: each(0.0, -0.5, 1000.0), phase: each(0.0, 1.0, 4.0) }
  shaker.expect_to_hold([1.0, 0.0], restitution: each(0.0, 1e-3, 0.5))
}

test "a ball that starts out riding on a shaking table doesn't fall through" {
  shaker = Table { start: each(0.0, 1000.0), phase: each(0.0, 1.0, 4.0) }
  riding = [shaker.height(shaker.start), shaker.speed(shaker.start)]
  shaker.expect_to_hold(riding, restitution: each(0.0, 0.5))
}

test "a ball that starts a rounding under its floor doesn't fall through, however that adds up" {
  // The state is the ball's height and velocity, and how far a lift has raised the floor from 1 m.
  raised = F64(each(1..=400)) / 1000.0
  solution = solve(
    watched(1.0, [1.0 + raised, 0.0, raised], [:falling]),
    [],
    (_, state, edit rates) => rates.copy_from([state[1], -gravity, 0.1]),
    (_, state, edit values) => values.fill(state[0] - 1.0 - state[2]),
    (_, edit _state) => :stop,
  )

  expect solution.ending == :stopped
}

test "a watch that starts a rounding of the time past zero has its event" {
  start = 0.1 + 0.2
  problem = Problem { ..watched(1.0, [], [:rising]), start }
  solution =
    solve(problem, [], standstill, (time, _, edit values) => { values.fill(time - 0.3) }, carry_on)

  expect_event_times(solution, [start], 1e-14)
}
