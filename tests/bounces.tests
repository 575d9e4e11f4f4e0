import ../motion { Solution, solve }
import ../solver/problem { Options, Problem }
import ../solver/watch { Trigger }
import ./helpers/expectations { expect_event_times }
import ./helpers/models { carry_on, free_fall, gravity, standstill }
import ./helpers/problems { grid, watched }

// How long a ball takes to fall 1 m.
const drop_time = (2.0 / gravity).sqrt()

data Ball {
  restitution: F64,
  trigger: Trigger = :falling,
  floor: F64 = 0.0,
  height: F64 = 1.0,
  // Whether the handler also puts the ball exactly on the floor.
  snaps: Bool = false,
  // What the watch multiplies the height by.
  gain: F64 = 1.0,
  options: Options = Options {},
}

fn Ball.drop(self, end: F64) -> Solution {
  solve(
    Problem { ..watched(end, [@floor + @height, 0.0], [@trigger]), options: @options },
    grid(end, 100),
    free_fall,
    (_, state, edit values) => values.fill(@gain * (state[0] - @floor)),
    (event, edit state) => {
      if event.direction is :falling { state[1] *= -@restitution }
      if @snaps { state[0] = @floor }
      :proceed
    },
  )
}

test "each bounce is one event, at the time that theory gives" {
  ball = Ball {
    restitution: 0.8,
    trigger: each(Trigger.falling, :impact, :barrier),
    snaps: each(true, false),
  }

  times = List.filled_by(11, n => drop_time * (9.0 - 8.0 * F64(0.8).powi(n)))
  expect_event_times(ball.drop(3.7), times, 1e-12)
}

test "a ball's bounces pile up when theory says, and it never falls through the floor" {
  ball = Ball {
    restitution: each(0.0, 1e-9, 0.01, 0.5, 0.9),
    trigger: each(Trigger.falling, :impact, :either, :barrier),
    floor: each(0.0, 1.0, -1000.0),
    snaps: each(true, false),
  }

  solution = ball.drop(10.0)
  limit = drop_time * (1.0 + ball.restitution) / (1.0 - ball.restitution)
  expect solution.ending is :piled_up(_) and solution.time.is_near(limit, 1e-4)
  expect solution.values.all(state => state[0] >= ball.floor - 1e-10)
  expect solution.state[0].is_near(ball.floor, 1e-10)
}

// A loose tolerance makes the first step after a bounce very short, and a far floor makes the
// height coarse, so that these bounces can hardly be seen at all.
test "a coarsely measured ball doesn't fall through the floor, or sink for ever" {
  ball = Ball {
    restitution: each(0.0, 1e-12, 1e-6, 1e-3, 0.17),
    trigger: each(Trigger.falling, :either, :barrier),
    floor: each(-2361.65, -25968.2),
    gain: each(1.0, 1e6),
    options: Options { relative_tolerance: each(3e-5, 9e-4) },
  }

  solution = ball.drop(10.0)
  expect solution.ending is :piled_up(_) and solution.state[0].is_near(ball.floor, 1e-8)
}

test "a ball doesn't fall through the floor when its watch's rounding is far above 0.0001" {
  ball = Ball {
    restitution: each(0.0, 1e-3, 0.5),
    trigger: each(Trigger.falling, :barrier),
    floor: each(1.0, -4864.56, 1e5),
    height: each(0.0, 1e-9, 1e-6, 1e-3),
    gain: each(1e9, 1e15),
    options: Options { relative_tolerance: each(1e-8, 1e-3) },
  }

  solution = ball.drop(1.0)
  expect solution.ending is :piled_up(_) and solution.state[0].is_near(ball.floor, 1e-7)
}

test "a ball that starts at rest on the floor piles up at once" {
  ball = Ball {
    restitution: each(0.0, 0.5),
    trigger: each(Trigger.falling, :impact, :barrier),
    floor: each(0.0, 1000.0, -4864.56),
    height: 0.0,
    gain: each(1.0, 1e6),
    options: Options { relative_tolerance: each(1e-8, 1e-3) },
  }

  solution = ball.drop(1.0)
  expect solution.ending is :piled_up(_) and solution.time < 1e-4
}

test "a ball that starts at rest on the floor piles up, though its overlaps are mirrored" {
  restitution = each(0.276, 0.51, 0.58)
  var bounces = 0
  solution = solve(
    watched(1.0, [0.0, 0.0], [:falling]),
    [],
    free_fall,
    (_, state, edit values) => values.fill(state[0]),
    (_, edit state) => {
      state.copy_from([state[0].abs(), -restitution * state[1]])
      bounces += 1
      if bounces < 1000 { :proceed } else { :stop }
    },
  )

  expect solution.ending is :piled_up(_)
}

test "a handler that brings the ball to rest lets the run finish" {
  solution = solve(
    watched(10.0, [1.0, 0.0, gravity], [each(Trigger.falling, :impact, :barrier)]),
    [],
    (_, state, edit rates) => rates.copy_from([state[1], -state[2], 0.0]),
    (_, state, edit values) => values.fill(state[0]),
    (_, edit state) => {
      if state[1] > -1e-3 { state.fill(0.0) } else { state[1] *= -0.5 }
      :proceed
    },
  )

  expect solution.ending == :finished and solution.events.size == 14 and solution.state[0] == 0.0
}

test "a bead that skims around the inside of a hoop never leaves it" {
  restitution = each(0.01, 0.5)
  solution = solve(
    watched(5.0, [0.6, 0.0, 0.0, 0.0], [each(Trigger.rising, :impact)]),
    [],
    (_, state, edit rates) => rates.copy_from([state[2], state[3], 0.0, -gravity]),
    (_, state, edit values) => values.fill(state[0].hypot(state[1]) - 1.0),
    (_, edit state) => {
      push = (1.0 + restitution) * (state[0] * state[2] + state[1] * state[3])
      state[2] -= push * state[0]
      state[3] -= push * state[1]
      :proceed
    },
  )

  expect solution.ending is :piled_up(_)
  expect solution.state[0].hypot(solution.state[1]).is_near(1.0, 1e-10)
}

test "a crossing that's only counted isn't repeated, however slow or flat it is" {
  (offset, rate) = each((0.0, 1.0), (293.15, 1e-7))
  power = each(0, 2)
  solution = solve(
    watched(2.0, [offset - rate / F64(power + 1), 0.0], [each(Trigger.rising, :either, :impact)]),
    [],
    (time, _, edit rates) => rates.copy_from([rate * (time - 1.0).powi(power), 0.0]),
    (_, state, edit values) => values.fill(state[0] - offset),
    (_, edit state) => {
      state[1] += 1.0
      :proceed
    },
  )

  expect_event_times(solution, [1.0], 0.02)
}

test "a watch that's only ever one of two values has each of its events" {
  off = each(-1.0, 0.0, -1e9)
  solution = solve(watched(3.5, [], [:either]), [], standstill, (time, _, edit values) => {
    values.fill(if 0.001 <= time < 1.0 or time >= 3.0 { 1.0 } else { off })
  }, carry_on)

  expect_event_times(solution, [0.001, 1.0, 3.0], 0.0)
}

test "a ball that starts on a moving floor, or a rounding below it, doesn't fall through" {
  (floor, height) = each((0.0, 0.0), (-25967.7, -25967.7), (0.1 + 0.2, 0.3))
  lift = each(0.0, -0.956865, 0.377654)
  restitution = each(1e-12, 0.95)
  snaps = each(true, false)
  solution = solve(
    watched(1.0, [height, lift, floor], [:falling]),
    [],
    (_, state, edit rates) => rates.copy_from([state[1], -gravity, lift]),
    (_, state, edit values) => values.fill(state[0] - state[2]),
    (_, edit state) => {
      state[1] = lift - restitution * (state[1] - lift)
      if snaps { state[0] = state[2] }
      :proceed
    },
  )

  expect solution.ending is :piled_up(_) and solution.time < 1e-3
}
