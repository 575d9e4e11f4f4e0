// Floors, walls and neighbors that nothing may pass.

import ../motion { Solution, solve }
import ../solver/problem { Options, Problem }
import ./helpers/expectations { expect_event_times, expect_to_finish_with, watches_of }
import ./helpers/models { carry_on, coast, free_fall, gravity, position, reverse_speed }
import ./helpers/problems { watched }

fn expect_pile_up(solution: Solution, time: F64) {
  expect solution.ending is :piled_up(pile_up) and pile_up.watch == 0
  expect solution.time.is_near(time, 1e-4)
  expect solution.events.all(event => event.direction is :falling)
}

type Ground = trough | wave

fn Ground.height(self, x: F64) -> F64 {
  if self is :trough { 1.0 - x.cos() } else { 0.001 * (0.1 * x + 3.14).sin() }
}

fn Ground.slope(self, x: F64) -> F64 {
  if self is :trough { x.sin() } else { 0.0001 * (0.1 * x + 3.14).cos() }
}

test "a ball that's dropped on curved ground piles up on it" {
  (ground, x, restitution, limit) =
    each((Ground.trough, 0.001, 0.5, 0.4284), (Ground.wave, 0.0, 0.7, 0.8091))
  solution = solve(
    watched(3.0, [x, 0.1, 0.0, 0.0], [:barrier]),
    [],
    (_, state, edit rates) => rates.copy_from([state[2], state[3], 0.0, -gravity]),
    (_, state, edit values) => values.fill(state[1] - ground.height(state[0])),
    (_, edit state) => {
      normal = -ground.slope(state[0])
      closing = min(normal * state[2] + state[3], 0.0)
      push = (1.0 + restitution) * closing / (1.0 + normal * normal)
      state[2] -= push * normal
      state[3] -= push
      :proceed
    },
  )

  expect_pile_up(solution, limit)
  expect solution.state[1].is_near(ground.height(solution.state[0]), 1e-9)
}

const cradle: List<F64> = [0.0, 1.0, 2.0, 0.0, 3.0, 0.0]

// Three balls of width 1 run between two walls. A hit may set two of them a clearance apart.
fn run_cradle(end: F64, clearance: F64?) -> Solution {
  solve(
    watched(end, cradle, [:barrier, :barrier, :barrier, :barrier]),
    [],
    coast,
    (_, state, edit values) => {
      (first, middle, last) = (state[0], state[2], state[4])
      values.copy_from([middle - first - 1.0, last - middle - 1.0, first + 1.0, 4.0 - last])
    },
    (event, edit state) => {
      match event.watch {
        2 => state[1] *= -1.0
        3 => state[5] *= -1.0
        else => {
          left = 2 * event.watch
          state.swap(left + 1, left + 3)
          if clearance is some(gap) { state[left + 2] = state[left] + 1.0 + gap }
        }
      }

      :proceed
    },
  )
}

test "a ball that's set clear of one neighbor isn't sent through the other" {
  solution = run_cradle(2.5, clearance: 1e-9)

  expect watches_of(solution) == [0, 1, 3]
  expect_event_times(solution, [1.0, 1.0, 2.0], 1e-8)
  expect_to_finish_with(solution, [1.0, 0.0, 2.0, 0.0, 3.5, -1.0], 1e-8)
}

test "balls that touch pass their hits on for as long as they run" {
  solution = run_cradle(600.0, clearance: if each(true, false) { 1e-9 } else { none })

  expect solution.events.size == 600
  expect_to_finish_with(solution, cradle, 1e-4)
}

test "a part that isn't turned back piles up at its barrier" {
  solution = solve(watched(2.0, [1.0, -1.0], [:barrier]), [], coast, position, carry_on)

  expect_pile_up(solution, 1.0)
  expect solution.state[0].is_near(0.0, 1e-12)
}

test "a part that starts inside a barrier is hit as soon as it goes deeper" {
  solution = solve(watched(2.0, [-0.5, -1.0], [:barrier]), [], coast, position, reverse_speed)

  expect_event_times(solution, [0.0], 1e-13)
  expect_to_finish_with(solution, [1.5, 1.0], 1e-12)
}

test "a part that comes out of a barrier is next hit at zero" {
  solution = solve(
    watched(1.0, [-0.5, 5.0], [:barrier]),
    [],
    (_, state, edit rates) => rates.copy_from([state[1], -10.0]),
    position,
    reverse_speed,
  )

  expect_event_times(solution, [0.887298], 1e-6)
  expect_to_finish_with(solution, [0.372983, 2.745967], 1e-6)
}

test "a ball rests on a barrier once its weight is taken away" {
  solution = solve(
    watched(100.0, [1.0, 0.0, gravity], [:barrier]),
    [],
    (_, state, edit rates) => rates.copy_from([state[1], -state[2], 0.0]),
    position,
    (_, edit state) => {
      state[1..].fill(0.0)
      :proceed
    },
  )

  expect_event_times(solution, [0.451524], 1e-6)
  expect_to_finish_with(solution, [0.0, 0.0, 0.0], 1e-12)
}

test "a ball that's hit at each lower reading of a coarse barrier piles up" {
  solution = solve(
    watched(100.0, [1.0, 0.0], [:barrier]),
    [],
    free_fall,
    (_, state, edit values) => values.fill((state[0] / 0.001).floor() * 0.001 + 0.0005),
    (_, edit state) => {
      state[1] = 0.0
      :proceed
    },
  )

  expect solution.events[0].time.is_near(0.451524, 1e-6)
  expect solution.ending is :piled_up(_) and solution.state[0] > -0.02
}

test "a part that creeps on piles up, though it takes many steps to reach each hit" {
  problem = watched(100.0, [1000.0, -1e-11], [:barrier])
  solution = solve(
    Problem { ..problem, options: Options { max_step: 0.01 } },
    [],
    coast,
    (_, state, edit values) => values.fill(state[0] - 1000.0),
    carry_on,
  )

  expect solution.ending is :piled_up(_)
}

// Throws a ball up from 2 m inside its barrier, too slowly to get out.
fn bounce_inside(restitution: F64) -> Solution {
  solve(
    watched(20.5, [-2.0, gravity / 2.0], [:barrier]),
    [],
    free_fall,
    position,
    (_, edit state) => {
      state[1] *= -restitution
      :proceed
    },
  )
}

test "a ball can bounce for ever at the depth where it was left" {
  solution = bounce_inside(1.0)

  expect solution.ending == :finished
  expect_event_times(solution, List.filled_by(20, i => F64(i + 1)), 1e-9)
}

test "bounces that die away inside a barrier pile up there" {
  restitution = each(0.0, 0.5, 0.9)
  solution = bounce_inside(restitution)

  expect_pile_up(solution, 1.0 / (1.0 - restitution))
  expect solution.state[0].is_near(-2.0, 1e-9)
}

test "a ball whose barrier is only ever -1 or 1 can bounce for ever" {
  solution = solve(
    watched(20.5, [1e-9, gravity / 2.0], [:barrier]),
    [],
    free_fall,
    (_, state, edit values) => values.fill(if state[0] > 0.0 { 1.0 } else { -1.0 }),
    reverse_speed,
  )

  expect solution.ending == :finished and solution.events.size == 20
}

test "a handler lets a part pass by switching its barrier off" {
  off = each(1.0, 0.0, -1.0)
  solution = solve(
    watched(2.0, [1.0, -1.0, 0.0, 0.0], [:barrier]),
    [],
    coast,
    (_, state, edit values) => values.fill(if state[2] == 1.0 { off } else { state[0] }),
    (_, edit state) => {
      state[2] = 1.0
      :proceed
    },
  )

  expect_event_times(solution, [1.0], 1e-12)
  expect_to_finish_with(solution, [-1.0, -1.0, 1.0, 0.0], 1e-12)
}

test "a barrier that jumps by less than 0.0001 still has its first hit" {
  solution = solve(
    watched(2.0, [1.0, -1.0], [:barrier]),
    [],
    coast,
    (_, state, edit values) => values.fill(F64(1e-5).copysign(state[0])),
    reverse_speed,
  )

  expect_event_times(solution, [1.0], 1e-12)
}

test "a part that's knocked into a barrier many times, and gets no deeper, doesn't pile up" {
  // A timer knocks it each second. A second timer holds up each hit, unless it's set for the end.
  (gain, delay, is_set_back) = each((1.0, 99.0, false), (1e15, 99.0, false), (1.0, 2e-4, true))
  problem = watched(50.5, [1.0, 0.0, 1.0, 99.0], [:barrier, :rising, :rising])
  solution = solve(
    Problem { ..problem, options: Options { tie_window: 1e-3 } },
    [],
    (_, state, edit rates) => rates.copy_from([state[1], 0.0, 0.0, 0.0]),
    (time, state, edit values) => {
      values.copy_from([gain * (state[0] - 1.0), time - state[2], time - state[3]])
    },
    (event, edit state) => {
      if event.watch == 0 {
        state[..2].copy_from([if is_set_back { 1.0 } else { state[0] }, 0.0])
      }

      if event.watch == 1 {
        state[1..].copy_from([-1.0, state[2] + 1.0, state[2] + delay])
      }

      :proceed
    },
  )

  expect solution.ending == :finished and watches_of(solution).count(watch => watch == 0) == 50
  expect solution.state[0].is_near(1.0, 1e-9)
}

test "lifting a part out from deep in a barrier doesn't make another watch's jump a nudge" {
  // The handler also flips a switch, whose watch jumps over zero and goes on rising.
  solution = solve(
    watched(1.0, [-0.5, -1.0, -1.0, 0.1], [:barrier, :rising]),
    [],
    coast,
    (_, state, edit values) => values.copy_from([state[0], state[2]]),
    (_, edit state) => {
      state[..3].copy_from([0.0, 1.0, 1.0])
      :proceed
    },
  )

  expect watches_of(solution) == [0] and solution.ending == :finished
}

test "undoing a barrier's overlap may nudge another watch, which keeps its side" {
  // A timer holds up the hit, and the handler passes that overlap on to a falling watch.
  problem = watched(2.0, [1.0, -1.0, 1e-5, 0.0], [:barrier, :falling, :rising])
  solution = solve(
    Problem { ..problem, options: Options { tie_window: 2e-4 } },
    [],
    coast,
    (time, state, edit values) => values.copy_from([state[0], state[2], time - 1.0001]),
    (event, edit state) => {
      if event.watch == 0 { state.copy_from([0.0, 0.0, state[2] + state[0], -1.0]) }
      :proceed
    },
  )

  expect watches_of(solution) == [0, 2, 1]
}
