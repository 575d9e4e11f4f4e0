// Parts that are hit several times in one moment.

import ../motion { Solution, solve }
import ../solver/problem { Options, Problem }
import ../solver/watch { Trigger, Watch }
import ./models { coast, expect_event_times, expect_state, gravity, grid, watched }

// Equal balls of width 1 on a line, with a watch for each gap. They run until t = 3.
data Row {
  // Each ball's place and then its speed.
  state: List<F64>,
  trigger: Trigger = :falling,
  // The gap whose watch has a higher priority than the rest.
  favorite: Int? = none,
  // How much of the closing speed a hit moves from the left ball to the right one.
  transfer: F64 = 1.0,
  // Whether the handler leaves a gap alone unless it's closing.
  is_careful: Bool = false,
  options: Options = Options {},
}

fn gap_in(state: [F64], gap: Int) -> F64 { state[2 * gap + 2] - state[2 * gap] - 1.0 }

fn Row.run(self) -> Solution {
  watches = List.filled_by(@state.size / 2 - 1, gap => {
    Watch { trigger: @trigger, priority: if @favorite == gap { 1 } else { 0 } }
  })

  sign = if @trigger is :rising { -1.0 } else { 1.0 }
  solve(
    Problem { start: 0.0, end: 3.0, state: @state, watches, options: @options },
    grid(3.0, 30),
    coast,
    (_, state, edit values) => {
      for gap, edit value in values { value = sign * gap_in(state, gap) }
    },
    (event, edit state) => {
      left = 2 * event.watch
      closing = state[left + 1] - state[left + 3]
      if closing > 0.0 or not @is_careful {
        state[left + 1] -= @transfer * closing
        state[left + 3] += @transfer * closing
      }

      :proceed
    },
  )
}

fn watches_of(solution: Solution) -> List<Int> { solution.events.map(event => event.watch) }

const three_balls: List<F64> = [-2.0, 1.0, 0.0, 0.0, 2.0, -1.0]

test "a ball that's hit from both sides at once hits its first neighbor again" {
  first = each(0, 1)
  solution = Row {
    state: three_balls,
    trigger: each(Trigger.falling, :rising, :impact),
    favorite: if first == 1 { 1 } else { none },
  }.run()

  expect watches_of(solution) == [first, 1 - first, first]
  expect_event_times(solution, [1.0, 1.0, 1.0], 1e-12)
  expect_state(solution, [-3.0, -1.0, 0.0, 0.0, 3.0, 1.0], 1e-12)
}

test "a ball that's hit from both sides with a restitution of a half" {
  solution = Row { state: three_balls, transfer: 0.75 }.run()

  expect watches_of(solution) == [0, 1, 0]
  expect_event_times(solution, [1.0, 1.0, 1.0], 1e-12)
  expect_state(solution, [-1.71875, -0.359375, 0.09375, 0.046875, 1.625, 0.3125], 1e-12)
}

test "tied crossings that no handler turns back are one event each" {
  solution = Row { state: three_balls, transfer: 0.0 }.run()

  expect watches_of(solution) == [0, 1]
  expect_event_times(solution, [1.0, 1.0], 1e-12)
  expect_state(solution, [1.0, 1.0, 0.0, 0.0, -1.0, -1.0], 1e-12)
}

test "hits from both ends pass through three balls that touch" {
  state = [-2.0, 1.0, 0.0, 0.0, 1.0, 0.0, 2.0, 0.0, 4.0, -1.0]
  solution = Row { state, is_careful: true }.run()
  expect_state(solution, [-3.0, -1.0, 0.0, 0.0, 1.0, 0.0, 2.0, 0.0, 5.0, 1.0], 1e-12)
}

// Drops a point from 1 above the bottom of a groove, whose sides have this slope.
fn drop_in_groove(slope: F64) -> Solution {
  solve(
    watched(0.9, [0.0, 1.0, 0.0, 0.0], [:falling, :falling]),
    [],
    (_, state, edit rates) => rates.copy_from([state[2], state[3], 0.0, -gravity]),
    (_, state, edit values) => {
      rise = slope * state[0]
      values.copy_from([state[1] - rise, state[1] + rise])
    },
    (event, edit state) => {
      normal = if event.watch == 0 { -slope } else { slope }
      push = 2.0 * (normal * state[2] + state[3]) / (1.0 + slope * slope)
      state[2] -= push * normal
      state[3] -= push
      :proceed
    },
  )
}

test "a point that's dropped into a groove comes straight back out" {
  solution = drop_in_groove(F64(3).sqrt())

  expect watches_of(solution) == [0, 1, 0]
  expect_event_times(solution, [0.451524, 0.451524, 0.451524], 1e-6)
  expect_state(solution, [0.0, 0.999954, 0.0, 0.029894], 1e-6)
}
