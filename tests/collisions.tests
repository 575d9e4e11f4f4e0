// Parts that are hit several times in one moment.

import ../motion { Solution, solve }
import ../solver/problem { Options, Problem }
import ../solver/watch { Trigger, Watch }
import ./helpers/expectations { expect_event_times, expect_to_finish_with, watches_of }
import ./helpers/models { coast, gravity, position }
import ./helpers/problems { grid, watched }

// Equal balls on a line, with a watch for each gap. They run until t = 3.
data Row {
  // Each ball's place and then its speed.
  state: List<F64>,
  width: F64 = 1.0,
  trigger: Trigger = :falling,
  // The gap whose watch has a higher priority than the rest.
  favorite: Int? = none,
  // How much of the closing speed a hit moves from the left ball to the right one.
  transfer: F64 = 1.0,
  // Whether the handler leaves a gap alone unless it's closing.
  is_careful: Bool = false,
  // Whether it also sets the right ball exactly against the left one.
  snaps: Bool = false,
  // Or whether it moves each ball back by their overlap.
  mirrors: Bool = false,
  options: Options = Options {},
}

fn Row.run(self) -> Solution {
  watches = List.filled_by(@state.size / 2 - 1, gap => {
    Watch { trigger: @trigger, priority: if @favorite == gap { 1 } else { 0 } }
  })

  sign = if @trigger is :rising { -1.0 } else { 1.0 }
  solve(
    Problem { start: 0.0, end: 3.0, state: @state, watches, options: @options },
    grid(3.0, 30),
    coast,
    (_, state, edit values) => {
      for gap, edit value in values {
        value = sign * (state[2 * gap + 2] - state[2 * gap] - @width)
      }
    },
    (event, edit state) => {
      left = 2 * event.watch
      closing = state[left + 1] - state[left + 3]
      if closing > 0.0 or not @is_careful {
        state[left + 1] -= @transfer * closing
        state[left + 3] += @transfer * closing
      }

      if @snaps { state[left + 2] = state[left] + @width }
      if @mirrors {
        overlap = max(state[left] + @width - state[left + 2], 0.0)
        state[left] -= overlap
        state[left + 2] += overlap
      }

      :proceed
    },
  )
}

const three_balls: List<F64> = [-2.0, 1.0, 0.0, 0.0, 2.0, -1.0]

test "a ball that's hit from both sides at once hits its first neighbor again" {
  first = each(0, 1)
  solution = Row {
    state: three_balls,
    trigger: each(Trigger.falling, :rising, :impact, :barrier),
    favorite: if first == 1 { 1 } else { none },
  }.run()

  expect watches_of(solution) == [first, 1 - first, first]
  expect_event_times(solution, [1.0, 1.0, 1.0], 1e-12)
  expect_to_finish_with(solution, [-3.0, -1.0, 0.0, 0.0, 3.0, 1.0], 1e-12)
}

test "a ball that's hit from both sides has three hits at a restitution of a half" {
  solution = Row { state: three_balls, transfer: 0.75 }.run()

  expect watches_of(solution) == [0, 1, 0]
  expect_event_times(solution, [1.0, 1.0, 1.0], 1e-12)
  expect_to_finish_with(solution, [-1.71875, -0.359375, 0.09375, 0.046875, 1.625, 0.3125], 1e-12)
}

test "tied crossings that no handler turns back are one event each" {
  solution = Row { state: three_balls, transfer: 0.0 }.run()

  expect watches_of(solution) == [0, 1]
  expect_event_times(solution, [1.0, 1.0], 1e-12)
  expect_to_finish_with(solution, [1.0, 1.0, 0.0, 0.0, -1.0, -1.0], 1e-12)
}

test "hits from both ends pass through three balls that touch" {
  state = [-2.0, 1.0, 0.0, 0.0, 1.0, 0.0, 2.0, 0.0, 4.0, -1.0]
  solution = Row { state, is_careful: true }.run()
  expect_to_finish_with(solution, [-3.0, -1.0, 0.0, 0.0, 1.0, 0.0, 2.0, 0.0, 5.0, 1.0], 1e-12)
}

// A point is dropped from 1 above the bottom of a groove.
data Groove {
  slope: F64,
  bottom: (F64, F64) = (0.0, 0.0),
  restitution: F64 = 1.0,
  // How far to the side of the bottom it's dropped.
  miss: F64 = 0.0,
}

fn Groove.drop(self, end: F64) -> Solution {
  (x, y) = @bottom
  solve(
    watched(end, [x + @miss, y + 1.0, 0.0, 0.0], [:falling, :falling]),
    [],
    (_, state, edit rates) => rates.copy_from([state[2], state[3], 0.0, -gravity]),
    (_, state, edit values) => {
      rise = @slope * (state[0] - x)
      values.copy_from([state[1] - y - rise, state[1] - y + rise])
    },
    (event, edit state) => {
      normal = if event.watch == 0 { -@slope } else { @slope }
      push = (1.0 + @restitution) * (normal * state[2] + state[3]) / (1.0 + @slope * @slope)
      state[2] -= push * normal
      state[3] -= push
      :proceed
    },
  )
}

test "a point that's dropped into a groove comes straight back out" {
  solution = Groove { slope: F64(3).sqrt() }.drop(0.9)

  expect watches_of(solution) == [0, 1, 0]
  expect_event_times(solution, [0.451524, 0.451524, 0.451524], 1e-6)
  expect_to_finish_with(solution, [0.0, 0.999954, 0.0, 0.029894], 1e-6)
}

test "a point stays in a groove that's far from the origin" {
  x = each(1000.0, 1000.7)
  slope = F64(3).sqrt()
  solution = Groove { slope, bottom: (x, 0.0), restitution: 0.3 }.drop(2.0)

  expect solution.ending is :piled_up(_)
  expect solution.state[1].is_near(slope * (solution.state[0] - x).abs(), 1e-6)
}

test "a point stays in a groove when rounding trips the side that it's leaving" {
  slope = each(0.55, 0.5713)
  solution = Groove { slope, bottom: (0.0, -500.7), miss: each(2e-16, 7e-16) }.drop(2.0)

  expect solution.ending == :finished
  expect solution.state[1] + 500.7 > slope * solution.state[0].abs()
}

test "a few hits at each visit to a narrow groove aren't a pile-up" {
  slope = 2.0 + F64(3).sqrt()
  solution = Groove { slope }.drop(each(2.0, 5.0))
  expect solution.ending == :finished and solution.events.size % 6 == 0
}

test "a handler that sets a ball against one neighbor doesn't push it through the other" {
  options = Options { tie_window: each(0.0, 1e-8) }
  state = [-2.3, 1.0, 0.1, 0.0, 1.1, 0.0, 2.1, 0.0, 4.5 + lateness, -1.0]
  Row {
    state,
    trigger: each(Trigger.all),
    is_careful: true,
    snaps: true,
    options,
  }.expect_exact_places()
}

test "a handler that mirrors an overlap doesn't push a ball through its other neighbor" {
  // The gaps' overlaps differ, since the last pair of balls holds up their handlers.
  (left, right) = each((1e-7, 2e-7), (2e-7, 1e-7))
  state = [-2.0 + left, 1.0, 0.0, 0.0, 2.0 - right, -1.0, 20.0, 1.0, 22.0, 0.0]
  Row {
    state,
    trigger: each(Trigger.all),
    favorite: each(0, 1),
    is_careful: true,
    mirrors: true,
    options: Options { tie_window: 1e-6 },
  }.expect_exact_places()
}

test "two balls that travel together can still hit each other" {
  speed = each(300.0, 1000.1)
  state = [0.0, speed, 0.37, speed, 3.0, speed - 1.0]
  Row { state, width: 0.37, trigger: each(Trigger.all), is_careful: true }.expect_exact_places()
}

test "two balls that mirrored overlaps have left together can still hit each other" {
  // The third ball hits the second, and is left touching it. The fourth hits it at about t = 2.
  // The last pair holds up the first hit, so that there's an overlap to mirror.
  speed = each(0.259, 3.3, 300.0, 1000.1)
  balls = [(0.0, 0.0), (0.37, 0.0), (1.74 - 2e-7, -1.0), (3.11, -1.0), (20.0, 1.0), (21.37, 0.0)]
  Row {
    state: balls.flat_map(((place, relative_speed)) => [place, speed + relative_speed]),
    width: 0.37,
    trigger: each(Trigger.all),
    is_careful: true,
    mirrors: true,
    options: Options { tie_window: 1e-6 },
  }.expect_exact_places()
}

// Small whole numbers make ties common.
type Space = Int where 0 <= it <= 1
type Speed = Int where -1 <= it <= 1
data Ball { space: Space, speed: Speed, is_late: Bool }
type Balls = List<Ball> where 3 <= it.size <= 6
type Gap = Int where 0 <= it <= 4

// A late ball has this much more space before it, which only a tie window makes up for.
const lateness = 3e-9

fn line_up(balls: [Ball]) -> List<F64> {
  var state = List<F64>(), place = 0.0
  for ball in balls {
    place += 1.0 + F64(ball.space) + (if ball.is_late { lateness } else { 0.0 })
    state.extend([place, F64(ball.speed)])
  }

  state
}

// Equal balls that swap speeds go where points would that passed through each other, but keep their
// order.
fn Row.expect_exact_places(self) {
  solution = @run()
  expect solution.ending == :finished

  for row, time in grid(3.0, 30) {
    points = List.filled_by(
      @state.size / 2,
      i => @state[2 * i] - F64(i) * @width + time * @state[2 * i + 1],
    )
    for i, point in points.sorted() {
      expect solution.values[row][2 * i].is_near(point + F64(i) * @width, 1e-6)
    }
  }
}

test "elastic balls go just where theory says" (
  balls: Balls,
  trigger: Trigger,
  favorite: Gap?,
  has_window: Bool,
) {
  options = Options { tie_window: if has_window { 1e-8 } else { 0.0 } }
  Row { state: line_up(balls), trigger, favorite, is_careful: true, options }.expect_exact_places()
}

table Kick | speed: F64 {
  onward   | -1.0
  faster   | -50.0
  slower   | -1e-4
  stop     | 0.0
  creep    | 1e-4
  back     | 1.0
}

type Kicks = List<Kick> where 1 <= it.size <= 4

// A part reaches its wall at t = 1, just as some timers are due, and each of that moment's handlers
// sets its speed.
test "a part has a second hit just if one handler turns it back and the last sends it on" (
  kicks: Kicks,
  turn: u8,
  is_impact: Bool,
  has_window: Bool,
) {
  wall = Int(turn) % kicks.size
  window = if has_window { 1e-3 } else { 0.0 }
  triggers = List<Trigger>.filled(kicks.size, if is_impact { :impact } else { :falling })
  problem = watched(2.0, [1.0, -1.0, 0.0, 0.0], triggers)
  solution = solve(
    Problem { ..problem, options: Options { tie_window: window } },
    [],
    coast,
    (time, state, edit values) => {
      values.fill(1.0 + window / 16.0 - time)
      values[wall] = state[0]
    },
    (event, edit state) => {
      // The second part only counts the events.
      state[1] = if state[2] < F64(kicks.size) { kicks[event.watch].speed } else { 1.0 }
      state[2] += 1.0
      :proceed
    },
  )

  is_hit_again = kicks.any(kick => kick.speed >= 0.0) and kicks[kicks.size - 1].speed < 0.0
  first_moment = List.filled_by(kicks.size, watch => watch)
  expect watches_of(solution) == (if is_hit_again { first_moment + [wall] } else { first_moment })
  expect solution.ending == :finished
  expect solution.events.all(event => event.time.is_near(solution.events[0].time, 1e-9))
}

test "a state that only makes sense after the last handler doesn't repeat a crossing" {
  solution = solve(
    watched(2.0, [1.0, -1.0], [:falling, :falling]),
    [],
    coast,
    position,
    (event, edit state) => {
      state[1] = if event.watch == 0 { F64.nan() } else { -1.0 }
      :proceed
    },
  )

  expect watches_of(solution) == [0, 1] and solution.ending == :finished
}

test "a ball piles up when two walls close on it at once" {
  solution = solve(
    watched(1.0, [0.0, 1.0], List.filled(2, each(Trigger.falling, :impact, :barrier))),
    [],
    coast,
    (time, state, edit values) => {
      slack = max(0.5 - 2.0 * time, 0.0)
      values.copy_from([slack - state[0] + 0.25, slack + state[0] - 0.25])
    },
    (event, edit state) => {
      state[1] = if event.watch == 0 { -1.0 } else { 1.0 }
      :proceed
    },
  )

  expect solution.ending is :piled_up(_) and solution.state[0].is_near(0.25, 1e-9)
}
