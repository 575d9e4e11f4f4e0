// Marked watches, which have events when handlers make them jump.

import ../motion { Solution, solve }
import ../solver/events { Event, Reply }
import ../solver/open_run { OpenRun }
import ../solver/problem { Options, Problem, Refusal }
import ../solver/watch { Direction, Trigger }
import ./helpers/expectations {
  expect_event_times, expect_events, expect_to_finish_with, watches_of,
}
import ./helpers/heating { room, set_points, switch_heater }
import ./helpers/models {
  carry_on, gravity, jump_across, over_one, rise, standstill, timers_then_parts,
}
import ./helpers/open_runs { joined }
import ./helpers/problems { marked, unmarked, until_ten }

test "a marked barrier or impact is refused" {
  problem = until_ten([0.0], [marked(:either), marked(each<Trigger>(:barrier, :impact))])
  expect solve(problem, [], rise, over_one, carry_on) fails Refusal.bad_mark(1)
  expect OpenRun.new(problem, []) fails Refusal.bad_mark(1)
}

test "a thermostat trips when a timer turns its dial down, whatever the timer's priority" {
  clock = unmarked(:rising, each(1, 0, -1))
  problem = until_ten([20.0, 1.0, 21.0], [marked(:rising), marked(:falling), clock])
  solution = solve(Problem { ..problem, end: 6.0 }, [0.5], room, set_points, switch_heater)

  expect_events(solution, [(2, :rising, 0.5), (0, :rising, 0.5), (1, :falling, 5.0)])
  expect_to_finish_with(solution, [17.0, 1.0, 17.0], 1e-9)
  expect solution.events[1].time == 0.5 and solution.values[0][1] == -1.0
}

test "a jump at the end of the run has its event" {
  watches = [marked(:rising, 1), marked(:falling), unmarked(:rising)]
  problem = Problem { ..until_ten([20.0, 1.0, 21.0], watches), end: 0.5 }
  solution = solve(problem, [], room, set_points, switch_heater)
  expect_events(solution, [(2, :rising, 0.5), (0, :rising, 0.5)])
  expect_to_finish_with(solution, [20.5, -1.0, 17.0], 1e-9)
}

test "setting a watch that has just crossed back to zero is no event" {
  solution = solve(until_ten([0.0], [marked(:either)]), [], rise, over_one, (_, edit state) => {
    state[0] = 1.0
    :proceed
  })

  expect_events(solution, [(0, :rising, 1.0)])
  expect_to_finish_with(solution, [10.0], 1e-9)
}

test "a watch that its own handler resets has both events, and doesn't pile up" {
  problem = Problem { ..until_ten([0.0], [marked(:either)]), end: 20.5 }
  solution = solve(problem, [], rise, over_one, (_, edit state) => {
    state[0] = 0.0
    :proceed
  })

  laps = List.filled_by(20, lap => F64(lap + 1))
  expect_events(solution, laps.flat_map(time => [
    (0, Direction.rising, time),
    (0, Direction.falling, time),
  ]))
  expect_to_finish_with(solution, [0.5], 1e-9)
}

// The state is what's in a bucket and in a tank.
fn fill_bucket(_time: F64, _state: [F64], edit rates: [F64]) { rates.copy_from([1.0, 0.0]) }

fn solve_bucket(mark: F64, reply: Reply) -> Solution {
  problem = until_ten([0.0, 0.0], [unmarked(:rising, 1), marked(:rising)])
  solve(
    problem,
    [],
    fill_bucket,
    (_, state, edit values) => values.copy_from([state[0] - 1.0, state[1] - mark]),
    (event, edit state) => {
      if event.watch == 1 { return reply }
      state.copy_from([0.0, state[1] + 1.0])
      :proceed
    },
  )
}

test "an alarm trips when a bucket tips its tank over the mark, or just to it" {
  solution = solve_bucket(each(2.5, 3.0), :stop)
  expect_events(solution, [
    (0, :rising, 1.0),
    (0, :rising, 2.0),
    (0, :rising, 3.0),
    (1, :rising, 3.0),
  ])
  expect solution.ending == :stopped and solution.time.is_near(3.0, 1e-9)
  expect solution.state[1] == 3.0 and solution.skipped.is_empty()
}

test "a tank's alarm trips once, however many more buckets are tipped in" {
  solution = solve_bucket(each(2.5, 3.0), :proceed)
  expect solution.ending == :finished and watches_of(solution).count(watch => watch == 1) == 1
}

test "a jump that the same moment's handlers undo is no event, even across a stop" {
  var run =
    OpenRun.new(until_ten([-1.0], [unmarked(:rising), unmarked(:rising), marked(:either)]), [])
  reply = each(Reply.all)
  var whole = run.advance(0.0, standstill, timers_then_parts, carry_on)
  while whole.ending is not :finished {
    whole = joined(whole, run.advance(10.0, standstill, timers_then_parts, (_, edit state) => {
      state[0] *= -1.0
      reply
    }))
  }

  expect watches_of(whole) == [0, 1]
}

// The timer trips watches 1 and 2, and watch 2 trips watch 3.
fn set_off(event: Event, edit state: [F64]) -> Reply {
  if event.watch == 0 { state.copy_from([1.0, 1.0, -1.0]) }
  if event.watch == 2 { state[2] = 1.0 }
  :proceed
}

fn chain() -> Problem {
  watches = [unmarked(:rising), marked(:rising, 1), marked(:rising, 2), marked(:rising, 3)]
  until_ten([-1.0, -1.0, -1.0], watches)
}

test "jumps come in rounds, each in order of priority" {
  solution = solve(chain(), [0.5], standstill, timers_then_parts, set_off)
  expect watches_of(solution) == [0, 2, 1, 3] and solution.events.all(event => event.time == 0.5)
  expect solution.values == [[1.0, 1.0, 1.0]]
}

test "a stop skips the events of its jumps, and an output waits for them" {
  var run = OpenRun.new(chain(), [0.5])
  var whole = run.advance(0.0, standstill, timers_then_parts, carry_on)
  for skipped in List<List<Int>>() + [[2, 1], [1], [3], []] {
    latest = run.advance(10.0, standstill, timers_then_parts, (event, edit state) => {
      _ = set_off(event, edit state)
      :stop
    })

    expect latest.skipped.map(event => event.watch) == skipped
    expect latest.values.is_empty() != skipped.is_empty()
    whole = joined(whole, latest)
  }

  whole = joined(whole, run.advance(10.0, standstill, timers_then_parts, set_off))
  expect whole == solve(chain(), [0.5], standstill, timers_then_parts, set_off)
}

test "jumps that set each other off without end pile up" {
  problem = until_ten([-1.0], [unmarked(:rising), marked(:either)])
  solution = solve(problem, [], standstill, timers_then_parts, jump_across)
  expect solution.ending is :piled_up(pile_up) and pile_up.watch == 1
  expect solution.time == 0.5 and solution.events.size == 12
}

test "an alarm on a count of bounces stops a ball at its third" {
  // The state is the ball's height and velocity, and the count.
  solution = solve(
    until_ten([1.0, 0.0, 0.0], [unmarked(:barrier), marked(:rising, 1)]),
    [],
    (_, state, edit rates) => rates.copy_from([state[1], -gravity, 0.0]),
    (_, state, edit values) => values.copy_from([state[0], state[2] - 2.5]),
    (event, edit state) => {
      if event.watch == 1 { return :stop }
      state[1] *= -0.8
      state[2] += 1.0
      :proceed
    },
  )

  expect watches_of(solution) == [0, 0, 0, 1]
  expect_event_times(solution, [0.451524, 1.173961, 1.751912, 1.751912], 1e-6)
  expect solution.ending == :stopped and solution.time.is_near(1.751912, 1e-6)
  expect solution.state[1].is_near(2.267877, 1e-6) and solution.skipped.is_empty()
}

test "a single run's stop skips its jump's event, unless it skips a tied one" {
  (due, skipped) = each((1.0, 1), (1.5, 2))
  solution = solve(
    Problem {
      ..until_ten([2.0], [unmarked(:rising), unmarked(:rising), marked(:rising)]),
      end: 2.0,
    },
    [1.0],
    standstill,
    (time, state, edit values) => values.copy_from([time - 1.0, time - due, state[0] - 2.5]),
    (_, edit state) => {
      state[0] = 3.0
      :stop
    },
  )

  expect solution.ending == :stopped and solution.time == 1.0 and solution.values == [[3.0]]
  expect watches_of(solution) == [0] and solution.skipped.map(event => event.watch) == [skipped]
}

// Twelve timers are due a tenth apart, and each makes a marked watch jump across zero.
fn flip_every_tenth(min_event_gap: F64) -> Solution {
  watches =
    List.filled_by(13, watch => if watch == 0 { marked(:either) } else { unmarked(:rising) })
  solve(
    Problem { start: 0.0, end: 2.0, state: [-1.0], watches, options: Options { min_event_gap } },
    [],
    standstill,
    (time, state, edit values) => {
      values[0] = state[0]
      for watch in 1..values.size { values[watch] = time - F64(watch) / 10.0 }
    },
    (event, edit state) => {
      if event.watch > 0 { state[0] *= -1.0 }
      :proceed
    },
  )
}

test "jumps pile up just if they keep coming within min_event_gap" {
  crowded = flip_every_tenth(0.15)
  expect crowded.ending is :piled_up(pile_up) and pile_up.watch == 0
  expect crowded.time.is_near(1.1, 1e-6) and crowded.events.size == 22 and crowded.state == [1.0]

  spaced = flip_every_tenth(0.05)
  expect spaced.ending == :finished and spaced.events.size == 24 and spaced.state == [-1.0]
}
