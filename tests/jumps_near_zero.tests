// Marked watches that are set back to zero, or nudged.

import ../motion { solve }
import ../solver/open_run { OpenRun }
import ../solver/problem { Options, Problem }
import ../solver/watch { Trigger, Watch }
import ./helpers/expectations { expect_events, expect_to_finish_with, watches_of }
import ./helpers/models {
  carry_on, coast, over_one, rise, standstill, timers_then_parts, two_close_levels,
}
import ./helpers/open_runs { change_nothing, joined }
import ./helpers/problems { close_levels_problem, marked, unmarked, until_ten }

test "setting a watch that has just jumped across back to zero is no event" {
  var run = OpenRun.new(until_ten([0.0], [marked(each<Trigger>(:rising, :either))]), [])
  _ = run.advance(0.5, rise, over_one, carry_on)
  run.change(rise, over_one, (edit state) => { state[0] = 5.0 })
  level = 1.0 + each(0.0, F64.epsilon(), -F64.epsilon())
  latest = run.advance(10.0, rise, over_one, (_, edit state) => {
    state[0] = level
    :proceed
  })

  expect_events(latest, [(0, :rising, 0.5)])
  expect_to_finish_with(latest, [10.5], 1e-9)
}

test "a watch that jumps to zero and rests there is on its new side" {
  var run = OpenRun.new(until_ten([0.0, 0.0], [marked(:either)]), [])
  run.change(coast, over_one, (edit state) => { state[0] = 1.0 })
  expect_events(run.advance(1.0, coast, over_one, carry_on), [(0, :rising, 0.0)])
  change_nothing(edit run, coast, over_one)
  expect_events(run.advance(2.0, coast, over_one, carry_on), [])

  // It goes on or back, by jumping or by moving.
  (part, push) = (each(0, 1), each(1.0, -1.0))
  run.change(coast, over_one, (edit state) => { state[part] += push })
  latest = run.advance(3.0, coast, over_one, carry_on)
  expect_events(latest, if push > 0.0 { [] } else { [(0, :falling, 2.0)] })
}

test "a watch that has just jumped to zero has no second event for being sent onward" {
  var run = OpenRun.new(until_ten([0.0, -1.0], [marked(:either)]), [])
  run.change(coast, over_one, (edit state) => { state[0] = 1.0 })
  expect_events(run.advance(0.0, coast, over_one, carry_on), [(0, :rising, 0.0)])
  run.change(coast, over_one, (edit state) => { state[1] = 1.0 })
  expect_events(run.advance(1.0, coast, over_one, carry_on), [])
}

test "a watch that has stopped on its set point has no event for jumping further" {
  var run = OpenRun.new(until_ten([0.0, 1.0], [marked(:either)]), [])
  first = run.advance(2.0, coast, over_one, (_, edit state) => {
    state[1] = 0.0
    :proceed
  })

  run.change(coast, over_one, (edit state) => { state[0] = 2.0 })
  whole = joined(first, run.advance(3.0, coast, over_one, carry_on))
  run.change(coast, over_one, (edit state) => { state[0] = 1.0 })
  latest = run.advance(4.0, coast, over_one, carry_on)
  expect_events(joined(whole, latest), [(0, :rising, 1.0), (0, :falling, 3.0)])
}

test "a watch that one round takes clear of zero has an event when the next brings it back" {
  var run = OpenRun.new(until_ten([1.0, -1.0], [marked(:rising), marked(:rising)]), [])
  run.change(standstill, timers_then_parts, (edit state) => { state[0] = 0.0 })
  expect_events(run.advance(1.0, standstill, timers_then_parts, carry_on), [])

  run.change(standstill, timers_then_parts, (edit state) => state.copy_from([-1.0, 1.0]))
  latest = run.advance(2.0, standstill, timers_then_parts, (_, edit state) => {
    state[0] = 0.0
    :proceed
  })

  expect_events(latest, [(1, :rising, 1.0), (0, :rising, 1.0)])
}

// It leaps from -1 to 1 as the level gets to 1, and reads 0 once that has been set far higher.
fn leap(_time: F64, state: [F64], edit values: [F64]) {
  values.fill(if state[0] < 1.0 { -1.0 } else if 20.0 <= state[0] < 21.0 { 0.0 } else { 1.0 })
}

test "setting a watch that has just leapt across back to zero is no event" {
  solution = solve(until_ten([0.0], [marked(:either)]), [], rise, leap, (_, edit state) => {
    state[0] = 20.0
    :proceed
  })

  expect_events(solution, [(0, :rising, 1.0)])
}

test "undoing a leap doesn't make a jump a nudge" {
  // The state is whether a two-valued timer has been switched off, and a tank's level.
  solution = solve(
    until_ten([0.0, 0.0], [unmarked(:rising), marked(:rising)]),
    [],
    standstill,
    (time, state, edit values) => {
      values.copy_from([if time < 0.5 or state[0] == 1.0 { -1.0 } else { 1.0 }, state[1] - 2.5])
    },
    (_, edit state) => {
      state.copy_from([1.0, 3.0])
      :proceed
    },
  )

  expect_events(solution, [(0, :rising, 0.5), (1, :rising, 0.5)])
}

test "a watch that has just crossed has no event for being nudged back, until it goes further" {
  watches = [unmarked(:rising), marked(:either)]
  problem = Problem { ..close_levels_problem(), state: [0.0, 1.0], watches }
  speed = each(1.0, -1.0)
  solution = solve(problem, [], coast, two_close_levels, (event, edit state) => {
    if event.watch == 0 { state.copy_from([0.4999, speed]) }
    :proceed
  })

  expect watches_of(solution) == if speed > 0.0 { [0, 1] } else { [0, 1, 1] }
  expect solution.events.all(event => event.round == 0) and solution.ending == :finished
}

// A tie window leaves the first watch 0.0002 past zero. The third is a level of its own.
fn levels(time: F64, state: [F64], edit values: [F64]) {
  two_close_levels(time, state, edit values[..2])
  values[2] = state[2]
}

test "a watch that's nudged over zero keeps its side, and has its event if it jumps further" {
  watches: List<Watch> = [unmarked(:rising), unmarked(:rising), marked(:either)]
  problem = until_ten([0.0, 1.0, -1e-4, 0.0], watches)
  var run = OpenRun.new(Problem { ..problem, options: Options { tie_window: 0.001 } }, [])
  first = run.advance(1.0, coast, levels, (_, edit state) => {
    state.copy_from([0.4999, 0.0, 1e-4, 0.0])
    :proceed
  })

  expect watches_of(first) == [0, 1]

  level = each(1.0, -1.0)
  run.change(coast, levels, (edit state) => { state[2] = level })
  latest = run.advance(2.0, coast, levels, carry_on)
  expect_events(latest, if level > 0.0 { [(2, :rising, 1.0)] } else { [] })
}

test "a watch that's mirrored as it crosses has an event for going back" {
  solution = solve(
    until_ten([0.0, 1.0, 1.0, 0.0], [marked(:either)]),
    [],
    coast,
    (_, state, edit values) => values.fill(state[2] * (state[0] - 1.0)),
    (_, edit state) => {
      state[2] = -1.0
      :proceed
    },
  )

  expect_events(solution, [(0, :rising, 1.0), (0, :falling, 1.0)])
}

test "an alarm trips when the handler that fills its tank also moves a coarse clock on" {
  // The state is the tank's level, and the second at which the clock next trips.
  next = each(10.0, 1000.0, 1e5, 1e9)
  solution = solve(
    Problem { ..until_ten([2.0, next], [unmarked(:rising), marked(:rising)]), end: next + 10.5 },
    [],
    standstill,
    (time, state, edit values) => {
      values.copy_from([time.floor() - (state[1] - 0.5), state[0] - 2.5])
    },
    (event, edit state) => {
      if event.watch == 1 { return :stop }
      state.copy_from([3.0, state[1] + 1.0])
      :proceed
    },
  )

  expect_events(solution, [(0, :rising, next), (1, :rising, next)])
  expect solution.ending == :stopped and solution.time == next and solution.state[0] == 3.0
}
