// A tie window carries a watch past zero by far more than rounding. That overlap mustn't hide the
// watch's next event, or delay it.

import ../motion { Solution, solve }
import ../solver/events { Handler }
import ../solver/problem { Options, Problem }
import ../solver/watch { Trigger }
import ./helpers/expectations { expect_event_times, watches_of }
import ./helpers/models { coast, standstill }
import ./helpers/problems { watched }

const overlap = 1e-4
const tie = 1.0 + overlap

// A part rises through zero at t = 1. Its watch is tied with a timer's, which holds up its handler
// until `tie`. The state is its place and speed, and then those of an idle part with its own watch.
fn run_tied(trigger: Trigger, idle_place: F64, handler: Handler) -> Solution {
  problem = watched(2.0, [-1.0, 1.0, idle_place, 0.0], [trigger, :rising, trigger])
  solve(
    Problem { ..problem, options: Options { tie_window: 2.0 * overlap } },
    [],
    coast,
    (time, state, edit values) => values.copy_from([state[0], time - tie, state[2]]),
    (event, edit state) => if event.watch != 1 and event.time <= tie {
      handler(event, edit state)
    } else {
      :proceed
    },
  )
}

test "a watch that's set back by little more than its overlap has its next event" {
  wait = each(0.01, 0.5, 1.0) * overlap
  solution = run_tied(each(Trigger.rising, :either, :impact), -1.0, (_, edit state) => {
    state[0] = -wait
    :proceed
  })

  expect watches_of(solution) == [0, 1, 0]
  expect_event_times(solution, [tie, tie, tie + wait], 1e-12)
}

test "a switch that's turned back in its overlap trips when it gets to zero" {
  solution = run_tied(:either, -1.0, (_, edit state) => {
    state[1] = -0.001
    :proceed
  })

  expect_event_times(solution, [tie, tie, tie + 0.1], 1e-10)
}

test "setting a watch later isn't undoing its overlap, so another's jump is still no event" {
  wait = each(4.5, 10.0) * overlap
  solution = run_tied(each(Trigger.rising, :either, :impact), -overlap, (_, edit state) => {
    state.copy_from([-wait, 1.0, overlap, 1.0])
    :proceed
  })

  expect watches_of(solution) == [0, 1, 0]
  expect_event_times(solution, [tie, tie, tie + wait], 1e-12)
}

test "a part that's carried past its overlap has an impact when it comes back" {
  place = each(1.1, 1.9, 3.0, 10.0) * overlap
  solution = run_tied(:impact, -1.0, (_, edit state) => {
    state[..2].copy_from([place, -1.0])
    :proceed
  })

  expect_event_times(solution, [tie, tie, tie + place], 1e-12)
}

test "undoing or mirroring an overlap may nudge another watch, which keeps its side" {
  place = each(0.0, -overlap)
  solution = run_tied(:rising, -overlap, (_, edit state) => {
    state.copy_from([place, -1.0, overlap, 1.0])
    :proceed
  })

  expect watches_of(solution) == [0, 1, 2]
  expect_event_times(solution, [tie, tie, tie], 1e-12)
}

test "a watch that's mirrored isn't in its overlap, and has its next event" {
  // The state is the timer's setting and its sign.
  problem = watched(2.0, [1.0, 1.0], [each(Trigger.either, :impact), :rising])
  solution = solve(
    Problem { ..problem, options: Options { tie_window: 2.0 * overlap } },
    [],
    standstill,
    (time, state, edit values) => values.copy_from([state[1] * (time - state[0]), time - tie]),
    (_, edit state) => {
      state.copy_from([tie + overlap / 2.0, -1.0])
      :proceed
    },
  )

  expect_event_times(solution, [tie, tie, tie + overlap / 2.0], 1e-12)
}

test "a switch that's turned back, and then set back a little, isn't nudged by itself" {
  // The part is turned back at `tie`, and its return to zero is tied with a second timer.
  again = tie + 2.0 * overlap
  problem = watched(2.0, [-1.0, 1.0], [:either, :rising, :rising])
  solution = solve(
    Problem { ..problem, options: Options { tie_window: 1.5 * overlap } },
    [],
    coast,
    (time, state, edit values) => values.copy_from([state[0], time - tie, time - again]),
    (event, edit state) => {
      if event.watch == 1 { state[1] = -1.0 }
      if event.watch == 2 { state[0] = overlap / 2.0 }
      :proceed
    },
  )

  expect_event_times(solution, [tie, tie, again, again, again + overlap / 2.0], 1e-12)
}

test "an overlap that's passed to a neighbor and back is still only a nudge" {
  // Each handler mirrors its own watch, and moves the other onward by as much. The second's own
  // overlap is slight, so most of what it mirrors came from the first.
  problem = watched(2.0, [-1.0, 1.0, -1.0 - 0.9 * overlap, 1.0], [:rising, :rising, :rising])
  solution = solve(
    Problem { ..problem, options: Options { tie_window: 2.0 * overlap } },
    [],
    coast,
    (time, state, edit values) => values.copy_from([state[0], state[2], time - tie]),
    (event, edit state) => {
      if event.watch < 2 and event.time <= tie {
        (own, other) = (2 * event.watch, 2 - 2 * event.watch)
        state[other] += 2.0 * state[own]
        state[own] = -state[own]
        (state[own + 1], state[other + 1]) = (-1.0, 1.0)
      }

      :proceed
    },
  )

  expect watches_of(solution) == [0, 1, 2, 0]
  expect_event_times(solution, [tie, tie, tie, tie], 1e-12)
}

// A timer's event is tied with a second timer's overlap, which the handler undoes. So it's only a
// nudge when the first is switched to a new gain, and left just past zero. At t = 1.5, a third
// timer sets it to be due after `wait`, from the other side.
fn run_switched(trigger: Trigger, old_gain: F64, gain: F64, wait: F64) -> Solution {
  // The state is the first timer's gain and setting, and the second's setting.
  problem = watched(2.0, [-old_gain, tie, 1.0], [trigger, :rising, :rising])
  solve(
    Problem { ..problem, options: Options { tie_window: 2.0 * overlap } },
    [],
    standstill,
    (time, state, edit values) => {
      values.copy_from([state[0] * (time - state[1]), 1e12 * (time - state[2]), time - 1.5])
    },
    (event, edit state) => {
      if event.time <= tie {
        state.copy_from([gain, 1.75, tie + overlap])
      } else if event.watch == 1 {
        state[2] = 9.0
      } else if event.watch == 2 {
        state[..2].copy_from([-gain, 1.5 + wait])
      }

      :proceed
    },
  )
}

fn expect_event_after_reset(solution: Solution, wait: F64) {
  events = solution.events.filter(event => event.watch == 0 and event.time > 1.5)
  expect_event_times(Solution { ..solution, events }, [1.5 + wait], 1e-12)
}

test "a watch that's switched by a nudge has its next event once it's set clear" {
  expect_event_after_reset(run_switched(:either, 1e9, 1.0, 1e-7), 1e-7)
}

type Power = Int where -6 <= it <= 11
type Digits = Int where 1 <= it <= 11

test "a watch that's set clear has its next event, whatever scales it has had" (
  old_gain: Power,
  gain: Power,
  wait: Digits,
) {
  solution = run_switched(
    each(Trigger.falling, :either, :impact),
    F64(10).powi(old_gain),
    F64(10).powi(gain),
    F64(10).powi(-wait),
  )

  expect_event_after_reset(solution, F64(10).powi(-wait))
}
