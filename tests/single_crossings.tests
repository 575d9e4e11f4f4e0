// A crossing that nothing stops or turns back is one event, whatever its watch is like.

import ../motion { Solution, solve }
import ../solver/events { Event, Reply }
import ../solver/open_run { OpenRun }
import ../solver/watch { Trigger }
import ./helpers/expectations { expect_event_times, expect_events, expect_to_finish_with }
import ./helpers/models { carry_on, coast }
import ./helpers/open_runs { joined }
import ./helpers/problems { watched }

// A part moves at 0.8, and is overtaken by a mark that starts at `place` and moves at 1.
fn overtake(place: F64, lead: F64, gain: F64, trigger: Trigger, end: F64) -> Solution {
  var count = 0
  solve(
    watched(end, [place + lead, 0.8], [trigger]),
    [],
    coast,
    (time, state, edit values) => values.fill(gain * (state[0] - place - time)),
    (_, edit _state) => {
      count += 1
      if count < 100 { :proceed } else { :stop }
    },
  )
}

test "a stiff spring's force crosses zero once" {
  solution = overtake(1e5, 5.0, 1e6, each<Trigger>(:falling, :either, :impact), 1e4)
  expect_event_times(solution, [25.0], 1e-4)
  expect solution.ending == :finished and solution.events[0].direction == :falling
}

test "a gap in meters between two places that are far away crosses zero once" {
  lead = each(1000.0, 2000.0, 3000.0, 8000.0)
  solution = overtake(1.5e11, lead, 1.0, :falling, 1e7)
  expect_event_times(solution, [5.0 * lead], 0.01)
  expect solution.ending == :finished
}

// The state is a level and its flow, how many events its watch has had, and that watch's power. A
// second watch is a timer.
fn level_and_timer(time: F64, state: [F64], edit values: [F64]) {
  excess = state[0] - 1.0
  values[0] = excess.abs().pow(state[3]).copysign(excess)
  if values.size > 1 { values[1] = time - 2.0 }
}

fn fill(_time: F64, state: [F64], edit rates: [F64]) { rates.copy_from([state[1], 0.0, 0.0, 0.0]) }

fn hold_once(_event: Event, edit state: [F64]) -> Reply {
  if state[2] == 0.0 { state[1] = 0.0 }
  state[2] += 1.0
  :proceed
}

test "a curved watch that rested at its crossing has one event as a timer sends it on" {
  (power, flow, level) = (each(1.0, 0.5, 2.0, 3.0), each(0.5, 1.0), each(0.0, 1.0))
  problem = watched(10.0, [level, 1.0, 0.0, power], [:rising, :rising])
  solution = solve(problem, [], fill, level_and_timer, (event, edit state) => {
    if event.watch == 0 { return hold_once(event, edit state) }
    state[1] = flow
    :proceed
  })

  expect_events(solution, [(0, :rising, 1.0 - level), (1, :rising, 2.0), (0, :rising, 2.0)])
  expect_to_finish_with(solution, [1.0 + 8.0 * flow, flow, 2.0, power], 1e-9)
}

test "a curved watch that rested at its crossing has one event as a change sends it on" {
  (power, flow) = (each(1.0, 0.5, 2.0, 3.0), each(0.5, 1.0))
  var run = OpenRun.new(watched(10.0, [0.0, 1.0, 0.0, power], [:rising]), [])
  first = run.advance(2.0, fill, level_and_timer, hold_once)
  run.change(fill, level_and_timer, (edit state) => { state[1] = flow })
  whole = joined(first, run.advance(10.0, fill, level_and_timer, hold_once))

  expect_events(whole, [(0, :rising, 1.0), (0, :rising, 2.0)])
  expect_to_finish_with(whole, [1.0 + 8.0 * flow, flow, 2.0, power], 1e-9)
}

test "a curved watch that wobbles through zero has no event if its trigger is the other way" {
  (place, power) = (each(1e5, 1.5e11), each(0.5, 2.0, 3.0))
  problem = watched(1e4, [place + 1000.0, 0.8], [:rising])
  solution = solve(problem, [], coast, (time, state, edit values) => {
    gap = state[0] - place - time
    values.fill(gap.abs().pow(power).copysign(gap))
  }, carry_on)

  expect solution.ending == :finished and solution.events.is_empty()
}
