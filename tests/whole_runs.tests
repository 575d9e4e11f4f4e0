// Generated runs, checked against the spec's rules and against exact answers.

import ../motion { Solution, solve }
import ../solver/events { Event }
import ../solver/problem { Problem }
import ../solver/watch { Watch }
import ./helpers/problems { grid }

// A slider runs back and forth between stops at 0 and 1. Small whole numbers make ties common.
type Speed = Int where 1 <= it <= 3
type Quarters = Int where 1 <= it <= 3
type Priority = Int where -1 <= it <= 1
data Slider { speed: Speed, start: Quarters, priority: Priority }
type Sliders = List<Slider> where it.size <= 5

// Each call that the solver makes is noted here.
port Calls {
  rates(time: F64, state: List<F64>)
  measure(time: F64, state: List<F64>)
  handler(event: Event)
}

// The state has each slider's position and then its velocity.
fn run_sliders(sliders: [Slider], output_times: [F64]) -> Solution {
  var problem = Problem { start: 0.0, end: 2.1, state: [] }
  for slider in sliders {
    problem.state.extend([F64(slider.start) / 4.0, F64(slider.speed)])
    problem.watches.push(Watch { trigger: :falling, priority: slider.priority })
  }

  solve(
    problem,
    output_times,
    (time, state, edit rates) => {
      Calls.rates(time, state)
      for i, edit rate in rates {
        rate = if i % 2 == 0 { state[i + 1] } else { 0.0 }
      }
    },
    (time, state, edit values) => {
      Calls.measure(time, state)
      for i, edit value in values { value = state[2 * i] * (1.0 - state[2 * i]) }
    },
    (event, edit state) => {
      Calls.handler(event)
      state[2 * event.watch + 1] *= -1.0
      :proceed
    },
  )
}

// Each hit's exact time in 24ths, and its slider, in the order that the spec asks for.
fn exact_hits(sliders: [Slider]) -> List<(Int, Int)> {
  var hits = List<(Int, Int)>()
  for tick in 1..=50 {
    for priority in [1, 0, -1] {
      for i, slider in sliders {
        is_at_stop = (6 * slider.start + slider.speed * tick) % 24 == 0
        if is_at_stop and slider.priority == priority { hits.push((tick, i)) }
      }
    }
  }

  hits
}

test "each hit is handled once, in time order, with ties by priority" (sliders: Sliders) {
  solution = run_sliders(sliders, [])
  hits = exact_hits(sliders)

  expect solution.ending == :finished
  expect Calls.handler.calls.map(call => call.args.event) == solution.events
  expect solution.events.map(event => event.watch) == hits.map(hit => hit.1)
  for i, event in solution.events { expect event.time.is_near(F64(hits[i].0) / 24.0, 1e-12) }
}

test "the outputs follow each slider through its hits" (sliders: Sliders) {
  times = grid(2.1, 40)
  solution = run_sliders(sliders, times)

  expect solution.values.size == times.size
  for row, state in solution.values {
    for i, slider in sliders {
      travel = (F64(slider.start) / 4.0 + F64(slider.speed) * times[row]).floor_mod(2.0)
      expect state[2 * i].is_near(min(travel, 2.0 - travel), 1e-12)
    }
  }
}

test "more output times change no call, event or value" (sliders: Sliders, picks: List<u8>) {
  few = grid(2.1, 3)
  sparse = run_sliders(sliders, few)
  rates_calls = Calls.rates.calls.map(call => call.args)
  measure_calls = Calls.measure.calls.map(call => call.args)

  // The extra times include those of the events themselves.
  picked = picks.map(pick => F64(pick) / 128.0)
  many = (few + picked + sparse.events.map(event => event.time)).sorted()
  dense = run_sliders(sliders, many)

  expect Calls.rates.calls.map(call => call.args) == rates_calls + rates_calls
  expect Calls.measure.calls.map(call => call.args) == measure_calls + measure_calls
  expect Solution { ..dense, values: [] } == Solution { ..sparse, values: [] }
  for row, time in many {
    if few.find(time) is some(at) { expect dense.values[row] == sparse.values[at] }
  }
}
