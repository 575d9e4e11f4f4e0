// Triangle and sawtooth waves, whose straight sides give no warning of their corners.

import math { tau }
import ../motion { Solution, solve }
import ../solver/events { Event, Reply }
import ./helpers/expectations { expect_event_times, expect_to_finish_with, watches_of }
import ./helpers/models { carry_on, rise }
import ./helpers/problems { watched }

fn sawtooth(phase: F64) -> F64 { phase - phase.floor() }

fn triangle(phase: F64) -> F64 { (2.0 * sawtooth(phase) - 1.0).abs() }

// The state's second part is 1 while the heater is on.
fn switch_heater(event: Event, edit state: [F64]) -> Reply {
  state[1] = if event.direction is :rising { 0.0 } else { 1.0 }
  :proceed
}

// Takes the times of the first cycle's events.
fn expect_cycles(solution: Solution, count: Size, period: F64, first: [F64]) {
  times =
    List.filled_by(count * first.size, i => first[i % first.size] + F64(i / first.size) * period)
  expect solution.ending == :finished
  expect_event_times(solution, times, 1e-9)
}

test "an oven that's pulsed by a sawtooth has every pulse" {
  solution = solve(
    watched(1000.1, [20.0, 1.0], [:either]),
    [],
    (_, state, edit rates) => rates.copy_from([(20.0 + 80.0 * state[1] - state[0]) / 100.0, 0.0]),
    (time, _, edit values) => values.fill(sawtooth(time) - 0.2),
    switch_heater,
  )

  expect_cycles(solution, 1000, 1.0, [0.2, 1.0])
  expect_to_finish_with(solution, [35.9994, 1.0], 1e-4)
}

test "a heater that's pulsed by a triangle wave has every pulse" {
  solution = solve(
    watched(500.0, [0.0, 1.0], [:either]),
    [],
    (_, state, edit rates) => rates.copy_from([state[1], 0.0]),
    (time, _, edit values) => values.fill(0.95 - triangle(2.0 * time)),
    switch_heater,
  )

  expect_cycles(solution, 1000, 0.5, [0.0125, 0.4875])
  expect_to_finish_with(solution, [25.0, 1.0], 1e-4)
}

test "a triangle wave that's watched one way has an event in every cycle" {
  solution = solve(watched(1000.0, [0.0], [:falling]), [], rise, (time, _, edit values) => {
    values.fill(0.1 - triangle(time))
  }, carry_on)

  expect_cycles(solution, 1000, 1.0, [0.55])
}

test "a sawtooth that's watched one way has an event in every cycle" {
  solution = solve(watched(1000.0, [0.0], [:rising]), [], rise, (time, _, edit values) => {
    values.fill(sawtooth(time) - 0.5)
  }, carry_on)

  expect_cycles(solution, 1000, 1.0, [0.5])
}

test "an inverter that compares three sines with one triangle wave has every pulse" {
  solution = solve(
    watched(0.1, [0.0], [:either, :either, :either]),
    [],
    rise,
    (time, _, edit values) => {
      carrier = 2.0 * triangle(2000.0 * time) - 1.0
      for phase, edit value in values {
        value = 0.8 * (tau * (50.0 * time - F64(phase) / 3.0)).sin() - carrier
      }
    },
    carry_on,
  )

  expect solution.ending == :finished
  for phase in 0..3 {
    expect watches_of(solution).count(watch => watch == phase) == 400
  }
}
