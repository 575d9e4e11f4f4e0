// Plants whose handlers reset, switch and start things, and so leave their watches clear of zero.

import math { pi }
import ../motion { Solution, solve }
import ../solver/problem { Problem }
import ../solver/watch { Trigger, Watch }
import ./helpers/expectations { expect_event_times, expect_to_finish_with, watches_of }
import ./helpers/models { coast, standstill }
import ./helpers/problems { Passable, watched }

// A timer turns a pump on and off. The pump starts off, and raises its level at 1.
data Pump { period: F64, watch: Watch = Watch { trigger: :rising } }

// The state has each pump's level, whether it's on, and its timer's setting.
fn run_pumps(pumps: [Pump], end: F64) -> Solution {
  var problem = Problem { start: 0.0, end, state: [] }
  for pump in pumps {
    problem.state.extend([0.0, 0.0, pump.period])
    problem.watches.push(pump.watch)
  }

  solve(
    problem,
    [],
    (_, state, edit rates) => {
      for i, edit rate in rates {
        rate = if i % 3 == 0 { state[i + 1] } else { 0.0 }
      }
    },
    (time, state, edit values) => {
      for i, edit value in values { value = time - state[3 * i + 2] }
    },
    (event, edit state) => {
      state[3 * event.watch + 1] = 1.0 - state[3 * event.watch + 1]
      state[3 * event.watch + 2] += pumps[event.watch].period
      :proceed
    },
  )
}

test "a timer turns a pump on and off each second" {
  watch = Watch { trigger: each(Trigger.rising, :either, :impact) }
  solution = run_pumps([Pump { period: 1.0, watch }], 6.5)

  expect_event_times(solution, [1.0, 2.0, 3.0, 4.0, 5.0, 6.0], 1e-12)
  expect_to_finish_with(solution, [3.0, 0.0, 7.0], 1e-12)
}

test "two pumps keep time when their timers are tied" {
  second = Pump { period: 2.0, watch: Watch { trigger: :rising, priority: 1 } }
  solution = run_pumps([Pump { period: 1.0 }, second], 4.5)

  expect watches_of(solution) == [0, 1, 0, 0, 1, 0]
  expect_event_times(solution, [1.0, 2.0, 2.0, 3.0, 4.0, 4.0], 1e-12)
  expect_to_finish_with(solution, [2.0, 0.0, 5.0, 2.0, 0.0, 6.0], 1e-12)
}

test "a sampled controller that starts from rest takes every sample" {
  solution = solve(
    watched(1.05, [0.0, 0.0, 0.1], [:rising]),
    [],
    (_, state, edit rates) => rates.copy_from([state[1], 0.0, 0.0]),
    (time, state, edit values) => values.fill(time - state[2]),
    (_, edit state) => {
      state[1] = 5.0 * (1.0 - state[0])
      state[2] += 0.1
      :proceed
    },
  )

  expect_event_times(solution, List.filled_by(10, i => F64(i + 1) / 10.0), 1e-12)
  expect_to_finish_with(solution, [0.998535, 0.009766, 1.1], 1e-6)
}

test "a thermostat keeps to its band when a meter runs with the heater" {
  solution = solve(
    watched(9.5, [20.0, 0.0, 0.0], [:falling]),
    [],
    (_, state, edit rates) => rates.copy_from([3.0 * state[2] - 1.0, 3.0 * state[2], 0.0]),
    (_, state, edit values) => {
      values.fill(if state[2] == 1.0 { 21.0 - state[0] } else { state[0] - 19.0 })
    },
    (_, edit state) => {
      state[2] = 1.0 - state[2]
      :proceed
    },
  )

  expect_event_times(solution, [1.0, 2.0, 4.0, 5.0, 7.0, 8.0], 1e-12)
  expect_to_finish_with(solution, [19.5, 9.0, 0.0], 1e-12)
}

test "a bucket is tipped into a tank each time that it fills" {
  solution = solve(
    watched(3.5, [0.0, 0.0], [:rising]),
    [],
    (_, state, edit rates) => rates.copy_from([1.0, -state[1]]),
    (_, state, edit values) => values.fill(state[0] - 1.0),
    (_, edit state) => {
      state[0] = 0.0
      state[1] += 1.0
      :proceed
    },
  )

  expect_event_times(solution, [1.0, 2.0, 3.0], 1e-12)
  expect_to_finish_with(solution, [0.5, 0.911746], 1e-6)
}

test "a block that's dragged by a spring sticks and slips on time" {
  // The state is the block's place, its speed, and whether it's sliding.
  solution = solve(
    watched(100.0, [0.0, 0.0, 0.0], [:rising, :falling]),
    [],
    (time, state, edit rates) => {
      rates.copy_from([state[1], state[2] * (0.1 * time - state[0] - 0.5), 0.0])
    },
    (time, state, edit values) => {
      pull = 0.1 * time - state[0]
      values.copy_from(if state[2] == 1.0 { [-1.0, state[1]] } else { [pull - 1.0, 1.0] })
    },
    (event, edit state) => {
      if event.watch == 0 { state[2] = 1.0 } else { state[1..].fill(0.0) }
      :proceed
    },
  )

  // It sticks for 10, and then slides for 3.536384.
  slide = 2.0 * (pi - F64(5).atan())
  times = List.filled_by(14, i => 10.0 * F64(i / 2 + 1) + slide * F64((i + 1) / 2))
  expect_event_times(solution, times, 1e-6)
  expect_to_finish_with(solution, [9.475469, 0.0, 0.0], 1e-6)
}

test "a ball that's knocked clear of its neighbor hits it again on time" {
  solution = solve(
    watched(7.25, [0.0, 1.0, 2.0, 0.0], [:falling, :falling]),
    [],
    coast,
    (_, state, edit values) => values.copy_from([state[2] - state[0] - 1.0, 5.0 - state[2]]),
    (event, edit state) => {
      if event.watch == 0 {
        state.swap(1, 3)
        state[2] += 0.5
      } else {
        state[3] = -state[3]
      }

      :proceed
    },
  )

  expect watches_of(solution) == [0, 1, 0]
  expect_event_times(solution, [1.0, 3.5, 6.5], 1e-12)
  expect_to_finish_with(solution, [0.25, -1.0, 2.5, 0.0], 1e-12)
}

// What a switch's watch measures, and so what has to be changed to set it.
type Gauge =
  // The time, less a setting that's moved later.
  | timer
  // A level that rises at 1, and is lowered.
  | bucket
  // A timer that reads -1 while its own pump is on, which only another switch can then turn off.
  | interlocked

// Small whole numbers make ties common.
type Ticks = Int where 1 <= it <= 3
type Pick = Int where 0 <= it <= 3

// When a switch trips, it sets itself later, flips one switch's pump, and may put off another.
data Switch {
  gauge: Gauge,
  trigger: Passable,
  is_urgent: Bool,
  period: Ticks,
  flips: Pick,
  delays: Pick?,
}

type Plant = List<Switch> where 1 <= it.size <= 4

const last_tick = 9

// The state has four parts for each switch: its pump's level, whether that's on, its setting and
// its bucket.
fn run_plant(plant: [Switch], tick: F64) -> Solution {
  var problem = Problem { start: 0.0, end: (F64(last_tick) + 0.5) * tick, state: [] }
  for switch in plant {
    wait = F64(switch.period) * tick
    problem.state.extend([0.0, 0.0, wait, -wait])
    problem.watches.push(Watch { trigger: switch.trigger, priority: Int(switch.is_urgent) })
  }

  solve(
    problem,
    [],
    (_, state, edit rates) => {
      for i in 0..plant.size {
        rates[4 * i..4 * i + 4].copy_from([state[4 * i + 1], 0.0, 0.0, 1.0])
      }
    },
    (time, state, edit values) => {
      for i, switch in plant {
        value = match switch.gauge {
          :bucket => state[4 * i + 3]
          :interlocked if state[4 * i + 1] == 1.0 => -1.0
          :timer | :interlocked => time - state[4 * i + 2]
        }

        values[i] = if switch.trigger is :falling { -value } else { value }
      }
    },
    (event, edit state) => {
      switch = plant[event.watch]
      for i in switch.put_off(event.watch, plant.size) {
        state[4 * i + 2] += F64(switch.period) * tick
        state[4 * i + 3] -= F64(switch.period) * tick
      }

      pump = switch.flips % plant.size
      state[4 * pump + 1] = 1.0 - state[4 * pump + 1]
      if plant[pump].gauge is :interlocked { state[4 * pump + 2] = event.time + tick }
      :proceed
    },
  )
}

// The switches that this one sets later, by its own period.
fn Switch.put_off(self, own: Int, count: Int) -> List<Int> {
  if @delays is some(other) { [own, other % count] } else { [own] }
}

// Each trip's tick and its switch, and each pump's last level, by counting ticks.
fn count_ticks(plant: [Switch]) -> (List<(Int, Int)>, List<F64>) {
  var trips = List<(Int, Int)>(), due = plant.map(switch => Int(switch.period))
  var is_on = List.filled(plant.size, false), levels = List.filled(plant.size, 0.0)
  for tick in 1..=last_tick {
    var tripped = List.filled_by(plant.size, i => i)
    tripped.retain(i => due[i] == tick and not (plant[i].gauge is :interlocked and is_on[i]))
    for i in tripped.sorted_by(i => not plant[i].is_urgent) {
      trips.push((tick, i))
      for later in plant[i].put_off(i, plant.size) { due[later] += plant[i].period }
      pump = plant[i].flips % plant.size
      is_on[pump] = not is_on[pump]
      if plant[pump].gauge is :interlocked { due[pump] = tick + 1 }
    }

    for i, edit level in levels {
      if is_on[i] {
        level += if tick == last_tick { 0.5 } else { 1.0 }
      }
    }
  }

  (trips, levels)
}

test "a plant's switches trip just when counting ticks says" (plant: Plant, is_brief: Bool) {
  tick = if is_brief { 1e-5 } else { 1.0 }
  solution = run_plant(plant, tick)
  (trips, levels) = count_ticks(plant)

  expect solution.ending == :finished and watches_of(solution) == trips.map(trip => trip.1)
  expect_event_times(solution, trips.map(trip => F64(trip.0) * tick), 1e-12 * tick)
  for i, level in levels {
    expect solution.state[4 * i].is_near(level * tick, 1e-12 * tick)
  }
}

test "a watch that's switched to something far finer doesn't keep its old rounding" {
  // A tank is full at t = 1. Then, or after a rest until the timer trips, its watch is switched to
  // a valve that takes 1 to close. The state is the level, the valve's travel and the mode.
  rests = each(false, true)
  solution = solve(
    watched(3.0, [0.0, 0.0, 0.0], [each(Trigger.rising, :either, :impact), :rising]),
    [],
    (_, state, edit rates) => {
      rates.copy_from([
        if state[2] == 0.0 { 1e9 } else { 0.0 },
        if state[2] == 2.0 { 1e-6 } else { 0.0 },
        0.0,
      ])
    },
    (time, state, edit values) => {
      values.copy_from([if state[2] == 2.0 { state[1] - 1e-6 } else { state[0] - 1e9 }, time - 1.5])
    },
    (event, edit state) => {
      state[2] = if rests and event.time < 1.25 { 1.0 } else { 2.0 }
      :proceed
    },
  )

  expect_event_times(solution, [1.0, 1.5, if rests { 2.5 } else { 2.0 }], 1e-12)
}

test "a watch that's switched off by a huge value is as good as new when it's switched on" {
  // The watch is off until the timer trips, and then a square wave whose handler inverts it.
  solution = solve(
    watched(4.5, [0.0], [:rising, :falling]),
    [],
    standstill,
    (time, state, edit values) => {
      wave = if time < state[0] { 1.0 } else { -1.0 }
      values.copy_from([time - 1.0, if state[0] == 0.0 { 1e30 } else { wave }])
    },
    (event, edit state) => {
      state[0] = event.time + 1.0
      :proceed
    },
  )

  expect_event_times(solution, [1.0, 2.0, 3.0, 4.0], 1e-12)
}

test "a watch doesn't keep the rounding of a mode that only lasted between tied handlers" {
  // The state is a level, its rate, the timer's setting, and how much of the level it reads.
  solution = solve(
    watched(2.0, [1e9, 0.0, 1.0, 0.0], [:rising, :rising]),
    [],
    (_, state, edit rates) => rates.copy_from([state[1], 0.0, 0.0, 0.0]),
    (time, state, edit values) => values.copy_from([
      time - state[2] + state[3] * state[0],
      time - 1.0,
    ]),
    (event, edit state) => {
      if event.time == 1.0 {
        state[1..].copy_from([1.0, 1.0 + 1e-7, if event.watch == 0 { 1.0 } else { 0.0 }])
      }

      :proceed
    },
  )

  expect_event_times(solution, [1.0, 1.0, 1.0 + 1e-7], 1e-12)
}

test "a watch that rests a rounding past zero has no overlap to hide what it's switched to" {
  // A tank fills and rests. At t = 1.5, its watch is switched to a valve that takes 1 to close, and
  // reads less than the tank's rounding. The state is the level, the valve's gap and the mode.
  solution = solve(
    watched(3.0, [0.0, 1e-9, 0.0], [each(Trigger.either, :impact), :rising]),
    [],
    (_, state, edit rates) => {
      rates.copy_from([
        if state[2] == 0.0 { 1e9 } else { 0.0 },
        if state[2] == 2.0 { -1e-9 } else { 0.0 },
        0.0,
      ])
    },
    (time, state, edit values) => {
      excess = state[0] - 1e9 - 1e-8
      values.copy_from([if state[2] == 2.0 { state[1] } else { excess }, time - 1.5])
    },
    (event, edit state) => {
      state[2] = if event.time < 1.25 { 1.0 } else { 2.0 }
      :proceed
    },
  )

  expect_event_times(solution, [1.0, 1.5, 2.5], 1e-12)
}

test "a watch that's reset to a few roundings from zero doesn't slow the run" {
  // A timer closes the gap between two parts that travel together. Rounding then makes it flicker.
  gap = each(5e-12, 1e-11, -5e-12)
  var calls = 0
  solution = solve(
    watched(5.0, [0.0, 1000.1, 2.0, 1000.1], [:falling, :rising]),
    [],
    coast,
    (time, state, edit values) => {
      calls += 1
      expect calls < 2000
      values.copy_from([state[2] - state[0] - 0.37, time - 1.0])
    },
    (_, edit state) => {
      state[0] = state[2] - 0.37 - gap
      :proceed
    },
  )

  expect solution.ending == :finished
  expect_event_times(solution, [1.0], 1e-12)
}
