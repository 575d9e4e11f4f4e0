// Generated runs that may end in any way, with handlers that write anything at any time.

import ../motion { Solution, explain_ending, solve }
import ../solver/events { Event, Reply }
import ../solver/problem { Options, Problem }
import ../solver/watch { Trigger, Watch }
import ./helpers/models { bounce, free_fall, position, spring }
import ./helpers/problems { grid, watched }

// The state is a position and a velocity.
type Physics =
  | smooth
  | falling
  // A force comes on suddenly, so steps across that time are rejected.
  | kicked
  | blowing_up
  // The rates are NaN from some time on.
  | undefined

fn Physics.rates(self, time: F64, state: [F64], edit rates: [F64]) {
  match self {
    :smooth => spring(time, state, edit rates)
    :falling => free_fall(time, state, edit rates)
    :kicked => rates.copy_from([state[1], if time < 0.7 { 0.0 } else { -50.0 }])
    :blowing_up => rates.copy_from([state[0] * state[0], 0.0])
    :undefined => if time < 1.3 { spring(time, state, edit rates) }
  }
}

const end = 2.0

// Timers are due at a few times, so that they're often tied, or at the very start or end.
type Halves = Int where 0 <= it <= 4
type Gauge = position | timer(Halves) | undefined_from(Halves)

fn Gauge.read(self, time: F64, state: [F64]) -> F64 {
  match self {
    :position => state[0]
    :timer(due) => time - F64(due) / 2.0
    :undefined_from(due) => if time < F64(due) / 2.0 { 1.0 } else { F64.nan() }
  }
}

table Number | value: F64 {
  zero       | 0.0
  one        | 1.0
  huge       | 1e308
  infinite   | -F64.infinity()
  undefined  | F64.nan()
}

type Part = Int where 0 <= it <= 1
type Deed = nothing | bounce | write(Part, Number)

// A watch, and what its handler does.
data Switch { gauge: Gauge, trigger: Trigger, deed: Deed = :nothing, reply: Reply = :proceed }
type Switches = List<Switch> where it.size <= 4

data Scene { physics: Physics, switches: Switches = [], has_tie_window: Bool = false }

// Each call that the solver makes is noted here, by its numbers' bits, so that NaNs compare too.
port Calls {
  note(function: Function, numbers: List<u64>)
}

type Function = rates | measure | handler(Event)

fn bits(numbers: [F64]) -> List<u64> { numbers.map(number => number.bits()) }

fn Scene.run(self, output_times: [F64]) -> Solution {
  problem = watched(end, [1.0, 0.0], @switches.map(switch => switch.trigger))
  options = Options {
    relative_tolerance: 1e-3,
    tie_window: if @has_tie_window { 0.01 } else { 0.0 },
  }

  solve(
    Problem { ..problem, options },
    output_times,
    (time, state, edit rates) => {
      Calls.note(:rates, bits([time]) + bits(state))
      @physics.rates(time, state, edit rates)
    },
    (time, state, edit values) => {
      Calls.note(:measure, bits([time]) + bits(state))
      for i, switch in @switches { values[i] = switch.gauge.read(time, state) }
    },
    (event, edit state) => {
      Calls.note(:handler(event), bits(state))
      switch = @switches[event.watch]
      match switch.deed {
        :nothing => {}
        :bounce => state[1] *= -0.1
        :write(part, number) => state[part] = number.value
      }

      switch.reply
    },
  )
}

fn is_finite(state: [F64]) -> Bool { state.all(part => part.abs() < F64.infinity()) }

test "a run's state and values are finite, unless its ending says that they aren't" (scene: Scene) {
  times = grid(end, 8)
  solution = scene.run(times)

  expect is_finite(solution.state) or solution.ending == :rates_not_finite
  expect solution.values.size == times.count(time => time <= solution.time)
  for i, value in solution.values {
    expect is_finite(value) or (times[i] == solution.time and not is_finite(solution.state))
  }
}

test "a handler that writes a NaN or an infinity ends the run there, even if it's ending anyway" {
  due = each(1, 4)
  deed = Deed.write(each(0, 1), each(Number.infinite, :undefined))
  switch = Switch { gauge: :timer(due), trigger: :rising, deed, reply: each(Reply.all) }
  solution = Scene { physics: :smooth, switches: [switch] }.run([])

  expect solution.ending == :rates_not_finite and solution.time == F64(due) / 2.0
  expect solution.events.size == 1
}

test "a NaN that a tied handler mends doesn't end the run" {
  spoils = Switch { gauge: :timer(each(1, 4)), trigger: :rising, deed: :write(0, :undefined) }
  mends = Switch { ..spoils, deed: :write(0, :one) }
  solution = Scene { physics: :smooth, switches: [spoils, mends] }.run([])

  expect solution.ending == :finished and solution.events.size == 2
}

test "a watch that stops being finite at the very end is still reported" {
  switch = Switch { gauge: :undefined_from(4), trigger: :either }
  solution = Scene { physics: :smooth, switches: [switch] }.run([])

  expect solution.ending == :watch_not_finite(0) and solution.time == end
}

// Runs a scene with no output times, with a few and with many, and expects the same of each.
fn expect_outputs_change_nothing(scene: Scene, picks: [u8]) {
  bare = scene.run([])
  calls = Calls.note.calls.map(call => call.args)

  // The extra times include those of the events and the ending, and the floats beside them.
  few = grid(end, 3)
  var many = few + picks.map(pick => F64(pick) / 128.0)
  for time in bare.events.map(event => event.time) + [bare.time] {
    many.extend([time.nextafter(0.0), time, time.nextafter(end)])
  }

  many.sort()
  (sparse, dense) = (scene.run(few), scene.run(many))

  expect Calls.note.calls.map(call => call.args) == calls + calls + calls
  for solution in [sparse, dense] { expect "{Solution { ..solution, values: [] }}" == "{bare}" }

  expect dense.values.size == many.count(time => time <= bare.time)
  for row, value in dense.values {
    if few.find(many[row]) is some(at) { expect bits(value) == bits(sparse.values[at]) }
  }
}

test "output times change no call, event, ending or value" (scene: Scene, picks: List<u8>) {
  set_time_limit(120s)
  expect_outputs_change_nothing(scene, picks)
}

test "output times change nothing, whichever way a run ends" {
  floor = Switch { gauge: :position, trigger: :falling, deed: :bounce }
  stop = Switch { gauge: :timer(3), trigger: :rising, reply: :stop }
  broken = Switch { gauge: :undefined_from(3), trigger: :either }
  (scene, explanation) = each(
    (Scene { physics: :kicked }, "Reached the end"),
    (Scene { physics: :kicked, switches: [stop, stop] }, "A handler stopped"),
    (Scene { physics: :kicked, switches: [floor] }, "Events pile up"),
    (Scene { physics: :kicked, switches: [broken] }, "Watch 0 stops being finite"),
    (Scene { physics: :undefined }, "its rates stop being finite"),
    (Scene { physics: :blowing_up }, "too short"),
  )

  expect_outputs_change_nothing(scene, List.filled_by(64, i => u8(4 * i)))
  solution = scene.run([])
  expect explain_ending(solution.ending, solution.time).contains(explanation)
}

test "a force that comes on suddenly has steps rejected" {
  solution = Scene { physics: :kicked }.run([])

  // The run starts with two calls of the rates, and each step that's tried makes six.
  tried = (Calls.note.calls.count(call => call.args.function is :rates) - 2) / 6
  expect tried > solution.step_count
}
