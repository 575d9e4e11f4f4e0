import ../motion { Solution, solve }
import ../solver/problem { Options, Problem }
import ../solver/watch { Watch }
import ./helpers/models { carry_on, free_fall, rise, standstill }

// Runs a timer for each due time. Each has a higher priority than the one before.
fn run_timers(due: [F64], options: Options = Options {}, is_two_valued: Bool = false) -> Solution {
  watches = List.filled_by(due.size, priority => Watch { trigger: :either, priority })
  problem = Problem { start: 0.0, end: 1.0, state: [], watches, options }
  solve(problem, [], standstill, (time, _, edit values) => {
    for i, edit value in values {
      value = if is_two_valued { F64(1).copysign(time - due[i]) } else { time - due[i] }
    }
  }, carry_on)
}

fn times_and_watches(solution: Solution) -> List<(F64, Int)> {
  solution.events.map(event => (event.time, event.watch))
}

test "times that differ only by rounding are tied" {
  late = 0.1 + 0.2
  solution = run_timers([0.3, late], is_two_valued: each(false, true))
  expect late != 0.3 and times_and_watches(solution) == [(late, 1), (late, 0)]
}

test "times that really differ go in time order, whatever their priorities" {
  expect times_and_watches(run_timers([0.3, 0.3 + 1e-12])) == [(0.3, 0), (0.3 + 1e-12, 1)]
}

test "a tie window counts from the first event, and doesn't chain" {
  solution = run_timers([0.5, 0.5008, 0.5016], Options { tie_window: 0.001 })
  expect times_and_watches(solution) == [(0.5008, 1), (0.5008, 0), (0.5016, 2)]
}

test "a tie window is at most a sixteenth of the step" {
  (due, events) = each((0.505, [(0.5, 0), (0.505, 1)]), (0.5005, [(0.5005, 1), (0.5005, 0)]))
  watches: List<Watch> = [Watch { trigger: :rising }, Watch { trigger: :rising, priority: 1 }]
  options = Options { max_step: 0.016, tie_window: 0.01 }
  solution = solve(
    Problem { start: 0.0, end: 1.0, state: [0.0], watches, options },
    [],
    rise,
    (time, _, edit values) => values.copy_from([time - 0.5, time - due]),
    carry_on,
  )

  expect times_and_watches(solution) == events
}

test "a tie holds when a step ends inside it" {
  options = Options { max_step: 0.01, tie_window: 5e-4 }
  first = 0.5 + F64(each(0..25)) * 4e-4
  solution = run_timers([first, first + 4.5e-4], options)
  expect solution.events.map(event => event.watch) == [1, 0]
}

test "two balls that land nearly together each bounce once" {
  watches: List<Watch> = [Watch { trigger: :impact }, Watch { trigger: :impact, priority: 1 }]
  options = Options { tie_window: 1e-6 }
  solution = solve(
    Problem { start: 0.0, end: 1.0, state: [1.0, 0.0, 1.0 + 1e-7, 0.0], watches, options },
    [],
    (time, state, edit rates) => {
      free_fall(time, state[..2], edit rates[..2])
      free_fall(time, state[2..], edit rates[2..])
    },
    (_, state, edit values) => values.copy_from([state[0], state[2]]),
    (event, edit state) => {
      state[2 * event.watch + 1] *= -1.0
      :proceed
    },
  )

  expect solution.events.map(event => event.watch) == [1, 0]
  expect solution.state[0] > 0.9 and solution.state[2] > 0.9
}
