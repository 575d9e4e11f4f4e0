import ../motion { explain_ending, explain_refusal }
import ../solver/model { Canceled }
import ../solver/problem { Options, Problem }
import ./helpers/models { spring }
import ./helpers/problems { released, solve_smooth }

test "the error follows the tolerance" {
  tolerance = each(1e-4, 1e-8, 1e-12)
  options = Options { relative_tolerance: tolerance, absolute_tolerance: tolerance }
  solution = solve_smooth(Problem { ..released, options }, spring)

  expect solution.ending == :finished and solution.time == 10.0
  expect solution.state[0].is_near(F64(10).cos(), 10.0 * tolerance)
  expect F64(solution.step_count) < 4.0 * tolerance.pow(-0.2)
}

test "idle parts of the state don't hide the error of a busy one" {
  padded = Problem { ..released, state: released.state + List.filled(100, 0.0) }
  solution = solve_smooth(padded, (time, state, edit rates) => {
    rates.fill(0.0)
    spring(time, state, edit rates)
  })

  expect solution.state[..2] == solve_smooth(released, spring).state
}

test "steps shorten for a comet's close pass, and it comes back to where it began" {
  period = 2.0 * F64(-1).acos()
  problem = Problem { start: 0.0, end: period, state: [1.99, 0.0, 0.0, (0.01 / 1.99).sqrt()] }
  solution = solve_smooth(problem, (_, state, edit rates) => {
    pull = -state[0].hypot(state[1]).powi(-3)
    rates.copy_from([state[2], state[3], pull * state[0], pull * state[1]])
  })

  for i in 0..4 { expect solution.state[i].is_near(problem.state[i], 1e-5) }
  expect solution.step_count < 300
}

test "no step is longer than max_step" {
  problem = Problem { start: 0.0, end: 1.0, state: [0.0], options: Options { max_step: 0.01 } }
  expect solve_smooth(problem, (_, _, edit rates) => rates.fill(1.0)).step_count >= 100
}

test "a run lands on its end, and asks for no rates outside its span" {
  (start, end) = each((0.0, 0.0), (0.0, 1e-320), (-3.0, 0.1), (1.0, 1.0 + 2e-16), (2e9, 2e9 + 3.0))
  solution = solve_smooth(Problem { ..released, start, end }, (time, state, edit rates) => {
    expect start <= time <= end
    spring(time, state, edit rates)
  })

  expect solution.ending == :finished and solution.time == end
  expect solution.state[0].is_near((end - start).cos(), 1e-7)
}

test "a solution that blows up ends where it does" {
  problem = Problem { start: 0.0, end: 2.0, state: [1.0] }
  solution = solve_smooth(problem, (_, state, edit rates) => rates.fill(state[0] * state[0]))

  expect solution.ending == :step_too_small and solution.time.is_near(1.0, 1e-6)
  expect explain_ending(solution.ending, solution.time).contains("blow up")
}

test "a max_step that can't advance the time ends the run" {
  problem = Problem { ..released, start: 1.0, options: Options { max_step: 1e-20 } }
  expect solve_smooth(problem, spring).ending == :step_too_small
}

test "rates that turn to NaN end the run at the last good state" {
  limit = each(0.0, 1e-300, 2.0)
  solution = solve_smooth(released, (time, state, edit rates) => {
    if time < limit { spring(time, state, edit rates) }
  })

  expect solution.ending == :rates_not_finite and solution.time.is_near(limit, 1e-12)
  expect solution.state[0].is_near(limit.cos(), 1e-7)
}

test "a large state that reaches the edge of where its rates are defined ends the run" {
  problem = Problem { start: 0.0, end: 1.0, state: [1000.0] }
  solution = solve_smooth(problem, (_, state, edit rates) => {
    if state[0] <= 1000.001 { rates[0] = 1.0 }
  })

  expect solution.ending == :rates_not_finite and solution.time.is_near(0.001, 1e-12)
}

test "a NaN that only an overlong step meets doesn't end the run" {
  options = Options { absolute_tolerance: 1e-3 }
  problem = Problem { start: 0.0, end: 100.0, state: [1.0], options }
  solution = solve_smooth(problem, (_, state, edit rates) => rates.fill(-state[0].sqrt().powi(2)))

  expect solution.ending == :finished and solution.state[0].is_near(0.0, 1e-3)
}

test "the simulator can cancel a run" {
  expect solve_smooth(released, (_, _, edit _rates) => fail Canceled {}) fails Canceled {}
}

test "bad numbers are refused" {
  bad = each(F64.nan(), F64.infinity(), -F64.infinity())
  expect Problem { ..released, start: bad }.check() fails :bad_span
  expect Problem { ..released, end: bad }.check() fails :bad_span
  expect Problem { ..released, state: [0.0, bad] }.check() fails :bad_state(1)
  expect solve_smooth(Problem { ..released, end: -1.0 }, spring) fails :bad_span
  expect explain_refusal(:bad_state(1)) == "state[1] must be finite"
}

fn check_options(options: Options) { Problem { ..released, options }.check() }

test "bad options are refused" {
  bad = each(F64.nan(), -1.0, 0.0)
  expect check_options(Options { relative_tolerance: bad }) fails :bad_relative_tolerance
  expect check_options(Options { absolute_tolerance: bad }) fails :bad_absolute_tolerance
  expect check_options(Options { max_step: bad }) fails :bad_max_step
  expect check_options(Options { tie_window: bad - 1.0 }) fails :bad_tie_window
  expect check_options(Options { min_event_gap: bad - 1.0 }) fails :bad_min_event_gap
}
