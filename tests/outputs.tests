import ../solver/problem { Options, Problem }
import ./helpers/models { spring }
import ./helpers/problems { grid, released, solve_smooth }

test "values between the steps are as accurate as those at their ends" {
  times = grid(10.0, 1000)
  solution = solve_smooth(released, spring, times)

  expect solution.values.size == times.size
  for i, value in solution.values { expect value[0].is_near(times[i].cos(), 5e-8) }
  expect solution.values[0] == released.state and solution.values[1000] == solution.state
}

test "a time that's asked for twice gets two values, even in a run of no length" {
  solution = solve_smooth(Problem { ..released, end: 0.0 }, spring, [0.0, 0.0])
  expect solution.values == [released.state, released.state]
}

test "a run that ends early has values only for the times that it reached" {
  problem = Problem { start: 0.0, end: 2.0, state: [1.0] }
  times = [0.5, 0.75, 1.5]
  solution = solve_smooth(problem, (_, state, edit rates) => rates.fill(state[0].powi(2)), times)

  expect solution.values.map(value => value[0].round_to(5)) == [2.0, 4.0]
}

test "output times that are out of range or out of order are refused" {
  bad = each(F64.nan(), 0.5, 10.5)
  expect solve_smooth(released, spring, [1.0, bad]) fails :bad_output_time(1)
  expect solve_smooth(released, spring, [-0.1]) fails :bad_output_time(0)
}

test "a swing that overflows between the ends of a step ends the run, with no infinite value" {
  top = F64.max_value()
  swing = each(1.001, 1.01) * 0.01 * top
  options = Options { relative_tolerance: each(1e-2, 1e-6) }
  problem = Problem { start: 0.0, end: 3.0, state: [0.99 * top], options }
  solution =
    solve_smooth(problem, (time, _, edit rates) => rates.fill(swing * time.cos()), grid(3.0, 300))

  expect solution.values.all(value => value[0].is_finite())
  expect solution.ending == :rates_not_finite
  expect solution.time.is_near((0.01 * top / swing).asin(), 1e-3)
}
