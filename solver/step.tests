// y' = -2ty², whose solution from y(1) = 1/2 is 1 / (1 + t²). It depends on both time and state.
fn curved_rates(time: F64, state: [F64], edit rates: [F64]) {
  rates[0] = -2.0 * time * state[0] * state[0]
}

fn curved_step(length: F64) -> Step {
  from = Point.new(1.0, [0.5], curved_rates)
  Step.attempt(from, 1.0 + length, curved_rates) else panic("the rates are finite")
}

fn miss(step: Step, time: F64) -> F64 { step.state_at(time)[0] - 1.0 / (1.0 + time * time) }

// The power of the step's length that a measure of it is proportional to.
fn order_of(measure: fn(Step) -> F64) -> F64 {
  (measure(curved_step(0.02)) / measure(curved_step(0.01))).abs().log2()
}

test "one step's error shrinks as the sixth power of its length" {
  expect order_of(step => miss(step, step.end.time)).is_near(6.0, 0.3)
}

test "the error estimate shrinks as the fifth power, and covers the true error" {
  expect order_of(step => step.errors[0]).is_near(5.0, 0.3)

  step = curved_step(0.1)
  expect miss(step, 1.1).abs() < step.errors[0].abs()
}

test "the interpolant's error shrinks as the fifth power" {
  fraction = each(0.2, 0.5, 0.9)
  expect order_of(step => miss(step, 1.0 + fraction * step.length())).is_near(5.0, 0.3)
}

test "the interpolant is exact at both ends" {
  step = curved_step(0.3)
  expect step.state_at(1.0) == [0.5]
  expect step.state_at(1.3) == step.end.state
}

test "a step that meets a NaN is given up, and the NaN isn't passed on" {
  from = Point { time: 0.0, state: [1.0], rates: [-1.0], remainders: [0.0] }
  step = Step.attempt(from, 10.0, (_, state, edit rates) => {
    expect state[0].is_finite()
    rates[0] = -state[0].sqrt()
  })

  expect step is none
}

test "a rate that isn't written isn't finite" {
  expect not Point.new(0.0, [1.0, 2.0], curved_rates).is_finite()
}
