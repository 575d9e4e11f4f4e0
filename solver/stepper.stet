// Chooses the length of each step, so that its error is within the tolerances.

import ./ending { Ending }
import ./model { Rates, call_rates }
import ./problem { Options }
import ./step { Point, Step }

// A step aims a little under the tolerance, and its length changes by a limited factor.
const safety = 0.9
pub const max_growth = 10.0
const max_shrink = 0.2

pub type Stepper {
  pub readonly options: Options,
  pub readonly end: F64,
  // Where the next step starts, and the length that the error suggests for it.
  pub readonly from: Point,
  pub readonly length: F64,
}

// Whether a step's estimated error in each part of the state is within the tolerances, for the size
// of that part at one end or the other.
pub spec fn meets_tolerance(step: Step, options: Options) -> Bool {
  every i, error in step.errors {
    size = max(step.start_state[i].abs(), step.end.state[i].abs())
    error.abs() / (options.absolute_tolerance + options.relative_tolerance * size) <= 1.0
  }
}

pub fn Stepper.new(take from: Point, end: F64, options: Options, rates: Rates) -> Stepper {
  claim if succeeds {
    identical(result.from, old from) and identical((result.end, result.options), (end, options))
  }

  if not from.is_finite() { fail Ending.rates_not_finite }

  length = first_length(from, end, options, rates)
  Stepper { options, end, from, length }
}

// Takes the next step, trying `proposed` and then shorter lengths until one is accurate enough.
pub fn Stepper.next(edit self, proposed: F64, rates: Rates) -> Step {
  claim identical(@end, old @end) and identical(@options, old @options)
  claim if succeeds { meets_tolerance(result, @options) }
  claim if succeeds {
    identical(result.start, old @from.time) and identical(@from, result.end)
  }

  claim if succeeds { result.start < result.end.time <= @end }

  shortest = shortest_step(@from.time)
  if @options.max_step < shortest { fail Ending.step_too_small }

  var length = proposed.clamp(shortest, @options.max_step), growth_limit = max_growth
  loop {
    until = min(@from.time + length, @end)
    if not (until > @from.time) { fail Ending.step_too_small }

    attempt = Step.attempt(@from, until, rates)
    ratio = if attempt is some(step) { error_ratio(step, @options) } else { F64.infinity() }
    factor = (safety * ratio.pow(-1.0 / 5.0)).max_ignoring_nan(max_shrink)

    if attempt is some(step) and ratio <= 1.0 {
      @from = step.end
      @length = step.length() * min(factor, growth_limit)
      return step
    }

    length = min(length, until - @from.time) * factor
    growth_limit = 1.0
    if length < shortest {
      fail if attempt is none { Ending.rates_not_finite } else { Ending.step_too_small }
    }
  }
}

// The stages of a step that's any shorter wouldn't have distinct times.
fn shortest_step(time: F64) -> F64 {
  max(16.0 * F64.epsilon() * time.abs(), F64.smallest_normal())
}

fn allowed_error(options: Options, magnitude: F64) -> F64 {
  options.absolute_tolerance + options.relative_tolerance * magnitude
}

// The worst error, as a multiple of what's allowed. An average would let many idle parts of the
// state hide the error of a busy one.
fn error_ratio(step: Step, options: Options) -> F64 {
  claim if result <= 1.0 { meets_tolerance(step, options) }

  var worst = 0.0
  for i, error in step.errors {
    magnitude = max(step.start_state[i].abs(), step.end.state[i].abs())
    worst = max(worst, error.abs() / allowed_error(options, magnitude))
  }

  worst
}

// Guesses a length from the sizes of the state, its rates and their change over a short Euler step,
// as in section II.4 of Hairer, Nørsett and Wanner. A bad guess only costs a few more steps.
fn first_length(from: Point, end: F64, options: Options, rates: Rates) -> F64 {
  state_size = scaled_size(from.state, from.state, options)
  rates_size = scaled_size(from.rates, from.state, options)
  has_scale = state_size > 1e-5 and 1e-5 < rates_size < F64.infinity()
  trial = if has_scale { 0.01 * state_size / rates_size } else { 1e-6 }

  time = min(from.time + min(trial, options.max_step), end)
  length = time - from.time
  state = from.along_tangent(length)
  if not state.all(x => x.is_finite()) { return length }

  var changes = List.filled(state.size, 0.0)
  call_rates(rates, time, state, edit changes)
  for i, edit change in changes { change -= from.rates[i] }

  steepness = rates_size.max_ignoring_nan(scaled_size(changes, from.state, options) / length)
  min(100.0 * trial, (0.01 / steepness).pow(1.0 / 5.0))
}

// The largest of the values, each as a multiple of the error that's allowed in that part.
fn scaled_size(values: [F64], state: [F64], options: Options) -> F64 {
  var largest = 0.0
  for i, value in values {
    largest = max(largest, value.abs() / allowed_error(options, state[i].abs()))
  }

  largest
}
