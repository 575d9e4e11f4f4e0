// The quartic through a watch's values at the start of a step and at its four quarters. The state
// is a quartic in time within a step, so for a watch that's linear in the two, this is the watch
// itself.

// Positions are counted in quarters of the step.
pub const last_position = 4.0

// The coefficients of a polynomial, from the constant up.
type Polynomial = [F64; 5]

// How sharply five evenly spaced values bend, beyond what a cubic can follow.
pub fn fourth_difference(values: [F64; 5]) -> F64 {
  values[0] - 4.0 * values[1] + 6.0 * values[2] - 4.0 * values[3] + values[4]
}

// Returns the positions at which the quartic turns, in order, unless it keeps well clear of
// zero. Between two turns, it can cross zero only once.
pub fn turns_near_zero(values: [F64; 5]) -> List<F64> {
  var low = values[0], high = values[0]
  for value in values { (low, high) = (min(low, value), max(high, value)) }

  // A quartic never strays outside its five values by as much as their spread.
  spread = high - low
  if not (spread > 0.0 and low <= spread and high >= -spread) { return [] }

  slope = derivative(fit(values))
  bend = derivative(slope)
  var splits = List<F64>()
  for polynomial in [derivative(bend), bend, slope] { splits = roots(polynomial, splits) }
  splits
}

pub fn value_at(values: [F64; 5], position: F64) -> F64 { evaluate(fit(values), position) }

// Expands Newton's forward differences into powers.
fn fit(values: [F64; 5]) -> Polynomial {
  first = values[1] - values[0]
  second = values[2] - 2.0 * values[1] + values[0]
  third = values[3] - 3.0 * values[2] + 3.0 * values[1] - values[0]
  fourth = fourth_difference(values)
  [
    values[0],
    first - second / 2.0 + third / 3.0 - fourth / 4.0,
    second / 2.0 - third / 2.0 + 11.0 * fourth / 24.0,
    third / 6.0 - fourth / 4.0,
    fourth / 24.0,
  ]
}

fn derivative(p: Polynomial) -> Polynomial { [p[1], 2.0 * p[2], 3.0 * p[3], 4.0 * p[4], 0.0] }

fn evaluate(p: Polynomial, x: F64) -> F64 { p[0] + x * (p[1] + x * (p[2] + x * (p[3] + x * p[4]))) }

fn is_negative_at(p: Polynomial, x: F64) -> Bool { evaluate(p, x) < 0.0 }

// Where a polynomial changes sign, given the positions at which its derivative does.
fn roots(p: Polynomial, turns: [F64]) -> List<F64> {
  var found = List<F64>(), start = 0.0
  for i in 0..=turns.size {
    end = if i < turns.size { turns[i] } else { last_position }
    if is_negative_at(p, start) != is_negative_at(p, end) { found.push(bisect(p, start, end)) }
    start = end
  }

  found
}

// The quartic is flat at a turn, so half of a float's digits there give all those of its value.
fn bisect(p: Polynomial, start: F64, end: F64) -> F64 {
  starts_negative = is_negative_at(p, start)
  var low = start, high = end
  for _ in 0..32 {
    middle = (low + high) / 2.0
    if is_negative_at(p, middle) == starts_negative { low = middle } else { high = middle }
  }

  (low + high) / 2.0
}
