// Collects the state at the requested times. It only reads steps that were already taken.

import ./model { is_finite }

pub type Outputs {
  pub readonly times: List<F64>,
  // The states at the first few of those times.
  pub readonly values: List<List<F64>> = [],
}
  claim @values.size <= @times.size

pub fn Outputs.new(times: [F64]) -> Outputs { Outputs { times } }

// Records each remaining time that's before `limit`.
pub fn Outputs.record_before(edit self, limit: F64, state_at: fn(F64) -> List<F64>) {
  claim identical(@times, old @times)
  claim (old @values).size <= @values.size
  claim every i in (old @values).size..@values.size { @times[i] < limit }
  claim identical(@values[..(old @values).size], old @values)
  claim every value in @values[(old @values).size..] { is_finite(value) }

  while @times.get(@values.size) is some(time) and time < limit {
    value = state_at(time)

    // A step is given up if it could overflow. The prover can't follow floats that large.
    if not value.all(x => x.is_finite()) { panic("a step's interpolant is finite") }
    @values.push(value)
  }
}

// Records each remaining time up to the one at which the run ended.
pub fn Outputs.record_last(edit self, end: F64, state: [F64]) {
  claim (old @values).size <= @values.size
  claim every i in (old @values).size..@values.size { @times[i] <= end }
  claim @values.size == @times.size or not (@times[@values.size] <= end)
  claim identical(@values[..(old @values).size], old @values)
  claim every value in @values[(old @values).size..] { identical(value, state) }

  while @times.get(@values.size) is some(time) and time <= end { @values.push(state) }
}
