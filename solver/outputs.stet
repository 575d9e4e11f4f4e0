// Collects the state at the requested times. It only reads steps that were already taken.

import ./model { is_finite }

pub type Outputs {
  pub readonly times: List<F64>,
  // How many of those have had their values.
  pub readonly done: Size = 0,
}
  claim @done <= @times.size

pub fn Outputs.new(times: [F64]) -> Outputs { Outputs { times } }

// Records each remaining time that's before `limit`.
pub fn Outputs.record_before(
  edit self,
  limit: F64,
  edit values: List<List<F64>>,
  state_at: fn(F64) -> List<F64>,
) {
  claim identical(@times, old @times)
  claim old @done <= @done and values.size - (old values).size == @done - old @done
  claim every i in old @done..@done { @times[i] < limit }
  claim identical(values[..(old values).size], old values)
  claim every value in values[(old values).size..] { is_finite(value) }

  while @times.get(@done) is some(time) and time < limit {
    value = state_at(time)

    // A step is given up if it could overflow. The prover can't follow floats that large.
    if not value.all(x => x.is_finite()) { panic("a step's interpolant is finite") }
    values.push(value)
    @done += 1
  }
}

// Records each remaining time up to the one that the run has reached.
pub fn Outputs.record_last(edit self, end: F64, edit values: List<List<F64>>, state: [F64]) {
  claim identical(@times, old @times)
  claim old @done <= @done and values.size - (old values).size == @done - old @done
  claim every i in old @done..@done { @times[i] <= end }
  claim @done == @times.size or not (@times[@done] <= end)
  claim identical(values[..(old values).size], old values)
  claim every value in values[(old values).size..] { identical(value, state) }

  while @times.get(@done) is some(time) and time <= end {
    values.push(state)
    @done += 1
  }
}
