// The functions that the simulator supplies.

// Any of the simulator's functions can abandon the run by failing with this.
pub data Canceled {}

pub spec fn is_finite(state: [F64]) -> Bool {
  every part in state { -F64.infinity() < part < F64.infinity() }
}

// Given a time and a state, writes the rate of change of each part of the state.
pub type Rates = fn(F64, [F64], edit [F64]) fails Canceled

// A rate that the simulator forgets to write is left as NaN, so that it can't pass for an answer.
pub fn call_rates(rates: Rates, time: F64, state: [F64], edit found: [F64]) {
  found.fill(F64.nan())
  rates(time, state, edit found)
}

// Makes a change between frames, to the state or to whatever the rates and watches read.
pub type Change = fn(edit [F64]) fails Canceled

// Given a time and a state, writes the value of each watch.
pub type Measure = fn(F64, [F64], edit [F64]) fails Canceled

// Returns the watches' values, with NaN for any that's infinite or wasn't written.
pub fn call_measure(measure: Measure, time: F64, state: [F64], count: Size) -> List<F64> {
  var values = List.filled(count, F64.nan())
  measure(time, state, edit values)
  for edit value in values {
    if not value.is_finite() { value = F64.nan() }
  }

  values
}
