// Chooses the times at which to look at the watches.

import ./step { Step }

pub fn quarter_times(step: Step) -> [F64; 4] {
  quarter = step.length() / 4.0
  [step.start + quarter, step.start + 2.0 * quarter, step.start + 3.0 * quarter, step.end.time]
}

// The latest time at which an event is tied with one at `first`. It may be a little past the step's
// end, so that a tie doesn't depend on where that happens to fall.
pub fn tie_horizon(first: F64, step: Step, tie_window: F64) -> F64 {
  rounding = 64.0 * F64.epsilon() * (first.abs() + step.length())
  first + min(max(tie_window, rounding), step.length() / 16.0)
}

// Offsets that grow eightfold, from about the smallest that changes a time up to `largest`.
pub fn rising_offsets(time: F64, largest: F64) -> List<F64> {
  smallest = 4.0 * F64.epsilon() * (time.abs() + largest)
  var offsets = List<F64>(), offset = largest
  while offset > smallest {
    offsets.push(offset)
    offset /= 8.0
  }

  offsets.reversed()
}
