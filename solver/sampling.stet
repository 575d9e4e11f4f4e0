// Chooses the times at which to look at the watches.

import ./step { Step }

pub fn quarter_times(step: Step) -> [F64; 4] {
  quarter = step.length() / 4.0
  [step.start + quarter, step.start + 2.0 * quarter, step.start + 3.0 * quarter, step.end.time]
}

// Offsets that grow eightfold, from about the smallest that changes a time up to `largest`.
pub fn rising_offsets(time: F64, largest: F64) -> List<F64> {
  smallest = 4.0 * F64.epsilon() * (time.abs() + largest)
  var offsets = List<F64>(), offset = largest
  while offset > smallest {
    offsets.push(offset)
    offset /= 8.0
  }

  offsets.reversed()
}
