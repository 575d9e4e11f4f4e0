// Chooses the times at which to look at the watches.

import ./quartic { fourth_difference }
import ./step { Step }

// The fourth difference to aim for, as a fraction of a watch's size. It gives a sine about sixteen
// samples in each cycle.
const target_roughness = 0.02

// A watch that's this much nearer to zero than it has been is mostly rounding.
const noise_fraction = 1e-6

pub fn quarter_times(step: Step) -> [F64; 4] {
  claim every time in result { not (time > step.end.time) }
  claim identical(result[3], step.end.time)

  (start, end, quarter) = (step.start, step.end.time, step.length() / 4.0)
  [min(start + quarter, end), min(start + 2.0 * quarter, end), min(start + 3.0 * quarter, end), end]
}

// Samples that are any closer have too few floats between them to be halved.
pub fn finest_spacing(step: Step) -> F64 {
  2.0 * F64.epsilon() * (step.start.abs() + step.length())
}

// How many times as long as this step the next may be, for its samples to keep up with a watch.
// The error estimate can't say, since a watch may swing quickly while the state stands still.
pub fn growth_for(profile: [F64; 5], range: F64, noise: F64, unseen_move: F64 = 0.0) -> F64 {
  var size = max(noise_fraction * range, noise / target_roughness)
  for value in profile { size = max(size, value.abs()) }
  (target_roughness * size / max(fourth_difference(profile).abs(), unseen_move)).sqrt().sqrt()
}

// The latest time at which an event is tied with one at `first`. It may be a little past the step's
// end, so that a tie doesn't depend on where that happens to fall.
pub fn tie_horizon(first: F64, step: Step, tie_window: F64) -> F64 {
  rounding = 64.0 * F64.epsilon() * (first.abs() + step.length())
  first + min(max(tie_window, rounding), step.length() / 16.0)
}

pub const offset_ratio = 8.0

// Offsets that grow by that ratio, from about the smallest that changes a time up to `largest`.
pub fn rising_offsets(time: F64, largest: F64) -> List<F64> {
  smallest = 4.0 * F64.epsilon() * (time.abs() + largest)
  var offsets = List<F64>(), offset = largest
  while offset > smallest {
    offsets.push(offset)
    offset /= offset_ratio
  }

  offsets.reversed()
}
