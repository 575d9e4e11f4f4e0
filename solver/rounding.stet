// Decides which of a watch's changes are put down to rounding, and what noise each gives it.
//
// Three changes are measured. A watch's *rounding* and *steepness* are how far one and thousands of
// roundings of the time and state move it (jitter.stet). Its *grain* is its change across the
// narrowest bracket of a crossing. Its *noise* is how much of its value is then taken for rounding.
// A *leap* is a discontinuity of its own. A *jump* is the move that a handler or a change gives it,
// which is never taken for noise.
//
// A small change is rounding. So is a large one, if the watch is steep enough to explain it. The
// rules below differ from that in three ways:
// - Steepness only counts where a watch has arrived by itself. Where it has been put, its noise has
//   to be small, so that no handler can leave it deaf. `Lookout.place_tracks` claims that.
// - A watch that's put at zero would trip at once with no noise, so only its measurement has to be
//   small. For one that has a band already, or is clear, the noise itself has to be.
// - A new band has only one measurement to go by, so it allows 16 times that. A band that's widened
//   has had one already, and a barrier is measured again at each hit, so they allow 4 times.

// A change is small if it's no more than this.
const min_leap = 1e-4

// So is a grain that's no more than this fraction of the furthest that its watch has been from
// zero.
const min_leap_fraction = 1e-8

// A watch's noise is this many times what was measured, if that's all there is to go by.
const noise_factor = 16.0

// It's this many times, if there are other measurements too.
const tight_noise_factor = 4.0

// Rounding may be this many times a watch's noise, if the watch has large constants.
pub const hidden_rounding_factor = 16.0

// A watch is read coarsely if its steepness is less than this many grains.
const min_fine_grains = 64.0

// A watch that has never been further from zero than this many times its noise has been resting.
const resting_factor = 1000.0

// Whether a watch is steep enough for rounding to explain a change. A leap is no larger over
// thousands of roundings than over one.
pub fn is_steep(change: F64, steepness: F64) -> Bool { steepness > 2.0 * change }

pub fn is_resting(range: F64, noise: F64) -> Bool { range <= resting_factor * noise }

// The noise that a change gives a watch, if it's rounding.
pub fn noise_of(change: F64) -> F64 { noise_factor * change }

// How much a watch changed across the narrowest bracket of its crossing.
pub type Grain {
  pub readonly size: F64,
  // How much it changed on its approach to that.
  approach: F64,
  // It's 0 if no watch in the bracket needed it.
  pub readonly steepness: F64,
}
  claim not (@size < 0.0)

pub fn Grain.new(change: F64, approach: F64, steepness: F64) -> Grain {
  Grain { size: change.abs(), approach: approach.abs(), steepness }
}

// Whether only steepness can tell a change across a bracket from a leap.
pub fn may_be_leap(change: F64) -> Bool { change.abs() > min_leap }

// Unlike a jitter, a bracket shows the rounding of a watch's own large constants. Steepness can't
// explain that, so the watch's range may.
fn Grain.is_rounding(self, range: F64) -> Bool {
  @size <= max(min_leap, min_leap_fraction * range) or is_steep(@size, @steepness)
}

// Whether the watch is discontinuous here, as one that's only ever -1 or 1 is. A coarse sensor's
// grain isn't a leap if there were others on its approach, but it isn't rounding either.
pub fn Grain.is_leap(self, range: F64) -> Bool { @size > @approach and not @is_rounding(range) }

// Whether it's a leap or a coarse watch's reading. This leaves out the range and asks for more
// steepness, since a clock that has run for long has readings that pass for rounding.
pub fn Grain.is_coarse(self) -> Bool { may_be_leap(@size) and @steepness < min_fine_grains * @size }

// The noise of a watch that has crossed with this grain.
pub fn Grain.noise(self, range: F64) -> F64 {
  if @is_rounding(range) { noise_of(@size) } else { 0.0 }
}

// Whether a moving watch's rounding counts as a wobble, whatever its steepness.
pub fn is_slight(rounding: F64) -> Bool { wobble_noise(rounding) <= min_leap }

// Whether it's a wobble at all, and not a leap that the jitter has reached across.
pub fn is_wobble(rounding: F64, steepness: F64) -> Bool {
  is_slight(rounding) or is_steep(rounding, steepness)
}

// The noise that a wobble widens a band to.
pub fn wobble_noise(rounding: F64) -> F64 { tight_noise_factor * rounding }

// How near to zero the start, a handler or a change has to put a watch for it to count as being
// there. There's none if its rounding is too large to trust.
pub fn noise_at_zero(rounding: F64) -> F64? {
  if rounding <= min_leap { noise_of(rounding) } else { none }
}

// The noise of a watch that has been reset to this far from zero. Unless that's very near, its
// rounding there may be coarse enough to hide a dip.
pub fn noise_after_reset(rounding: F64, distance: F64) -> F64 {
  noise = noise_of(rounding)
  if is_resting(distance, noise) and noise <= min_leap { noise } else { 0.0 }
}

// The most noise that a barrier has unless it's steep.
pub const max_small_barrier_noise = tight_noise_factor * min_leap

// The noise of a barrier where the start, a handler or a change has put it.
pub fn placed_barrier_noise(rounding: F64) -> F64 {
  if 0.0 < rounding <= min_leap { wobble_noise(rounding) } else { 0.0 }
}

// Whether a barrier's rounding is too large to place it with, but bears out the noise that it has.
pub fn is_as_rough(rounding: F64, noise: F64) -> Bool {
  rounding > min_leap and 0.0 < noise <= noise_of(rounding)
}

// The largest of a barrier's changes near a hit that could be rounding. A small one only counts if
// the barrier may be wobbling, or one that leaps by that little would never be hit.
pub fn largest_wobble(changes: [F64; 3], steepness: F64, may_wobble: Bool) -> F64 {
  claim result >= 0.0 and (result <= 1e-4 or steepness > 2.0 * result)

  var largest = 0.0
  for change in changes {
    is_rounding = is_steep(change, steepness) or (may_wobble and change <= min_leap)
    if is_rounding and change > largest { largest = change }
  }

  largest
}
