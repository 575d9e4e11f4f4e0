// Decides where a barrier is next hit. That only depends on where it was left and how high it has
// been since, and never on which way it seems to be going.

import ./watch { Band, Stance }

// A barrier has slipped each time that its hits have taken it this much deeper.
const slip_depth = 1e-4

// How a barrier has given way since it was last clear.
data Sinking {
  // How much deeper its hits have taken it, less what handlers have undone.
  depth: F64 = 0.0,
  // How many times it has slipped, and that depth at the last of them.
  slips: Int = 0,
  slipped_to: F64 = 0.0,
}

pub type Barrier {
  // Its latest value. It's NaN until the run has begun.
  pub readonly latest: F64 = F64.nan(),
  // Where the start, its last hit or a handler left it, and the highest that it has been since.
  pub readonly left: F64 = 0.0,
  pub readonly peak: F64 = 0.0,
  // How much of its value may be rounding.
  pub readonly noise: F64 = 0.0,
  // Whether that's only the rounding of the time and the state, and not a coarse reading.
  is_exact: Bool = false,
  // The furthest that it has come out since its last hit.
  pub readonly rise: F64 = 0.0,
  // How far rounding and ties have let it past, in all of its hits since it was last clear.
  pub readonly slack: F64 = 0.0,
  sinking: Sinking = Sinking {},
}
  claim @noise >= 0.0

pub fn Barrier.new() -> Barrier { Barrier {} }

pub fn Barrier.is_clear(self) -> Bool { @peak > @noise }

// The value that it mustn't go below.
pub fn Barrier.level(self) -> F64 {
  if @is_clear() { 0.0 } else { @left.min_ignoring_nan(0.0) }
}

pub fn Barrier.stance(self) -> Stance {
  if @is_clear() { :above } else { :held(:falling, Band.new(@level(), @noise)) }
}

// Whether this much noise would explain both its peak and this value.
pub fn Barrier.is_within(self, value: F64, noise: F64) -> Bool {
  @peak <= noise and value >= @left.min_ignoring_nan(0.0) - noise
}

// Follows it to a value that it has reached by itself.
pub fn Barrier.see(edit self, value: F64) {
  claim identical((@latest, @left, @noise), (value, old @left, old @noise))

  @latest = value
  @peak = @peak.max_ignoring_nan(value)
  @rise = @rise.max_ignoring_nan(value - @level())
  if @is_clear() { @sinking = Sinking {} }
}

// A value of exactly zero can be the same by chance, though the watch has been switched.
pub fn Barrier.is_moved(self, value: F64) -> Bool { value != @latest or value == 0.0 }

// Takes it up where the start or the handlers have put it.
pub fn Barrier.place(edit self, value: F64, noise: F64) {
  proved require noise >= 0.0

  if value > @latest {
    @sinking.depth = max(@sinking.depth - (value - @latest), 0.0)
  }

  (@left, @peak, @noise) = (value, value, noise)
  @see(value)
}

pub fn Barrier.remeasure(edit self, noise: F64, is_exact: Bool) {
  proved require noise >= 0.0

  (@noise, @is_exact) = (noise, is_exact)
}

pub fn Barrier.slips(self) -> Int { @sinking.slips }

// Leaves it where it has just been hit. `grain` is how much it changed across the hit itself.
pub fn Barrier.hit(edit self, grain: F64) {
  // The last hit's handlers have now had their chance to undo it.
  if @sinking.depth > @sinking.slipped_to + slip_depth {
    @sinking.slips += 1
    @sinking.slipped_to = @sinking.depth
  }

  // Any hit takes a part a rounding deeper, and parts that touch may have no end of those.
  drop = @level() - @latest
  @sinking.depth += (drop - (if @is_exact { 2.0 * @noise } else { 0.0 })).max_ignoring_nan(0.0)

  slack = @noise.max_ignoring_nan(drop - grain)
  @slack = if @is_clear() { slack } else { @slack + slack }
  (@left, @peak, @rise) = (@latest, @latest, 0.0)
}
