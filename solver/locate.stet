// Narrows down the time at which something happened.

// Interpolation that hasn't converged in this many tries never will, so bisection takes over.
const max_guesses = 30

// The watches' values at one time.
pub data Sample { time: F64, values: List<F64> }

pub spec fn Sample.value(self, watch: Int) -> F64 { @values.get(watch) else F64.nan() }

pub fn Sample.has_nan(self) -> Bool { @values.any(value => value.is_nan()) }

// Something had happened by one sample, and hadn't by the other.
pub data Bracket { before: Sample, after: Sample }

// Narrows a bracket until no float lies between its times. Around t = 0, where floats are far
// denser than is useful, it stops at a tiny fraction of the first width.
//
// `has_happened` alone decides which end moves. `estimate` says what fraction of the way across the
// bracket to look, and a poor estimate only costs more samples.
pub fn narrow<E>(
  take wide: Bracket,
  values_at: fn(F64) -> List<F64> fails E,
  has_happened: fn(Sample) -> Bool,
  estimate: fn(Bracket) -> F64,
) -> Bracket fails E {
  proved require wide.before.time < wide.after.time
  spec earliest = (old wide).before.time
  spec latest = (old wide).after.time
  claim if succeeds { earliest <= result.before.time < result.after.time <= latest }

  var bracket = wide
  min_width = (bracket.after.time - bracket.before.time) * F64.epsilon() * F64.epsilon()

  // A guess keeps about this many floats away from both ends. It grows when guesses crowd an end,
  // as they do where rounding has made a watch flat.
  var floats_clear = 1.0

  // Interpolating a curve keeps moving the same end. So, as in the Illinois method, each repeat
  // doubles the odds in favor of the end that's stuck.
  var bias = 1.0, did_after_move: Bool? = none, guesses = 0

  loop {
    // The bracket only ever shrinks, which is why one moment's events come after the last's.
    invariant earliest <= bracket.before.time < bracket.after.time <= latest

    low = bracket.before.time
    high = bracket.after.time
    width = high - low
    middle = low + width / 2.0
    if not (low < middle < high and width > min_width) { return bracket }

    var time = middle
    if guesses < max_guesses {
      guesses += 1
      fraction = estimate(bracket)
      guess = low + width * (bias * fraction / (bias * fraction + 1.0 - fraction))
      clearance = min(floats_clear * F64.epsilon() * guess.abs(), width / 2.0)
      cleared = guess.clamp(low + clearance, high - clearance)
      if cleared != guess { floats_clear *= 4.0 }
      if low < cleared < high { time = cleared }
    }

    sample = Sample { time, values: values_at(time) }
    is_after = has_happened(sample)
    if is_after { bracket.after = sample } else { bracket.before = sample }

    bias = if did_after_move != is_after { 1.0 } else if is_after { bias / 2.0 } else { bias * 2.0 }
    did_after_move = is_after
  }
}
