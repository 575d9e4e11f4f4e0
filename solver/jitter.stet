// Measures each watch's rounding, which is how much it changes when the time and the state are
// jittered by theirs, and its steepness, which is how much it changes over thousands of those.

part of lookout

// A part of the state that's near 0 is taken to be uncertain by this fraction of the absolute
// tolerance.
const jitter_fraction = 1e-6

// Steepness is measured over this many roundings of the time and state.
const steepness_roundings = 4096.0

// One way to jitter a point. Each part of the state moves by one to nine times its rounding, and an
// irrational stride makes those differ, for a watch that subtracts one part from another.
data Jitter { time_roundings: F64, stride: F64, phase: F64 }

// The moves of one jitter can still cancel in a watch by chance, so there are two.
const jitters = [
  Jitter { time_roundings: 1.0, stride: 1.618033988749895, phase: 0.0 },
  Jitter { time_roundings: -1.0, stride: 1.4142135623730951, phase: 0.75 },
]

fn jitter(state: [F64], sizes: [F64], way: Jitter, scale: F64) -> List<F64> {
  List.filled_by(state.size, i => {
    if sizes[i] == 0.0 { return state[i] }
    state[i] + scale * sizes[i] * (1.0 + 8.0 * (way.phase + F64(i) * way.stride).floor_mod(1.0))
  })
}

// How far jittering moves each watch from these values, given the rounding of each part. `scale`
// makes the jitter that many times as large.
fn Lookout.roundings(
  self,
  time: F64,
  state: [F64],
  sizes: [F64],
  values: [F64],
  measure: Measure,
  scale: F64 = 1.0,
) -> List<F64> {
  claim if succeeds {
    every rounding in result { not (rounding < 0.0) }
  }

  // A watch may count its time from the start of the run.
  tick = scale * F64.epsilon() * max(time.abs(), time - @start)
  var roundings = List.filled(values.size, 0.0)
  for way in jitters {
    jittered = @sample(time + way.time_roundings * tick, jitter(state, sizes, way, scale), measure)
    for watch, edit rounding in roundings {
      rounding = max(rounding, (jittered.values[watch] - values[watch]).abs())
    }
  }

  roundings
}

// The roundings that a watch may have been put here with. Even a part that's still may have been
// rounded as it was set, as 0.1 + 0.2 is.
fn Lookout.placed_roundings(self, point: Point, values: [F64], measure: Measure) -> List<F64> {
  claim if succeeds {
    every rounding in result { not (rounding < 0.0) }
  }

  @roundings(point.time, point.state, @uncertainties(point), values, measure)
}

// The roundings that can make a watch wobble from here on. A part that's still has no share in
// those.
fn Lookout.moving_roundings(
  self,
  point: Point,
  values: [F64],
  measure: Measure,
  scale: F64 = 1.0,
) -> List<F64> {
  claim if succeeds {
    every rounding in result { not (rounding < 0.0) }
  }

  @roundings(
    point.time,
    point.state,
    moving_sizes(point.state, point.rates),
    values,
    measure,
    scale,
  )
}

// Each watch's steepness on both sides of a point, if any of these roundings is large enough to
// ask. It's their own jitter made larger, so that a leap counts equally in both.
fn Lookout.steepnesses_around(
  self,
  point: Point,
  values: [F64],
  roundings: [F64],
  measure: Measure,
) -> List<F64> {
  if roundings.any(rounding => not is_slight(rounding)) {
    @moving_roundings(point, values, measure, steepness_roundings)
  } else {
    List.filled(values.size, 0.0)
  }
}

// Each watch's steepness on its way to the latest sample, which is just short of a crossing. This
// one only looks back, since a leap at that crossing would otherwise count as a slope.
fn Lookout.steepnesses_behind(self, step: Step, measure: Measure) -> List<F64> {
  run_up = steepness_roundings * finest_spacing(step)
  earlier = Point { ..step.end, state: step.state_at(@latest.time) }.along_tangent(-run_up)
  state = jitter(earlier, moving_sizes(earlier, step.end.rates), jitters[0], steepness_roundings)
  var changes = @sample(@latest.time - run_up, state, measure).values
  for watch, edit change in changes { change = (@latest.values[watch] - change).abs() }
  changes
}

// The rounding of each part of a state, or 0 for one that's still.
fn moving_sizes(state: [F64], rates: [F64]) -> List<F64> {
  List.filled_by(state.size, i => if rates[i] == 0.0 {
    0.0
  } else {
    F64.epsilon() * state[i].abs()
  })
}

// A whole number with no rate of change is left alone, since it may be a mode.
fn Lookout.uncertainties(self, point: Point) -> List<F64> {
  List.filled_by(point.state.size, i => {
    part = point.state[i]
    if point.rates[i] == 0.0 and part == part.round() { return 0.0 }

    F64.epsilon() * part.abs() + jitter_fraction * @options.absolute_tolerance
  })
}
