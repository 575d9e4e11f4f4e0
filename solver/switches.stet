// Notices when handlers have switched a watch to measuring something else. Its old overlap and
// rounding could then hide its next event.

part of lookout

// A watch whose slope is now under this fraction of what it was has been switched.
const min_slope_ratio = 0.5

// So has one whose noise, which is measured far more roughly, is now under this fraction.
const min_noise_ratio = 0.01

// A watch's old band only matters while it's within this many margins of zero.
const near_margins = 16.0

// How much each watch has gained over a short run up to a state, at the given rates.
fn Lookout.slopes(self, at: Sample, state: [F64], rates: [F64], measure: Measure) -> List<F64> {
  run_up = approach_fraction * @reach
  earlier_state = List.filled_by(state.size, i => state[i] - run_up * rates[i])
  earlier = @sample(at.time - run_up, earlier_state, measure)
  List.filled_by(@tracks.size, watch => at.values[watch] - earlier.values[watch])
}

fn Track.is_near_band(self, value: F64) -> Bool { value.abs() < near_margins * @stance.margin() }

// Fits the bands to what the watches measure once the handlers have had their turn.
fn Lookout.refit_bands(
  edit self,
  arrival: Arrival,
  from: Point,
  resumed: Sample,
  measure: Measure,
) {
  proved require not resumed.has_nan()
  claim @tracks.size == (old @tracks).size
  claim if succeeds {
    every watch, track in @tracks {
      track.has_refitted(
        (old @tracks)[watch],
        (old @latest).value(watch),
        @latest.value(watch),
        resumed.value(watch),
      )
    }
  }

  var moving = List<Int>(), resting = List<Int>()
  for watch, track in @tracks {
    value = resumed.values[watch]
    if not track.is_near_band(value) { continue }

    // A value of exactly zero can be the same by chance.
    has_changed = value != @latest.values[watch]
    if arrival.slopes[watch].abs() > track.noise {
      if has_changed or value == 0.0 { moving.push(watch) }
    } else if has_changed and track.crossing is none {
      resting.push(watch)
    }
  }

  stale = @stale_watches(from, resumed, measure)
  switched = @rescale(moving, arrival, from, resumed, measure)
  @remeasure(resting + stale, from, resumed, measure)
  if arrival.has_woken(from) or not switched.is_empty() {
    // Steepness doesn't count where handlers have put a watch.
    @widen_margins(@moving_roundings(from, resumed.values, measure), List.filled(@tracks.size, 0.0))
  }

  // Being switched is neither a nudge nor the undoing of an overlap.
  spec refitted = @tracks
  for done, watch in switched {
    invariant every i, track in @tracks {
      identical((track.noise, track.crossing), (refitted[i].noise, refitted[i].crossing))
        and (identical(track.stance, refitted[i].stance)
          or identical(track.stance, Stance.of(resumed.value(i))))
        and (not switched[..done].has(i) or track.stance.departure(resumed.value(i)) is none)
    }

    @tracks[watch].stance = @tracks[watch].stance.after(resumed.values[watch])
  }
}

// The watches that a nudge did switch, and that have now been moved to where their old rounding
// would hide their next event.
fn Lookout.stale_watches(self, from: Point, resumed: Sample, measure: Measure) -> List<Int> {
  var stale = List<Int>()
  for watch, track in @tracks {
    value = resumed.values[watch]
    is_moved_near =
      value != @latest.values[watch] and value.abs() < hidden_rounding_factor * track.noise
    if track.may_be_switched and is_moved_near { stale.push(watch) }
  }

  if stale.is_empty() { return stale }

  roundings = @placed_roundings(from, resumed.values, measure)
  stale.retain(watch => noise_of(roundings[watch]) < min_noise_ratio * @tracks[watch].noise)
  stale
}

// Returns those of these watches that have been switched, and shrinks their bands to the new scale.
// The motion that they arrived with gives the others the same slope as before.
fn Lookout.rescale(
  edit self,
  watches: [Int],
  arrival: Arrival,
  from: Point,
  resumed: Sample,
  measure: Measure,
) -> List<Int> {
  claim @tracks.size == (old @tracks).size
  claim every watch, track in @tracks { track.has_narrowed((old @tracks)[watch]) }
  claim if succeeds {
    every watch in 0..@tracks.size {
      (arrived, rescaled) = ((old @latest).value(watch), @latest.value(watch))
      identical(rescaled, arrived) or (result.has(watch) and not (rescaled.abs() > arrived.abs()))
    }
  }

  if watches.is_empty() { return [] }

  slopes = @slopes(resumed, from.state, arrival.point.rates, measure)
  var switched = List<Int>()
  for watch in watches {
    ratio = slopes[watch] / arrival.slopes[watch]
    if not (ratio < min_slope_ratio) { continue }

    // A mirrored watch has no overlap on the side where it had one.
    @latest.values[watch] *= max(ratio, 0.0)
    @tracks[watch].narrow(@latest.values[watch], ratio.abs() * @tracks[watch].noise)
    switched.push(watch)
  }

  switched
}

// Measures the rounding of these watches again, since their slopes can't show a switch.
fn Lookout.remeasure(edit self, watches: [Int], from: Point, resumed: Sample, measure: Measure) {
  claim @tracks.size == (old @tracks).size and identical(@latest, old @latest)
  claim every watch, track in @tracks { track.has_narrowed((old @tracks)[watch]) }

  if watches.is_empty() { return }

  roundings = @placed_roundings(from, resumed.values, measure)
  for watch in watches {
    noise = noise_of(roundings[watch])

    // A value that was only rounding is no overlap on the new scale.
    rested_at = @latest.values[watch]
    overlap = if rested_at.abs() <= @tracks[watch].noise { 0.0 } else { rested_at }
    @tracks[watch].narrow(overlap, noise)
  }
}

fn Track.narrow(edit self, overlap: F64, noise: F64) {
  proved require not (noise < 0.0)
  claim @has_narrowed(old self)

  @noise = @noise.min_ignoring_nan(noise)
  @stance = @stance.with_band(@stance.band().intersection(Band.new(overlap, @noise)))
}

spec fn Track.has_narrowed(self, earlier: Track) -> Bool {
  (band, earlier_band) = (@stance.band(), earlier.stance.band())
  earlier_band.low <= band.low
    and band.high <= earlier_band.high
    and @noise <= earlier.noise
    and identical(@stance, earlier.stance.with_band(band))
    and identical(@crossing, earlier.crossing)
}

// Forgets the scale of watches that have been reset, since they may now measure something else.
fn Lookout.start_afresh(edit self, watches: [Int], from: Point, measure: Measure) {
  claim @tracks.size == (old @tracks).size and identical(@latest, old @latest)
  claim every watch, track in @tracks {
    earlier = (old @tracks)[watch]
    identical(track.stance, earlier.stance)
      and track.noise <= max(earlier.noise, 1e-4)
      and (identical(track.noise, earlier.noise) or watches.has(watch))
  }

  if watches.is_empty() { return }

  roundings = @moving_roundings(from, @latest.values, measure)
  for watch in watches {
    edit track = @tracks[watch]
    track.range = @latest.values[watch].abs()
    track.noise = noise_after_reset(roundings[watch], track.range)
  }
}
