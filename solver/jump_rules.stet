// The terms for claims about where handlers leave the watches. Their numbers are written out, and
// don't use the code's constants, so that a slip in one of those is caught.

part of lookout

// Whether a watch that has just crossed has been moved, and left within four of that moment's
// overlaps of zero, give or take its rounding.
spec fn Lookout.may_have_undone(self, watch: Int, resumed: Sample) -> Bool {
  track = @tracks.get(watch) else return false
  left = resumed.value(watch)
  track.crossing is not none and left != @latest.value(watch) and any other in 0..@tracks.size {
    @tracks[other].crossing is not none
      and left.abs() <= 4.0 * @latest.value(other).abs() + 16.0 * track.noise
  }
}

spec fn Lookout.largest_nudge_by(self, watch: Int, resumed: Sample) -> F64 {
  track = @tracks.get(watch) else return 0.0
  16.0 * max(track.stance.margin(), resumed.value(watch).abs())
}

spec fn Lookout.allows(self, nudge: Nudge, resumed: Sample) -> Bool {
  @may_have_undone(nudge.source, resumed) and nudge.size <= @largest_nudge_by(nudge.source, resumed)
}

// How much of a watch's jump its own overlap can account for.
spec fn Lookout.own_share(self, watch: Int, resumed: Sample) -> F64 {
  track = @tracks.get(watch) else return 0.0
  if @may_have_undone(watch, resumed) {
    @latest.value(watch).abs().max_ignoring_nan(0.0) + 16.0 * track.noise
  } else {
    0.0
  }
}

// Whether a watch's jump is small enough to have come from undoing its own overlap and another's.
spec fn Lookout.may_be_nudged(self, watch: Int, resumed: Sample) -> Bool {
  jump = (resumed.value(watch) - @latest.value(watch)).abs()
  own = @own_share(watch, resumed)
  jump < own or any other in 0..@tracks.size {
    other != watch
      and @may_have_undone(other, resumed)
      and jump < own + @largest_nudge_by(other, resumed)
  }
}

// A watch that the handlers have moved takes the side that it's left on, unless it's still in its
// band or may have been nudged. Any band that it keeps ends where it was left, give or take noise.
spec fn Lookout.has_followed(self, watch: Int, resumed: Sample, track: Track) -> Bool {
  earlier = @tracks.get(watch) else return false
  left = resumed.value(watch)
  if left == @latest.value(watch) { return identical(track, earlier) }

  identical(track.noise, earlier.noise)
    and track.stance.band().is_within(left, track.noise)
    and (identical(track.stance, Stance.of(left))
      or earlier.stance.covers(left)
      or @may_be_nudged(watch, resumed))
}

spec fn Lookout.has_bands_within(self, earlier: Lookout, resumed: Sample) -> Bool {
  @tracks.size == earlier.tracks.size and every watch, track in @tracks {
    before = earlier.tracks[watch]
    track.stance.band().has_grown_within(before.stance.band(), resumed.value(watch), track.noise)
      and track.noise <= max(before.noise, 0.0016)
  }
}

// Whether each watch that has just crossed is left too far from zero to have undone an overlap.
spec fn Lookout.is_all_reset(self, resumed: Sample) -> Bool {
  every watch, track in @tracks {
    track.crossing is none or every other in 0..@tracks.size {
      @tracks[other].crossing is none
        or resumed.value(watch).abs()
          > 4.0 * @latest.value(other).abs() + 16.0 * max(track.noise, 1e-4)
    }
  }
}

// Whether a watch has been moved out of its band, and clear of zero and any overlap by more than
// the most that its noise can be.
spec fn Track.is_moved_clear(self, arrived: F64, left: F64) -> Bool {
  overlap = if @crossing is none { 0.0 } else { arrived.abs() }
  noise = max(@noise, 0.0016)
  left != arrived
    and not @stance.covers(left)
    and (left > overlap + noise or left < -overlap - noise)
}

// Fitting a band to a new scale may shrink it and its overlap, or widen it by rounding.
spec fn Track.has_refitted(self, earlier: Track, arrived: F64, rescaled: F64, left: F64) -> Bool {
  overlap = if earlier.crossing is none { 0.0 } else { rescaled }
  identical(@crossing, earlier.crossing)
    and @noise <= max(earlier.noise, 1e-4)
    and @stance.band().has_grown_within(earlier.stance.band(), overlap, @noise)
    and (@stance.is_clear() or not earlier.stance.is_clear() or identical(@stance, Stance.of(left)))
    and (identical(rescaled, arrived)
      or (not (rescaled.abs() > arrived.abs()) and @stance.departure(left) is none))
}

proof fn a_nudge_is_small(
  lookout: Lookout,
  watch: Int,
  resumed: Sample,
  nudges: [Nudge],
  by_itself: F64,
) {
  require 0.0 <= by_itself <= lookout.own_share(watch, resumed)
  require every nudge in nudges { lookout.allows(nudge, resumed) }

  spec jump = (resumed.value(watch) - lookout.latest.value(watch)).abs()
  claim if jump < by_itself + 0.0 { lookout.may_be_nudged(watch, resumed) }
  claim every nudge in nudges {
    if nudge.source != watch and jump < by_itself + nudge.size {
      lookout.may_be_nudged(watch, resumed)
    }
  } by {
    if nudge.source != watch and jump < by_itself + nudge.size {
      sums_grow(
        by_itself,
        lookout.own_share(watch, resumed),
        nudge.size,
        lookout.largest_nudge_by(nudge.source, resumed),
      )
    }
  }
}

proof fn sums_grow(a: F64, b: F64, c: F64, d: F64) {
  require 0.0 <= a <= b, c <= d
  claim if a + c >= 0.0 { a + c <= b + d }

  prove if a + c >= 0.0 { a + c <= a + d and a + d <= b + d }
}

// Once every watch that crossed has been reset, nothing can keep a moved watch from its side.
proof fn resets_nudge_nothing(
  arrived: Lookout,
  refitted: Lookout,
  followed: Lookout,
  resumed: Sample,
) {
  require arrived.tracks.size == refitted.tracks.size == followed.tracks.size
  require arrived.is_all_reset(resumed)
  require every watch, track in refitted.tracks {
    track.has_refitted(
      arrived.tracks[watch],
      arrived.latest.value(watch),
      refitted.latest.value(watch),
      resumed.value(watch),
    )
  }

  require every watch, track in followed.tracks { refitted.has_followed(watch, resumed, track) }
  claim every watch, track in followed.tracks {
    not arrived.tracks[watch].is_moved_clear(arrived.latest.value(watch), resumed.value(watch))
      or identical(track.stance, Stance.of(resumed.value(watch)))
  }

  prove every watch, track in refitted.tracks {
    every other in 0..refitted.tracks.size {
      track.crossing is none
        or refitted.tracks[other].crossing is none
        or is_beyond(resumed.value(watch), refitted.latest.value(other), track.noise)
    }
  } by {
    stays_beyond(
      resumed.value(watch),
      arrived.latest.value(other),
      refitted.latest.value(other),
      max(arrived.tracks[watch].noise, 1e-4),
      track.noise,
    )
  }

  prove every watch in 0..refitted.tracks.size { not refitted.may_have_undone(watch, resumed) }
  prove every watch, track in refitted.tracks {
    not arrived.tracks[watch].is_moved_clear(arrived.latest.value(watch), resumed.value(watch))
      or not track.stance.covers(resumed.value(watch))
  } by {
    stays_out(
      track,
      arrived.tracks[watch],
      arrived.latest.value(watch),
      refitted.latest.value(watch),
      resumed.value(watch),
    )
  }
}

spec fn is_beyond(left: F64, overlap: F64, noise: F64) -> Bool {
  not (left.abs() <= 4.0 * overlap.abs() + 16.0 * noise)
}

proof fn stays_beyond(left: F64, overlap: F64, less_overlap: F64, noise: F64, less_noise: F64) {
  spec is_less = not (less_overlap.abs() > overlap.abs()) and 0.0 <= less_noise <= noise
  claim if left.abs() > 4.0 * overlap.abs() + 16.0 * noise and is_less {
    is_beyond(left, less_overlap, less_noise)
  }

  if less_overlap.abs() <= overlap.abs() and is_less {
    sums_grow(4.0 * less_overlap.abs(), 4.0 * overlap.abs(), 16.0 * less_noise, 16.0 * noise)
  }
}

proof fn stays_out(track: Track, earlier: Track, arrived: F64, rescaled: F64, left: F64) {
  spec is_clear = earlier.is_moved_clear(arrived, left)
  claim if is_clear and track.has_refitted(earlier, arrived, rescaled, left) {
    not track.stance.covers(left)
  }

  if is_clear and track.has_refitted(earlier, arrived, rescaled, left) {
    overlap = if earlier.crossing is none { 0.0 } else { arrived.abs() }
    noise = max(earlier.noise, 0.0016)
    less = if earlier.crossing is none { 0.0 } else { rescaled }
    prove -overlap - noise <= -noise <= -track.noise and track.noise <= noise <= overlap + noise
    prove less.is_nan()
      or less + track.noise <= overlap + track.noise <= overlap + noise
      or not track.noise.is_finite()
    prove less.is_nan()
      or less - track.noise >= -overlap - track.noise >= -overlap - noise
      or not track.noise.is_finite()
  }
}
