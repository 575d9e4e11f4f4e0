// The terms for claims about where handlers leave the watches. Their numbers are from NOTES.md, and
// not from the code's constants, so that a slip in one of those is caught.

part of lookout

// Whether a watch that has just crossed has been moved, and left within four of that moment's
// overlaps of zero, give or take its rounding.
spec fn Lookout.may_have_undone(self, watch: Int, resumed: Sample) -> Bool {
  track = @tracks.get(watch) else return false
  left = resumed.value(watch)
  track.crossing is not none and left != @latest.value(watch) and any other in 0..@tracks.size {
    @tracks[other].crossing is not none
      and left.abs() <= 4.0 * @latest.value(other).abs() + 16.0 * track.noise
  }
}

spec fn Lookout.largest_nudge_by(self, watch: Int, resumed: Sample) -> F64 {
  track = @tracks.get(watch) else return 0.0
  16.0 * max(track.stance.margin(), resumed.value(watch).abs())
}

spec fn Lookout.allows(self, nudge: Nudge, resumed: Sample) -> Bool {
  @may_have_undone(nudge.source, resumed) and nudge.size <= @largest_nudge_by(nudge.source, resumed)
}

// How much of a watch's jump its own overlap can account for.
spec fn Lookout.own_share(self, watch: Int, resumed: Sample) -> F64 {
  track = @tracks.get(watch) else return 0.0
  if @may_have_undone(watch, resumed) {
    @latest.value(watch).abs().max_ignoring_nan(0.0) + 16.0 * track.noise
  } else {
    0.0
  }
}

// Whether a watch's jump is small enough to have come from undoing its own overlap and another's.
spec fn Lookout.may_be_nudged(self, watch: Int, resumed: Sample) -> Bool {
  jump = (resumed.value(watch) - @latest.value(watch)).abs()
  own = @own_share(watch, resumed)
  jump < own or any other in 0..@tracks.size {
    other != watch
      and @may_have_undone(other, resumed)
      and jump < own + @largest_nudge_by(other, resumed)
  }
}

// A watch that the handlers have moved takes the side that it's left on, unless it's still in its
// band or may have been nudged. Any band that it keeps ends where it was left, give or take noise.
spec fn Lookout.has_followed(self, watch: Int, resumed: Sample, track: Track) -> Bool {
  earlier = @tracks.get(watch) else return false
  left = resumed.value(watch)
  if left == @latest.value(watch) { return identical(track, earlier) }

  identical(track.noise, earlier.noise)
    and track.stance.band().is_within(left, track.noise)
    and (identical(track.stance, Stance.of(left))
      or earlier.stance.covers(left)
      or @may_be_nudged(watch, resumed))
}

proof fn a_nudge_is_small(
  lookout: Lookout,
  watch: Int,
  resumed: Sample,
  nudges: [Nudge],
  by_itself: F64,
) {
  require 0.0 <= by_itself <= lookout.own_share(watch, resumed)
  require every nudge in nudges { lookout.allows(nudge, resumed) }

  spec jump = (resumed.value(watch) - lookout.latest.value(watch)).abs()
  claim if jump < by_itself + 0.0 { lookout.may_be_nudged(watch, resumed) }
  claim every nudge in nudges {
    if nudge.source != watch and jump < by_itself + nudge.size {
      lookout.may_be_nudged(watch, resumed)
    }
  } by {
    if nudge.source != watch and jump < by_itself + nudge.size {
      sums_grow(
        jump,
        by_itself,
        lookout.own_share(watch, resumed),
        nudge.size,
        lookout.largest_nudge_by(nudge.source, resumed),
      )
    }
  }
}

proof fn sums_grow(x: F64, a: F64, b: F64, c: F64, d: F64) {
  require 0.0 <= a <= b, c <= d, x < a + c, 0.0 <= x
  claim x < b + d

  prove a + c <= a + d
  prove a + d <= b + d
}
