// Keeps each barrier's track in step with its `Barrier`, which decides where it's next hit, and
// measures its rounding.

part of lookout

// A barrier's noise is only measured again once its rounding has outgrown it. The search for dips
// allows for more, so that it doesn't chase that rounding in the meantime.
const wobble_factor = 4.0

// A barrier has an event just when it gets to zero, if it has been above its noise since it was
// left. Otherwise that's just when it's lower than both zero and where it was left, by more than
// its noise. Its events are all falling ones.
spec fn Track.obeys_barrier(self) -> Bool {
  barrier = @barrier else return true
  every value: F64 {
    is_hit = if barrier.peak > barrier.noise {
      value <= 0.0
    } else {
      value < barrier.left.min_ignoring_nan(0.0) - barrier.noise
    }

    @event(value) == (if is_hit { Direction.falling } else { none })
  }
}

// Takes up the barriers where they've been left. There's no cause at the start.
fn Lookout.place_barriers(edit self, from: Point, cause: Cause?, measure: Measure) {
  claim @tracks.size == (old @tracks).size and identical((@latest, @end), (old @latest, old @end))
  claim if succeeds {
    every watch, track in @tracks {
      track.is_placed((old @tracks)[watch], @latest.value(watch), cause)
    }
  }

  values = @latest.values
  var is_any_moved = false
  for watch, track in @tracks {
    if track.barrier is some(barrier) and barrier.is_moved(values[watch]) { is_any_moved = true }
  }

  roundings = if is_any_moved { @placed_roundings(from, values, measure) } else { [] }
  for watch, edit track in @tracks {
    track.place_barrier(values[watch], if is_any_moved { roundings[watch] } else { 0.0 }, cause)
  }
}

fn Track.place_barrier(edit self, value: F64, rounding: F64, cause: Cause?) {
  claim @is_placed(old self, value, cause)

  edit barrier = @barrier else return

  // Rounding this large can't always be measured anew, so changes mustn't drop it at every frame.
  is_kept =
    cause == :change_later and value == barrier.latest and is_as_rough(rounding, barrier.noise)
  if barrier.is_moved(value) and not is_kept {
    barrier.place(value, placed_barrier_noise(rounding))
  }

  @follow_barrier()
}

// A barrier that has been moved, however far, is left there with no event for the jump. One that
// hasn't is still where it was left before. So may one be that reads zero on both sides of a
// change between events. No other watch is touched.
spec fn Track.is_placed(self, earlier: Track, value: F64, cause: Cause?) -> Bool {
  before = earlier.barrier else return identical(self, earlier)
  barrier = @barrier else return false
  @obeys_barrier()
    and if value == before.latest and value != 0.0 {
      identical(barrier, before)
    } else {
      (cause == :change_later and value == before.latest and identical(barrier, before))
        or (identical((barrier.left, barrier.peak), (value, value))
          and barrier.noise <= 0.0004
          and @event(value) is none)
    }
}

fn Track.follow_barrier(edit self) {
  claim @obeys_barrier() and identical(@barrier, old @barrier)

  barrier = @barrier else return
  (@stance, @noise) = (barrier.stance(), wobble_factor * barrier.noise)
}

// Measures the rounding of each barrier that seems to be hit by this sample, which is just after
// the latest. It may have grown enough to explain that.
fn Lookout.remeasure_barriers(edit self, after: Sample, step: Step, measure: Measure) {
  claim identical((@latest, @end), (old @latest, old @end))

  var suspects = List.filled_by(@tracks.size, watch => watch)
  suspects.retain(watch => @tracks[watch].is_barrier_hit(after.values[watch]))
  if suspects.is_empty() { return }

  point = Point { ..step.end, time: @latest.time, state: step.state_at(@latest.time) }
  roundings = @placed_roundings(point, @latest.values, measure)
  steepnesses = @steepnesses_behind(step, measure)
  for watch in suspects {
    barrier = @tracks[watch].barrier else continue
    value = after.values[watch]
    fall = barrier.latest - value
    is_near = barrier.is_within(value, max_small_barrier_noise)
    rise = if is_near { @steepest_rise(watch, after.time, step, measure) } else { 0.0 }
    @tracks[watch].remeasure_barrier(roundings[watch], fall, rise, steepnesses[watch])
  }
}

// Takes a barrier's rounding to be the largest of its changes that could be one. They're those that
// jittering makes, its fall to this sample, and its steepest rise nearby.
fn Track.remeasure_barrier(edit self, jittered: F64, fall: F64, rise: F64, steepness: F64) {
  claim (@barrier is none) == (old @barrier is none) and @obeys_barrier()

  // That never moves where it was left, and only takes a large change for rounding if it's steep.
  claim if @barrier is some(barrier) and old @barrier is some(earlier) {
    identical(barrier.left, earlier.left)
      and (barrier.noise <= 0.0004 or barrier.noise <= 4.0 * (steepness / 2.0))
  }

  edit barrier = @barrier else return

  // One that only comes down from above zero isn't wobbling, however small its leaps are.
  may_wobble = barrier.left <= 0.0 or barrier.peak > barrier.left or rise > 0.0
  rounding = largest_wobble([jittered, fall, rise], steepness, may_wobble)
  prove if is_steep(rounding, steepness) { rounding <= steepness / 2.0 }
  barrier.remeasure(wobble_noise(rounding), is_exact: is_steep(rounding, steepness))
  @follow_barrier()
}

// Looks through the rest of a step for a watch's largest rise in a rounding of the time. Large
// constants make a watch a saw's edge along a slanting wall, and jittering is too fine to show it.
// A part that's leaving can slide down one of its teeth, but then it leaps up to the next.
fn Lookout.steepest_rise(self, watch: Int, from: F64, step: Step, measure: Measure) -> F64 {
  var end = step.end.time
  var start = min(from, end - step.length() / 2.0)
  var first = @value_at(watch, start, step, measure), last = @value_at(watch, end, step, measure)
  while end - start > finest_spacing(step) {
    middle = start + (end - start) / 2.0
    value = @value_at(watch, middle, step, measure)
    if last - value > value - first {
      (start, first) = (middle, value)
    } else {
      (end, last) = (middle, value)
    }
  }

  last - first
}

fn Lookout.value_at(self, watch: Int, time: F64, step: Step, measure: Measure) -> F64 {
  @sample(time, step.state_at(time), measure).values[watch]
}

fn Track.is_barrier_hit(self, value: F64) -> Bool {
  @barrier is not none and @event(value) is not none
}

// Has each barrier that was hit at this pause wait for its next hit.
fn Lookout.hold_barriers(edit self) {
  claim @tracks.size == (old @tracks).size and identical((@latest, @end), (old @latest, old @end))
  claim every watch, track in @tracks { track.is_held((old @tracks)[watch]) }

  for edit track in @tracks { track.hold_barrier() }
}

fn Track.hold_barrier(edit self) {
  claim @is_held(old self)

  crossing = @crossing else return
  edit barrier = @barrier else return
  barrier.hit(crossing.grain.size)
  @follow_barrier()
  @has_rebounded = true
}

// A barrier that's hit is left there, so going on is another hit. No other watch is touched.
spec fn Track.is_held(self, earlier: Track) -> Bool {
  if earlier.crossing is none { return identical(self, earlier) }

  before = earlier.barrier else return identical(self, earlier)
  barrier = @barrier else return false
  @obeys_barrier()
    and identical((barrier.left, barrier.peak), (before.latest, before.latest))
    and identical((barrier.noise, @crossing), (before.noise, earlier.crossing))
}

// Whether it's a barrier that was well inside before its hit. That depth is no overlap, and undoing
// it mustn't make other watches' resets pass for nudges.
fn Track.was_buried(self) -> Bool {
  @barrier is not none
    and @crossing is some(crossing)
    and not is_resting(crossing.from.margin(), @noise)
}
