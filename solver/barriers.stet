// Keeps each barrier's stance in step with where it was left, and measures its rounding.

part of lookout

// A barrier's noise is only measured again once its rounding has outgrown it. The search for dips
// allows for more, so that it doesn't chase that rounding in the meantime.
const wobble_factor = 4.0

// Takes up the barriers once `resume` has run. Whatever stance that guessed for one is overruled.
pub fn Lookout.place_barriers(edit self, from: Point, measure: Measure) {
  values = @latest.values
  var is_any_moved = false
  for watch, track in @tracks {
    if track.barrier is some(barrier) and barrier.is_moved(values[watch]) { is_any_moved = true }
  }

  roundings = if is_any_moved { @barrier_roundings(from, values, measure) } else { [] }
  for watch, edit track in @tracks {
    edit barrier = track.barrier else continue
    if barrier.is_moved(values[watch]) {
      rounding = if roundings[watch] <= min_leap { roundings[watch] } else { 0.0 }
      barrier.place(values[watch], jitter_margin_factor * rounding)
    }

    track.follow_barrier()
  }
}

fn Track.follow_barrier(edit self) {
  barrier = @barrier else return
  (@stance, @noise) = (barrier.stance(), wobble_factor * barrier.noise)
}

fn Lookout.barrier_roundings(self, point: Point, values: [F64], measure: Measure) -> List<F64> {
  @roundings(point.time, point.state, @uncertainties(point), values, measure)
}

// Measures the rounding of each barrier that seems to be hit by this sample, which is just after
// the latest. It may have grown enough to explain that.
fn Lookout.remeasure_barriers(edit self, after: Sample, step: Step, measure: Measure) {
  var suspects = List.filled_by(@tracks.size, watch => watch)
  suspects.retain(watch => @tracks[watch].is_barrier_hit(after.values[watch]))
  if suspects.is_empty() { return }

  point = Point { ..step.end, time: @latest.time, state: step.state_at(@latest.time) }
  roundings = @barrier_roundings(point, @latest.values, measure)
  nearby = @sample_short_of(@latest.time, step, measure)
  for watch in suspects {
    barrier = @tracks[watch].barrier else continue
    value = after.values[watch]
    steepness = (barrier.latest - nearby.values[watch]).abs()
    is_near = barrier.is_within(value, jitter_margin_factor * min_leap)
    rise = if is_near { @steepest_rise(watch, after.time, step, measure) } else { 0.0 }

    // One that only comes down from above zero isn't wobbling, however small its jumps are.
    may_wobble = barrier.left <= 0.0 or barrier.peak > barrier.left or rise > 0.0
    var rounding = 0.0
    for jump in [roundings[watch], barrier.latest - value, rise] {
      is_noise = is_steep(jump, steepness) or (may_wobble and jump <= min_leap)
      if is_noise and jump > rounding { rounding = jump }
    }

    is_exact = is_steep(rounding, steepness)
    edit track = @tracks[watch]
    if edit track.barrier is some(kept) {
      kept.remeasure(jitter_margin_factor * rounding, is_exact)
    }

    track.follow_barrier()
  }
}

// Looks through the rest of a step for a watch's largest rise in a rounding of the time. Large
// constants make a watch a saw's edge along a slanting wall, and jittering is too fine to show it.
// A part that's leaving can slide down one of its teeth, but then it jumps up to the next.
fn Lookout.steepest_rise(self, watch: Int, from: F64, step: Step, measure: Measure) -> F64 {
  var end = step.end.time
  var start = min(from, end - step.length() / 2.0)
  var first = @value_at(watch, start, step, measure), last = @value_at(watch, end, step, measure)
  while end - start > finest_spacing(step) {
    middle = start + (end - start) / 2.0
    value = @value_at(watch, middle, step, measure)
    if last - value > value - first {
      (start, first) = (middle, value)
    } else {
      (end, last) = (middle, value)
    }
  }

  last - first
}

fn Lookout.value_at(self, watch: Int, time: F64, step: Step, measure: Measure) -> F64 {
  @sample(time, step.state_at(time), measure).values[watch]
}

fn Track.is_barrier_hit(self, value: F64) -> Bool {
  @barrier is not none and @event(value) is not none
}

// Has each barrier that was hit at this pause wait for its next hit.
fn Lookout.hold_barriers(edit self) {
  for edit track in @tracks {
    crossing = track.crossing else continue
    edit barrier = track.barrier else continue
    barrier.hit(crossing.jump)
    track.follow_barrier()
    track.has_rebounded = true
  }
}

// Whether it's a barrier that was well inside before its hit. That depth is no overlap, and undoing
// it mustn't make other watches' resets pass for nudges.
fn Track.was_buried(self) -> Bool {
  @barrier is not none
    and @crossing is some(crossing)
    and not is_resting(crossing.from.margin(), @noise)
}
