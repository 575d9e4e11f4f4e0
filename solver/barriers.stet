// Keeps each barrier's stance in step with where it was left, and measures its rounding.

part of lookout

// Takes up the barriers once `resume` has run. Whatever stance that guessed for one is overruled.
pub fn Lookout.place_barriers(edit self, from: Point, measure: Measure) {
  values = @latest.values
  var is_any_moved = false
  for watch, track in @tracks {
    if track.barrier is some(barrier) and barrier.is_moved(values[watch]) { is_any_moved = true }
  }

  roundings = if is_any_moved { @barrier_roundings(from, values, measure) } else { [] }
  for watch, edit track in @tracks {
    edit barrier = track.barrier else continue
    if barrier.is_moved(values[watch]) {
      rounding = if roundings[watch] <= min_leap { roundings[watch] } else { 0.0 }
      barrier.place(values[watch], jitter_margin_factor * rounding)
    }

    track.follow_barrier()
  }
}

fn Track.follow_barrier(edit self) {
  barrier = @barrier else return
  (@stance, @noise) = (barrier.stance(), barrier.noise)
}

fn Lookout.barrier_roundings(self, point: Point, values: [F64], measure: Measure) -> List<F64> {
  @roundings(point.time, point.state, @uncertainties(point), values, measure)
}

// Measures the rounding of each barrier that seems to be hit by this sample, which is just after
// the latest. It may have grown enough to explain that.
fn Lookout.remeasure_barriers(edit self, after: Sample, step: Step, measure: Measure) {
  var suspects = List.filled_by(@tracks.size, watch => watch)
  suspects.retain(watch => @tracks[watch].is_barrier_hit(after.values[watch]))
  if suspects.is_empty() { return }

  point = Point { ..step.end, time: @latest.time, state: step.state_at(@latest.time) }
  roundings = @barrier_roundings(point, @latest.values, measure)
  nearby = @sample_short_of(@latest.time, step, measure)
  for watch in suspects {
    edit track = @tracks[watch]
    edit barrier = track.barrier else continue
    steepness = (barrier.latest - nearby.values[watch]).abs()
    var rounding = 0.0
    for jump in [roundings[watch], barrier.latest - after.values[watch]] {
      if jump > rounding and is_rounding(jump, steepness, track.range) { rounding = jump }
    }

    barrier.remeasure(jitter_margin_factor * rounding)
    track.follow_barrier()
  }
}

fn Track.is_barrier_hit(self, value: F64) -> Bool {
  @barrier is not none and @event(value) is not none
}

// Has each barrier that was hit at this pause wait for its next hit.
fn Lookout.hold_barriers(edit self) {
  for edit track in @tracks {
    crossing = track.crossing else continue
    edit barrier = track.barrier else continue
    barrier.hit(crossing.jump)
    track.follow_barrier()
    track.has_rebounded = true
  }
}
