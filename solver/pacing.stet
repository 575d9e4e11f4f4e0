// Keeps the steps short enough for their samples to follow the watches.

part of lookout

// Nothing is known of the watches at first, so the first step is this fraction of what the state
// allows.
const first_step_fraction = 1e-3

// A watch that's only noise looks rough at every scale. So that it can't stall the run, no watch
// may cut a step below this fraction of the time since the last event.
const min_step_fraction = 1e-4

// Shortens a proposed step to one that the watches can be followed through.
pub fn Lookout.limit_step(self, length: F64) -> F64 {
  if @tracks.is_empty() { return length }
  min(length, @longest_step else (first_step_fraction * min(length, @end - @start)))
}

// Handlers may have set a watch swinging far faster than before, which a whole step's samples could
// miss. So this tries the watches over as small a part of the proposed step as a run begins with.
pub fn Lookout.check_pace(edit self, from: Point, proposed: F64, measure: Measure) {
  if @longest_step is none { return }

  lines = @lines()

  // A coarse watch can look smooth over so short a time, so there's a longer try too.
  for fraction in [first_step_fraction, first_step_fraction.sqrt()] {
    span = @span_along(from, fraction * min(proposed, @end - from.time), measure)
    for line in lines {
      track = @tracks[line.watch]
      values = profile(span, line)
      if not (fourth_difference(values).abs() > hidden_rounding_factor * track.noise) { continue }

      growth = max(growth_for(values, track.range, track.noise), 1.0)
      longest = growth * last_position * spacing(span)
      if longest < @limit_step(proposed) { @longest_step = longest }
    }
  }
}

// The latest sample, and four more that are evenly spaced along its tangent.
fn Lookout.span_along(self, from: Point, length: F64, measure: Measure) -> List<Sample> {
  quarter = from.exact_offset(length / last_position)
  var span: List<Sample> = [@latest]
  for i in 1..5 {
    offset = F64(i) * quarter
    span.push(@sample(from.time + offset, from.along_tangent(offset), measure))
  }

  span
}

fn Lookout.longest_step_after(self, step: Step, span: Span, close_up: List<F64>?) -> F64 {
  // Roughness can be low by chance, so it's never trusted for more than a doubling.
  var longest = 2.0 * (@longest_step else step.length())
  for line in @lines() {
    track = @tracks[line.watch]
    growth =
      growth_for(profile(span, line), track.range, track.noise, line.unseen_move(span, close_up))
    longest = longest.min_ignoring_nan(growth * step.length())
  }

  max(longest, @shortest_step_after(step))
}

fn Lookout.shortest_step_after(self, step: Step) -> F64 {
  min_step_fraction * (step.end.time - @resumed_at)
}
