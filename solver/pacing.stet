// Keeps the steps short enough for their samples to follow the watches.

part of lookout

// Nothing is known of the watches at first, so the first step is this fraction of what the state
// allows.
const first_step_fraction = 1e-3

// A watch that's only noise looks rough at every scale. So that it can't stall the run, no watch
// may cut a step below this fraction of the time since the last event.
const min_step_fraction = 1e-4

// Shortens a proposed step to one that the watches can be followed through.
pub fn Lookout.limit_step(self, length: F64) -> F64 {
  if @tracks.is_empty() { return length }
  min(length, @longest_step else (first_step_fraction * min(length, @end - @start)))
}

fn Lookout.longest_step_after(self, step: Step, span: Span) -> F64 {
  // Roughness can be low by chance, so it's never trusted for more than a doubling.
  var longest = 2.0 * (@longest_step else step.length())
  for watch, track in @tracks {
    growth = growth_for(profile(span, watch), track.range, track.noise)
    longest = longest.min_ignoring_nan(growth * step.length())
  }

  max(longest, @shortest_step_after(step))
}

fn Lookout.shortest_step_after(self, step: Step) -> F64 {
  min_step_fraction * (step.end.time - @resumed_at)
}
