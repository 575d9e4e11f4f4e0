// Pauses the watches partway through a step, for a change between frames.

part of lookout

// Goes back to how things stood before a step was scanned, and follows it only as far as a time.
// A crossing on the way has happened, though a tie window may have been holding it.
pub fn Lookout.rewind(edit self, take before: Lookout, step: Step, time: F64, measure: Measure) {
  var forgotten = replace(edit self, before)

  // The pace is judged from a whole step, as it is when an event cuts one short.
  @longest_step = forgotten.longest_step

  // The same samples can't miss a brief dip that they found before.
  var samples = replace(edit forgotten.trail, [])
  samples.retain(sample => @latest.time < sample.time < time)
  if @latest.time < time { samples.push(@sample(time, step.state_at(time), measure)) }
  for sample in take samples {
    while @latest.time < sample.time and not @latest.has_nan() and @is_alarming(sample) {
      _ = @cross_before(sample, step, measure)
    }

    if @latest.has_nan() { break }
    @move_to(sample)
  }

  // If a watch wasn't finite on the way, the run can't be said to have ended any earlier.
  @latest.time = time
  @pause(step)
}
