// Pauses the watches partway through a step, for a change between frames.

part of lookout

// An event that comes in under this fraction of the time that was foreseen to have none was brought
// about by the change.
const prompt_fraction = 1.0 / 16.0

// A time with no events. Each change restarts the steps, and mustn't make that seem any shorter.
data Lull {
  start: F64,
  // How long the steps could have grown but for changes, if that matters to a pile-up.
  usual_step: F64 = 0.0,
  // An event before this time is the latest change's doing, so its wait counts from there.
  prompt_until: F64 = -F64.infinity(),
}

fn Lookout.waited(self) -> F64 { @latest.time - @lull.start }

// Finds how long the steps could have grown since the last event, if a watch may be chattering.
// `try_step` returns as much of a length as the tolerances allow.
pub fn Lookout.find_usual_step<E>(edit self, try_step: fn(F64) -> F64 fails E) fails E {
  claim identical((@latest, @end), (old @latest, old @end))

  if @waited() == 0.0 { return }
  for watch, track in @tracks {
    if track.barrier is none and @crowding.is_rattling(watch) {
      @lull.usual_step = try_step(min(@waited(), max_growth * @lull.usual_step))
      return
    }
  }
}

// A copy to rewind to.
pub fn Lookout.checkpoint(edit self) -> Lookout {
  claim identical((@latest, @end), (old @latest, old @end))
  claim identical((result.latest, result.end), (@latest, @end))

  @trail.clear()
  self
}

// Goes back to how things stood before a step was scanned, and follows it only as far as a time.
// A crossing on the way has happened, though a tie window may have been holding it.
pub fn Lookout.rewind(edit self, take before: Lookout, step: Step, time: F64, measure: Measure) {
  claim identical(@end, (old before).end)
  claim if succeeds { identical(@latest.time, time) }

  var forgotten = replace(edit self, before)

  // The pace is judged from a whole step, as it is when an event cuts one short.
  @longest_step = forgotten.longest_step
  usual_step = max(forgotten.lull.usual_step, step.length())
  prompt_until = time + prompt_fraction * (forgotten.latest.time - time)
  @lull = Lull { ..forgotten.lull, usual_step, prompt_until }

  // The same samples can't miss a brief dip that they found before.
  var samples = replace(edit forgotten.trail, [])
  samples.retain(sample => @latest.time < sample.time < time)
  if @latest.time < time { samples.push(@sample(time, step.state_at(time), measure)) }
  for sample in take samples {
    while @latest.time < sample.time and not @latest.has_nan() and @is_alarming(sample) {
      _ = @cross_before(sample, step, measure)
    }

    if @latest.has_nan() { break }
    @pass_to(sample, step, measure)
  }

  // If changes cut every step short, nothing else would show how the watches are closing on zero.
  if @trail.last() is some(sample) { @earlier = sample }

  // If a watch wasn't finite on the way, the run can't be said to have ended any earlier.
  @latest.time = time

  // A watch that's still at its crossing needs as long a look as it did then.
  reach = @reach
  @pause(step)
  @reach = max(@reach, reach)
}
