// Follows the watches along each step, and finds the first moment at which any has an event.

part bands
part barrier_tracks
part changes
part crossings
part dips
part headings
part jitter
part jump_rules
part marks
part nudges
part pacing
part pauses
part rebounds
part restarts
part switches

import ./barrier { Barrier }
import ./ending { Ending }
import ./events { Event, is_moment }
import ./locate { Bracket, Sample, narrow }
import ./model { Measure, call_measure }
import ./pile_up { Crowding, Hit, Pace }
import ./problem { Options, Problem }
import ./quartic { fourth_difference, last_position }
import ./rounding {
  Grain, hidden_rounding_factor, is_as_rough, is_resting, is_slight, is_steep, is_wobble,
  largest_wobble, max_small_barrier_noise, may_be_leap, noise_after_reset, noise_at_zero, noise_of,
  placed_barrier_noise, wobble_noise,
}
import ./sampling {
  finest_spacing, growth_for, offset_ratio, quarter_times, rising_offsets, tie_horizon,
}
import ./shape { Shape, close_fraction, is_too_fast_for }
import ./step { Point, Step }
import ./stepper { max_growth }
import ./watch { Band, Direction, Stance, Watch }

// What's known about one watch.
type Track {
  watch: Watch,
  stance: Stance = :on_zero,
  // If it's a barrier, this is what its stance and noise are taken from.
  barrier: Barrier?,
  // If its jumps count, this is what they're judged by.
  mark: Mark?,
  // The furthest that it has been from zero, and whether it has ever been held, or been moved
  // about within an overlap of zero.
  range: F64 = 0.0,
  has_rebounded: Bool = false,
  // Its heading's growth when it last arrived at zero at a speed that could be trusted. An F32 is
  // exact enough, and makes a track no larger.
  growth_at_zero: F32 = F32.nan(),
  // How much of its value near zero may be rounding, when that was last measured.
  noise: F64 = 0.0,
  // Whether a nudge has since carried it too far to tell if it was switched to another scale.
  may_be_switched: Bool = false,
  // Its crossing at the latest pause, if it had one.
  crossing: Crossing? = none,
  // Whether one of that pause's handlers has turned it back or stopped it, whatever the rest did.
  was_turned_back: Bool = false,
}
  // Its band always includes zero, and is never NaN.
  claim @noise >= 0.0 and @stance.band().low <= 0.0 <= @stance.band().high
  claim (@barrier is not none) == (@watch.trigger is :barrier)

fn Track.new(watch: Watch) -> Track {
  Track {
    watch,
    barrier: if watch.trigger is :barrier { Barrier.new() } else { none },
    mark: if watch.counts_jumps { Mark {} } else { none },
  }
}

fn Track.event(self, value: F64) -> Direction? { @watch.trigger.event(@stance, value) }

fn Track.is_passing(self) -> Bool { @stance is :passing(_, _) }

fn Track.is_resting(self) -> Bool { is_resting(@range, @noise) }

pub type Lookout {
  tracks: List<Track>,
  // The run's span. The watches are never asked about a time outside it.
  start: F64,
  pub readonly end: F64,
  options: Options,
  // The sample that the tracks have been followed to.
  pub readonly latest: Sample,
  // The samples that they were followed through before that, since the last step began.
  trail: List<Sample> = [],
  // The third quarter of the last step that was followed to its end, or a sample before a change.
  earlier: Sample,
  resumed_at: F64,
  // The time since the last event, which changes don't interrupt.
  lull: Lull,
  longest_step: F64? = none,
  arrival: Arrival? = none,
  // How far to look for a watch's heading.
  reach: F64 = 0.0,
  pub readonly crowding: Crowding,
}

pub fn Lookout.new(problem: Problem) -> Lookout {
  watches = problem.watches
  Lookout {
    tracks: watches.map(Track.new),
    start: problem.start,
    end: problem.end,
    options: problem.options,
    latest: Sample { time: problem.start, values: List.filled(watches.size, 0.0) },
    earlier: Sample { time: -F64.infinity(), values: List.filled(watches.size, 0.0) },
    resumed_at: problem.start,
    lull: Lull { start: problem.start },
    crowding: Crowding.new(watches.size, problem.least_gap()),
  }
}

// Follows the watches to the end of a step, or else returns the time at which the run has to pause.
// That's when one has an event, or stops being finite.
pub fn Lookout.scan(edit self, step: Step, measure: Measure) -> F64? {
  proved require @latest.time < step.end.time <= @end
  claim identical(@end, old @end)
  claim if succeeds { old @latest.time < @latest.time <= @end }
  claim if succeeds { @latest.time == (result else step.end.time) }

  if @tracks.is_empty() {
    @latest.time = step.end.time
    return none
  }

  @trail.clear()
  span = @span_of(step, measure)
  close_up = @close_up(span, step, measure)
  @longest_step = @longest_step_after(step, span, close_up)
  extra_times = @extra_times(step, span, close_up, measure)
  for done, quarter in span[1..] {
    invariant identical(@end, old @end) and old @latest.time <= @latest.time <= step.end.time
    invariant if done == 4 { @latest.time == step.end.time }

    for time in extra_times {
      if not (@latest.time < time < quarter.time) { continue }

      sample = @sample(time, step.state_at(time), measure)
      if @pauses_before(sample, extra_times, step, measure) { return @latest.time }
    }

    if @latest.time < quarter.time and @pauses_before(quarter, extra_times, step, measure) {
      return @latest.time
    }
  }

  @earlier = span[3]
  none
}

// The latest sample, and one at each of a step's quarters.
fn Lookout.span_of(self, step: Step, measure: Measure) -> List<Sample> {
  claim if succeeds {
    result.size == 5 and identical(result[4].time, step.end.time)
  }

  claim if succeeds {
    every i in 1..5 { not (result[i].time > step.end.time) }
  }

  var span: List<Sample> = [@latest]
  for time in quarter_times(step) { span.push(@sample(time, step.state_at(time), measure)) }
  span
}

// The times, in order, at which a watch might be across zero though the quarters don't show it.
fn Lookout.extra_times(
  self,
  step: Step,
  span: Span,
  close_up: List<F64>?,
  measure: Measure,
) -> List<F64> {
  var times = @dip_times(span, close_up, step, measure)

  // A watch that resumes at zero may leave and come back in a tiny part of the step.
  if step.start == @resumed_at and not @tracks.all(track => track.stance.is_clear()) {
    times += rising_offsets(step.start, step.length() / 8.0).map(offset => step.start + offset)
  }

  times.sorted()
}

pub fn Lookout.sample(self, time: F64, state: [F64], measure: Measure) -> Sample {
  Sample { time, values: call_measure(measure, time.clamp(@start, @end), state, @tracks.size) }
}

// Samples the watches, and ends the run if any isn't finite.
pub fn Lookout.finite_sample(self, time: F64, state: [F64], measure: Measure) -> Sample {
  claim if succeeds { not result.has_nan() and identical(result.time, time) }
  claim if fails Ending(ending) { ending is :watch_not_finite(_) }

  sample = @sample(time, state, measure)
  if sample.values.find_where(value => value.is_nan()) is some(watch) {
    fail Ending.watch_not_finite(watch)
  }

  sample
}

fn Lookout.is_alarming(self, sample: Sample) -> Bool {
  for watch, value in sample.values {
    if value.is_nan() or @tracks[watch].event(value) is not none { return true }
  }

  false
}

fn Lookout.move_to(edit self, take sample: Sample) {
  for watch, edit track in @tracks {
    if edit track.mark is some(mark) and track.stance.departure(sample.values[watch]) is some(way) {
      mark.cross(way)
    }

    track.stance = track.stance.after(sample.values[watch])
    track.range = track.range.max_ignoring_nan(sample.values[watch].abs())
    if edit track.barrier is some(barrier) { barrier.see(sample.values[watch]) }
  }

  @crowding.see(sample.values)
  @trail.push(replace(edit @latest, sample))
}
