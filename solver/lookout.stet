// Follows the watches along each step, and finds the first moment at which any has an event.

import ./ending { Ending }
import ./events { Event }
import ./locate { Bracket, Sample, narrow }
import ./model { Measure, call_measure }
import ./pile_up { Crowding }
import ./problem { Problem }
import ./quartic { last_position, turns_near_zero }
import ./sampling { growth_for, quarter_times, rising_offsets, tie_horizon }
import ./step { Point, Step }
import ./watch { Direction, Stance, Watch, direction_of }

// A watch's margin is this many times its change across the narrowest bracket of its crossing.
const margin_factor = 16.0

// How a watch approached zero is judged over this fraction of the step.
const approach_fraction = 1.0 / 64.0

// A jump is put down to rounding unless it's more than this, and this fraction of the watch's
// range.
const min_leap = 1e-4
const min_leap_fraction = 1e-8

// Nothing is known of the watches at first, so the first step is this fraction of what the state
// allows.
const first_step_fraction = 1e-3

// A watch that's only noise looks rough at every scale. So that it can't stall the run, no watch
// may cut a step below this fraction of the time since the last event.
const min_step_fraction = 1e-4

// A watch that has crossed zero at the moment that's being handled.
data Crossing {
  watch: Int,
  direction: Direction,
  is_event: Bool,
  // Its stance beforehand.
  from: Stance,
  // How much its value changed across the narrowest bracket, and on its approach to that.
  jump: F64,
  approach: F64,
}

// Whether the watch is discontinuous here, as one that's only ever -1 or 1 is.
fn Crossing.is_leap(self, range: F64) -> Bool {
  @jump > max(@approach, max(min_leap, min_leap_fraction * range))
}

// What's known about one watch.
data Track {
  watch: Watch,
  stance: Stance = :on_zero,
  // The furthest that it has been from zero, and whether it has ever been held.
  range: F64 = 0.0,
  has_rebounded: Bool = false,
}

fn Track.event(self, value: F64) -> Direction? { @watch.trigger.event(@stance, value) }

pub type Lookout {
  tracks: List<Track>,
  // The run's span. The watches are never asked about a time outside it.
  start: F64,
  end: F64,
  tie_window: F64,
  // The sample that the tracks have been followed to.
  latest: Sample,
  resumed_at: F64,
  longest_step: F64? = none,
  // The crossings at the latest pause, the watches' headings before its handlers ran, and how far
  // to look for a heading.
  crossings: List<Crossing> = [],
  arrivals: List<Direction?> = [],
  reach: F64 = 0.0,
  pub readonly crowding: Crowding,
}

pub fn Lookout.new(problem: Problem) -> Lookout {
  watches = problem.watches
  Lookout {
    tracks: watches.map(watch => Track { watch }),
    start: problem.start,
    end: problem.end,
    tie_window: problem.options.tie_window,
    latest: Sample { time: problem.start, values: List.filled(watches.size, 0.0) },
    resumed_at: problem.start,
    crowding: Crowding.new(watches.size, problem.start, problem.options.min_event_gap),
  }
}

// Takes up the watches at the start of the run, or after handlers have had their turn. A watch that
// they've moved takes its new stance, and has no event for the jump.
pub fn Lookout.resume(edit self, from: Point, measure: Measure) {
  @resumed_at = from.time
  @latest = @sample(from.time, from.state, measure)
  for watch, value in @latest.values {
    if value.is_nan() { fail Ending.watch_not_finite(watch) }

    stance = @tracks[watch].stance
    if stance.is_clear() or value.abs() > stance.margin() {
      @tracks[watch].stance = Stance.of(value)
    }
  }

  @crowding.see(@latest.values)
  @hold_rebounds(from, measure)
  @crossings.clear()
}

// Notes which way the watches are going at a pause, before any handler has run.
pub fn Lookout.note_arrivals(edit self, at: Point, measure: Measure) {
  @arrivals = @headings(at, measure)
}

// Marks each watch that has just crossed as held, if the handlers have turned it back or stopped it
// dead. Otherwise a bounce that's too low to see would look like passing through the floor.
fn Lookout.hold_rebounds(edit self, from: Point, measure: Measure) {
  headings = @headings(from, measure)
  for watch, edit track in @tracks {
    :passing(direction, margin) = track.stance else continue
    is_held = if headings[watch] is some(heading) {
      heading != direction
    } else {
      // It has been stopped dead, or else it's too slow to tell, and we go by what it did before.
      @arrivals[watch] == direction or track.has_rebounded
    }

    if is_held {
      track.stance = :held(direction, margin)
      track.has_rebounded = true
    }
  }
}

// Which way each passing watch is going, if that shows. This looks along the state's tangent, where
// gravity can't hide a slow rebound, and both ways, so that a curved wall can't either.
fn Lookout.headings(self, from: Point, measure: Measure) -> List<Direction?> {
  var headings = List<Direction?>.filled(@tracks.size, none)
  var unknown = List.filled_by(@tracks.size, watch => watch)
  unknown.retain(watch => @tracks[watch].stance is :passing(_, _))

  for offset in rising_offsets(from.time, @reach) {
    if unknown.is_empty() { break }

    ahead = @sample(from.time + offset, from.along_tangent(offset), measure)
    behind = @sample(from.time - offset, from.along_tangent(-offset), measure)
    for watch in unknown {
      change = ahead.values[watch] - behind.values[watch]
      headings[watch] = direction_of(change, @tracks[watch].stance.margin())
    }

    unknown.retain(watch => headings[watch] is none)
  }

  headings
}

// Shortens a proposed step to one that the watches can be followed through.
pub fn Lookout.limit_step(self, length: F64) -> F64 {
  if @tracks.is_empty() { return length }
  min(length, @longest_step else (first_step_fraction * min(length, @end - @start)))
}

// Follows the watches to the end of a step, or else returns the time at which the run has to pause.
// That's when one has an event, or stops being finite.
pub fn Lookout.scan(edit self, step: Step, measure: Measure) -> F64? {
  if @tracks.is_empty() { return none }

  quarters = quarter_times(step).map(time => @sample(time, step.state_at(time), measure))
  @longest_step = @longest_step_after(step, quarters)
  extra_times = @extra_times(step, quarters)
  for quarter in quarters {
    for time in extra_times {
      if not (@latest.time < time < quarter.time) { continue }

      sample = @sample(time, step.state_at(time), measure)
      if @pauses_before(sample, step, measure) { return @latest.time }
    }

    if @pauses_before(quarter, step, measure) { return @latest.time }
  }

  none
}

// Moves on to a sample, or else to the first events before it, and then returns true.
fn Lookout.pauses_before(edit self, sample: Sample, step: Step, measure: Measure) -> Bool {
  if not @is_alarming(sample) {
    @move_to(sample)
    return false
  }

  @cross_before(sample, step, measure)
  @cross_ties(step, measure)
  @settle()
  @note_crowding(step)
  @reach = @reach_after(step)
  true
}

// The events at the time that `scan` returned.
pub fn Lookout.events(self) -> List<Event> {
  @crossings.filter(crossing => crossing.is_event).map(crossing => Event {
    time: @latest.time,
    watch: crossing.watch,
    priority: @tracks[crossing.watch].watch.priority,
    direction: crossing.direction,
  })
}

// The times, in order, at which a watch might be across zero though the quarters don't show it.
fn Lookout.extra_times(self, step: Step, quarters: [Sample]) -> List<F64> {
  var times = List<F64>()

  // A watch that resumes at zero may leave and come back in a tiny part of the step.
  if step.start == @resumed_at and not @tracks.all(track => track.stance.is_clear()) {
    times = rising_offsets(step.start, step.length() / 8.0).map(offset => step.start + offset)
  }

  for watch in 0..@tracks.size {
    for position in turns_near_zero(@profile(watch, quarters)) {
      times.push(step.start + step.length() * (position / last_position))
    }
  }

  times.sorted()
}

fn Lookout.longest_step_after(self, step: Step, quarters: [Sample]) -> F64 {
  // Roughness can be low by chance, so it's never trusted for more than a doubling.
  var longest = 2.0 * (@longest_step else step.length())
  for watch, track in @tracks {
    growth = growth_for(@profile(watch, quarters), track.range)
    longest = longest.min_ignoring_nan(growth * step.length())
  }

  max(longest, min_step_fraction * (step.end.time - @resumed_at))
}

// One watch's values at the start of a step and at its quarters.
fn Lookout.profile(self, watch: Int, quarters: [Sample]) -> [F64; 5] {
  var values = [@latest.values[watch]; 5]
  for i, quarter in quarters { values[i + 1] = quarter.values[watch] }
  values
}

fn Lookout.sample(self, time: F64, state: [F64], measure: Measure) -> Sample {
  Sample { time, values: call_measure(measure, time.clamp(@start, @end), state, @tracks.size) }
}

fn Lookout.is_alarming(self, sample: Sample) -> Bool {
  for watch, value in sample.values {
    if value.is_nan() or @tracks[watch].event(value) is not none { return true }
  }

  false
}

fn Lookout.move_to(edit self, take sample: Sample) {
  for watch, edit track in @tracks {
    track.stance = track.stance.after(sample.values[watch])
    track.range = track.range.max_ignoring_nan(sample.values[watch].abs())
  }

  @crowding.see(sample.values)
  @latest = sample
}

// Moves to the first alarming time before this sample, and notes the watches that cross there.
fn Lookout.cross_before(edit self, alarming: Sample, step: Step, measure: Measure) {
  Bracket { before, after } = narrow(
    Bracket { before: @latest, after: alarming },
    time => @sample(time, step.state_at(time), measure),
    sample => @is_alarming(sample),
    bracket => @first_event_fraction(bracket),
  )

  approach_time = before.time - approach_fraction * step.length()
  approaching = @sample(approach_time, step.state_at(approach_time), measure)

  @move_to(before)
  for watch, value in after.values {
    from = @tracks[watch].stance
    direction = from.departure(value) else continue
    is_event = @tracks[watch].event(value) is not none

    // A crossing that isn't an event needs a margin too, or noise could make one by undoing it.
    if is_event or from.is_clear() {
      jump = (value - before.values[watch]).abs()
      approach = (before.values[watch] - approaching.values[watch]).abs()
      @crossings.push(Crossing { watch, direction, is_event, from, jump, approach })

      // It can't cross again until this moment is settled.
      @tracks[watch].stance = :passing(direction, F64.infinity())
    }
  }

  @move_to(after)
}

// Moves on over any crossings that are tied with the first. A handler then always finds that its
// watch has crossed.
fn Lookout.cross_ties(edit self, step: Step, measure: Measure) {
  time = min(tie_horizon(@latest.time, step, @tie_window), @end)
  horizon = @sample(time, step.state_at(time), measure)
  if horizon.has_nan() { return }

  while @latest.time < horizon.time and not @latest.has_nan() and @is_alarming(horizon) {
    @cross_before(horizon, step, measure)
  }
}

// How far across a bracket its first event would be, if each watch moved in a straight line.
fn Lookout.first_event_fraction(self, bracket: Bracket) -> F64 {
  var first = F64.nan()
  for watch, value in bracket.after.values {
    direction = @tracks[watch].event(value) else continue
    margin = @tracks[watch].stance.margin()
    level = if direction is :rising { margin } else { -margin }
    earlier = bracket.before.values[watch]
    first = first.min_ignoring_nan((level - earlier) / (value - earlier))
  }

  first
}

// Gives a margin to each watch that has just crossed, unless it leapt clear.
fn Lookout.settle(edit self) {
  for crossing in @crossings {
    edit track = @tracks[crossing.watch]
    value = @latest.values[crossing.watch]
    track.stance = if crossing.is_leap(track.range) {
      Stance.of(value)
    } else {
      :passing(crossing.direction, value.abs() + margin_factor * crossing.jump)
    }
  }
}

// A step's length is far enough to show a heading, unless the watch has hardly moved in the whole
// run, as when a part starts at rest on its floor.
fn Lookout.reach_after(self, step: Step) -> F64 {
  var reach = step.length()
  for crossing in @crossings {
    track = @tracks[crossing.watch]
    time_per_margin = (@latest.time - @resumed_at) * track.stance.margin() / track.range
    reach = reach.max_ignoring_nan(margin_factor * time_per_margin)
  }

  reach
}

fn Lookout.note_crowding(edit self, step: Step) {
  for crossing in @crossings {
    if crossing.is_event {
      to = @tracks[crossing.watch].stance
      @crowding.note(crossing.watch, @latest.time, crossing.from, to, step.length())
    }
  }
}
