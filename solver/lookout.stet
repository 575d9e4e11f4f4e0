// Follows the watches along each step, and finds the first moment at which any has an event.

import ./ending { Ending }
import ./events { Event }
import ./locate { Bracket, Sample, narrow }
import ./model { Measure, call_measure }
import ./pile_up { Crowding }
import ./problem { Problem }
import ./step { Point, Step }
import ./watch { Direction, Stance, Watch }

// A watch's margin is this many times its change across the narrowest bracket of its crossing.
const margin_factor = 16.0

// A watch that has crossed zero at the moment that's being handled.
data Crossing {
  watch: Int,
  direction: Direction,
  is_event: Bool,
  // Whether it came from a distance that rounding can't account for.
  was_clear: Bool,
  // How much its value changed across the narrowest bracket.
  jump: F64,
}

pub type Lookout {
  watches: List<Watch>,
  // The watches' stances and values, as of the latest sample that they've been followed to.
  stances: List<Stance>,
  latest: Sample,
  crossings: List<Crossing> = [],
  pub readonly crowding: Crowding,
}

pub fn Lookout.new(problem: Problem) -> Lookout {
  watches = problem.watches
  Lookout {
    watches,
    stances: List.filled(watches.size, Stance.on_zero),
    latest: Sample { time: problem.start, values: List.filled(watches.size, 0.0) },
    crowding: Crowding.new(watches.size, problem.start, problem.options.min_event_gap),
  }
}

// Takes up the watches at the start of the run, or after handlers have had their turn. A watch that
// they've moved takes its new stance, and has no event for the jump.
pub fn Lookout.resume(edit self, from: Point, measure: Measure) {
  @latest = @sample(from.time, from.state, measure)
  for watch, value in @latest.values {
    if value.is_nan() { fail Ending.watch_not_finite(watch) }

    stance = @stances[watch]
    if stance.is_clear() or value.abs() > stance.margin() { @stances[watch] = Stance.of(value) }
  }

  @crossings.clear()
}

// Follows the watches to the end of a step, or else returns the time at which the run has to pause.
// That's when one has an event, or stops being finite.
pub fn Lookout.scan(edit self, step: Step, measure: Measure) -> F64? {
  if @watches.is_empty() { return none }

  for time in quarter_times(step) {
    sample = @sample(time, step.state_at(time), measure)
    if @is_alarming(sample) {
      @cross_before(sample, step, measure)
      @settle()
      @note_crowding(step)
      return @latest.time
    }

    @move_to(sample)
  }

  none
}

// The events at the time that `scan` returned.
pub fn Lookout.events(self) -> List<Event> {
  @crossings.filter(crossing => crossing.is_event).map(crossing => Event {
    time: @latest.time,
    watch: crossing.watch,
    priority: @watches[crossing.watch].priority,
    direction: crossing.direction,
  })
}

fn quarter_times(step: Step) -> [F64; 4] {
  quarter = step.length() / 4.0
  [step.start + quarter, step.start + 2.0 * quarter, step.start + 3.0 * quarter, step.end.time]
}

fn Lookout.sample(self, time: F64, state: [F64], measure: Measure) -> Sample {
  Sample { time, values: call_measure(measure, time, state, @watches.size) }
}

fn Lookout.event_of(self, watch: Int, value: F64) -> Direction? {
  @watches[watch].trigger.event(@stances[watch], value)
}

fn Lookout.is_alarming(self, sample: Sample) -> Bool {
  for watch, value in sample.values {
    if value.is_nan() or @event_of(watch, value) is not none { return true }
  }

  false
}

fn Lookout.move_to(edit self, take sample: Sample) {
  for watch, edit stance in @stances { stance = stance.after(sample.values[watch]) }
  @latest = sample
}

// Moves to the first alarming time before this sample, and notes the watches that cross there.
fn Lookout.cross_before(edit self, alarming: Sample, step: Step, measure: Measure) {
  Bracket { before, after } = narrow(
    Bracket { before: @latest, after: alarming },
    time => @sample(time, step.state_at(time), measure),
    sample => @is_alarming(sample),
    bracket => @first_event_fraction(bracket),
  )

  @move_to(before)
  for watch, value in after.values {
    direction = @stances[watch].departure(value) else continue
    is_event = @event_of(watch, value) is not none
    was_clear = @stances[watch].is_clear()

    // A crossing that isn't an event needs a margin too, or noise could make one by undoing it.
    if is_event or was_clear {
      jump = (value - before.values[watch]).abs()
      @crossings.push(Crossing { watch, direction, is_event, was_clear, jump })
    }
  }

  @move_to(after)
}

// How far across a bracket its first event would be, if each watch moved in a straight line.
fn Lookout.first_event_fraction(self, bracket: Bracket) -> F64 {
  var first = F64.nan()
  for watch, value in bracket.after.values {
    direction = @event_of(watch, value) else continue
    margin = @stances[watch].margin()
    level = if direction is :rising { margin } else { -margin }
    earlier = bracket.before.values[watch]
    first = first.min_ignoring_nan((level - earlier) / (value - earlier))
  }

  first
}

// Gives a margin to each watch that has just crossed.
fn Lookout.settle(edit self) {
  for crossing in @crossings {
    margin = @latest.values[crossing.watch].abs() + margin_factor * crossing.jump
    @stances[crossing.watch] = :passing(crossing.direction, margin)
  }
}

fn Lookout.note_crowding(edit self, step: Step) {
  for crossing in @crossings {
    if crossing.is_event {
      @crowding.note(crossing.watch, @latest.time, crossing.was_clear, step.length())
    }
  }
}
