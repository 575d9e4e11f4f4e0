// What the simulator asks for, and why that may be refused.

import ./events { Event }
import ./model { is_finite }
import ./pile_up { GapLimit }
import ./watch { Watch }

export const default_relative_tolerance = 1e-8
export const default_absolute_tolerance = 1e-10

// Rounding swamps the error estimate below this, and the steps would shrink without end.
const min_relative_tolerance = 1e-14

pub data Options {
  // Each step's estimated error in each part of the state is kept within
  // absolute_tolerance + relative_tolerance * |that part|.
  relative_tolerance: F64 = default_relative_tolerance,
  absolute_tolerance: F64 = default_absolute_tolerance,
  // The longest step to take, which may be infinite.
  max_step: F64 = F64.infinity(),
  // Events that follow the first by no more than this are tied with it, and all are handled at the
  // time of the last. It's never taken as less than rounding, or more than a sixteenth of the step.
  tie_window: F64 = 0.0,
  // A watch's events are piling up if they keep coming this close together. By default it's a
  // billionth of the time since the start.
  min_event_gap: F64? = none,
}

pub data Problem {
  start: F64,
  end: F64,
  // The state at the start.
  state: List<F64>,
  watches: List<Watch> = [],
  options: Options = Options {},
}

pub fn Problem.least_gap(self) -> GapLimit {
  GapLimit { start: @start, min_event_gap: @options.min_event_gap }
}

pub fn Problem.has_marks(self) -> Bool { @watches.any(watch => watch.counts_jumps) }

// Whether an event could be a jump's.
pub spec fn Problem.may_jump(self, event: Event) -> Bool { event.round > 0 and @has_marks() }

// Whether these events are all in round 0, if no watch is marked.
pub spec fn Problem.allows_rounds(self, events: [Event]) -> Bool {
  every event in events { event.round == 0 or @has_marks() }
}

pub type Refusal =
  | bad_span
  | bad_state(Int)
  | bad_relative_tolerance
  | bad_absolute_tolerance
  | bad_max_step
  | bad_tie_window
  | bad_min_event_gap
  | bad_output_time(Int)
  | bad_mark(Int)

pub Refusal is Shown {
  fn text(self) -> Text {
    match self {
      :bad_span => "start and end must be finite, and end can't be before start"
      :bad_state(index) => "state[{index}] must be finite"
      :bad_relative_tolerance =>
        "relative_tolerance must be finite, and at least {min_relative_tolerance}"
      :bad_absolute_tolerance => "absolute_tolerance must be finite, and above 0"
      :bad_max_step => "max_step must be above 0"
      :bad_tie_window => "tie_window must be finite, and at least 0"
      :bad_min_event_gap => "min_event_gap must be finite, and at least 0"
      :bad_output_time(index) =>
        "output_times[{index}] must be between start and end, and can't be before the one before it"
      :bad_mark(index) => "watches[{index}] can't count jumps, since it's an impact or a barrier"
    }
  }
}

// Whether a problem and its output times are as cpp/motion.hpp and NOTES.md say they have to be.
pub spec fn is_valid(problem: Problem, times: [F64]) -> Bool {
  problem.is_valid() and problem.has_times_in_order(times)
}

spec fn Problem.is_valid(self) -> Bool {
  options = @options
  gap = options.min_event_gap else 0.0
  is_finite([@start, @end, @end - @start])
    and @start <= @end
    and is_finite(@state)
    and is_finite([options.relative_tolerance, options.absolute_tolerance, options.tie_window, gap])
    and options.relative_tolerance >= 1e-14
    and options.absolute_tolerance > 0.0
    and options.max_step > 0.0
    and options.tie_window >= 0.0
    and gap >= 0.0
    and every watch in @watches {
      if watch.counts_jumps { watch.trigger is :rising | :falling | :either }
    }
}

spec fn Problem.has_times_in_order(self, times: [F64]) -> Bool {
  every i in 0..times.size {
    @start <= times[i] <= @end and every j in 0..i { times[j] <= times[i] }
  }
}

// Each test is worded so that a NaN fails it.
pub fn Problem.check(self) fails Refusal {
  claim succeeds == @is_valid()

  if not (@start <= @end and (@end - @start).is_finite()) { fail :bad_span }
  if @state.find_where(x => not x.is_finite()) is some(index) { fail :bad_state(index) }
  @options.check()
  for index, watch in @watches {
    if watch.counts_jumps and watch.trigger is :impact | :barrier { fail :bad_mark(index) }
  }
}

pub fn Problem.check_output_times(self, times: [F64]) fails Refusal {
  claim succeeds == @has_times_in_order(times)

  for index, time in times {
    earliest = if index == 0 { @start } else { times[index - 1] }
    if not (earliest <= time <= @end) { fail :bad_output_time(index) }
  }
}

fn Options.check(self) fails Refusal {
  if not (min_relative_tolerance <= @relative_tolerance < F64.infinity()) {
    fail :bad_relative_tolerance
  }

  if not (0.0 < @absolute_tolerance < F64.infinity()) { fail :bad_absolute_tolerance }
  if not (@max_step > 0.0) { fail :bad_max_step }
  if not (0.0 <= @tie_window < F64.infinity()) { fail :bad_tie_window }
  if @min_event_gap is some(gap) and not (0.0 <= gap < F64.infinity()) { fail :bad_min_event_gap }
}
