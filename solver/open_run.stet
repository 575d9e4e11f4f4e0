// Keeps a run open between frames. Its steps never stop for a frame, so it's usually partway
// through one. A single run is one of these that's advanced straight to its end.

import ./ending { Ending }
import ./events { Event, EventLog, Handler }
import ./model { Canceled, Change, Measure, Rates }
import ./outputs { Outputs }
import ./problem { Problem, Refusal }
import ./run { Run, Stride }

// What a single run found, or one advance of an open run.
pub data Solution {
  ending: Ending,
  // The time that it reached, and the state there.
  time: F64,
  state: List<F64>,
  // The state at each output time that it reached, in the same order.
  values: List<List<F64>>,
  // The events that it handled, in that order.
  events: List<Event>,
  // Events at the last moment that weren't handled, since an earlier one stopped the run.
  skipped: List<Event>,
  // The steps since the start of the run.
  step_count: Int,
}

// Why an open run refused a call.
pub type Misuse = bad_time | ended | abandoned

pub Misuse is Shown {
  fn text(self) -> Text {
    match self {
      :bad_time => "the time to advance to must be between the run's present time and its end"
      :ended => "the run has ended, so it can't be changed"
      :abandoned => "the run can't go on after an exception"
    }
  }
}

pub type OpenRun {
  run: Run,
  // The present time, and the stride that has taken `run` beyond it, if any has.
  time: F64,
  ahead: Stride? = none,
  // Events at the present time that are still to be handled.
  owed: List<Event> = [],
  outputs: Outputs,
  final_ending: Ending? = none,
  // Whether one of the simulator's functions has failed.
  is_abandoned: Bool = false,
}

export fn OpenRun.new(problem: Problem, output_times: [F64]) -> OpenRun fails Refusal {
  problem.check()
  problem.check_output_times(output_times)
  OpenRun { run: Run.new(problem), time: problem.start, outputs: Outputs.new(output_times) }
}

// Handles the events up to and including a time, unless the run stops or ends first.
export fn OpenRun.advance(
  edit self,
  until: F64,
  rates: Rates,
  measure: Measure,
  handler: Handler,
) -> Solution fails Misuse | Canceled {
  if @is_abandoned { fail Misuse.abandoned }
  if not (@time <= until <= @run.problem.end) { fail Misuse.bad_time }

  @carry_on(until, rates, measure, handler, is_last: false) catch canceled {
    @is_abandoned = true
    fail canceled
  }
}

// Makes a change at the present time. It's no event, but the rules for a handler's jumps apply.
export fn OpenRun.change(edit self, rates: Rates, measure: Measure, change: Change)
    fails Misuse | Canceled {
  if @is_abandoned { fail Misuse.abandoned }
  if @final_ending is not none { fail Misuse.ended }

  {
    @pause(rates, measure)
    @run.change(change)
  } catch canceled {
    @is_abandoned = true
    fail canceled
  }

  if not @run.state.all(x => x.is_finite()) { @final_ending = :rates_not_finite }
}

// Pauses the run at the present time, as it does for events.
fn OpenRun.pause(edit self, rates: Rates, measure: Measure) fails Canceled {
  if @ahead.take() is some(stride) {
    @owed = @run.rewind(stride, @time, rates, measure)
    if @run.broken_watch() is some(watch) { @final_ending = :watch_not_finite(watch) }
  } else if @run.problem.start < @time {
    @run.note_turns(rates, measure)
  }
}

// If no other advance will follow, an output has no reason to wait for skipped events.
pub fn OpenRun.carry_on(
  edit self,
  until: F64,
  rates: Rates,
  measure: Measure,
  handler: Handler,
  is_last: Bool,
) -> Solution fails Canceled {
  var log = EventLog.new(), values = List<List<F64>>()
  ending = @final_ending
    else (@follow(until, edit log, edit values, rates, measure, handler) catch Ending(early) {
      early
    })

  if ending is not :waiting | :stopped { @final_ending = ending }

  // Events are still owed here if a change ended the run.
  skipped = log.skipped + replace(edit @owed, [])
  if ending is :stopped { @owed = skipped }

  @time = if @ahead is none { @run.time } else { until }
  state = if @ahead is some(stride) { stride.step.state_at(until) } else { @run.state }
  if is_last or @owed.is_empty() { @outputs.record_last(@time, edit values, state) }
  Solution {
    ending,
    time: @time,
    state,
    values,
    events: log.handled,
    skipped,
    step_count: @run.step_count,
  }
}

// Takes strides until one passes a time. Fails with an Ending if the run stops or can't go on.
fn OpenRun.follow(
  edit self,
  until: F64,
  edit log: EventLog,
  edit values: List<List<F64>>,
  rates: Rates,
  measure: Measure,
  handler: Handler,
) -> Ending {
  // A stop or a change leaves its moment unfinished, even if no event is owed.
  if @ahead is none and @run.problem.start < @time {
    owed = replace(edit @owed, [])
    if not owed.is_empty() { @run.note_turns(rates, measure) }
    @run.handle(owed, edit log, rates, measure, handler)
  }

  while @ahead is not none or @run.time < @run.problem.end {
    stride = @ahead.take() else @run.advance(until, rates, measure)
    @outputs.record_before(min(@run.time, until), edit values, time => stride.step.state_at(time))
    if @run.time > until {
      @ahead = stride
      return :waiting
    }

    if stride.events is some(events) { @run.handle(events, edit log, rates, measure, handler) }
  }

  :finished
}
