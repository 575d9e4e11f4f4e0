// Keeps a run open between frames. Its steps never stop for a frame, so it's usually partway
// through one. A single run is one of these that's advanced straight to its end. C++ knows it as
// `motion::Run`.

import ./ending { Ending }
import ./events {
  Event, EventLog, Handler, call_handler, is_in_order, is_moment, match_the_calls, may_handle,
  was_told_to_stop,
}
import ./model { Canceled, Change, Measure, Rates, call_rates, is_finite }
import ./outputs { Outputs }
import ./problem { Problem, Refusal, is_valid }
import ./run { Run, Stride, has_every_event_found }

// What a single run found, or one advance of an open run.
pub data Solution {
  ending: Ending,
  // The time that it reached, and the state there.
  time: F64,
  state: List<F64>,
  // The state at each output time that it reached, in the same order.
  values: List<List<F64>>,
  // The events that it handled, in that order.
  events: List<Event>,
  // Events at the last moment that weren't handled, since an earlier one stopped the run.
  skipped: List<Event>,
  // The steps since the start of the run.
  step_count: Int,
}

// Why an open run refused a call.
pub type Misuse = bad_time | ended | abandoned

pub Misuse is Shown {
  fn text(self) -> Text {
    match self {
      :bad_time => "the time to advance to must be between the run's present time and its end"
      :ended => "the run has ended, so it can't be changed"
      :abandoned => "the run can't go on after an exception"
    }
  }
}

// The present time, and the stride that has taken the run beyond it.
data Ahead { time: F64, stride: Stride }

pub type OpenRun {
  run: Run,
  ahead: Ahead? = none,
  // Events at the present time that are still to be handled.
  owed: List<Event> = [],
  outputs: Outputs,
  final_ending: Ending? = none,
  // Whether one of the simulator's functions has failed.
  is_abandoned: Bool = false,
}
  claim if @ahead is some(ahead) {
    @run.problem.start <= ahead.time < @run.time
      and @run.has_taken(ahead.stride)
      and @owed.is_empty()
      and @final_ending is none
  }

  claim is_moment(@owed, @run.time) and @run.problem.allows_rounds(@owed)
  claim @final_ending != :waiting and @final_ending != :stopped
  claim if @final_ending == :finished { @run.time == @run.problem.end }

fn OpenRun.time(self) -> F64 { @ahead?.time else @run.time }

// The events that have been found beyond the present time.
spec fn OpenRun.coming(self) -> [Event] {
  if @ahead is some(ahead) and ahead.stride.events is some(events) { events } else { [] }
}

// Whether each event that was owed or coming is among these, or is still coming.
spec fn OpenRun.has_kept(self, earlier: OpenRun, events: [Event]) -> Bool {
  (every event in earlier.owed { events.has(event) })
    and every event in earlier.coming() { events.has(event) or @coming().has(event) }
}

// Whether an event is owed, or could be for a jump that an owed event's handler makes.
spec fn OpenRun.may_begin_with(self, event: Event) -> Bool {
  @owed.has(event) or (@run.problem.may_jump(event) and not @owed.is_empty())
}

export fn OpenRun.new(problem: Problem, output_times: [F64]) -> OpenRun fails Refusal {
  claim succeeds == is_valid(problem, output_times)

  problem.check()
  problem.check_output_times(output_times)
  OpenRun { run: Run.new(problem), outputs: Outputs.new(output_times) }
}

// Handles the events up to and including a time, unless the run stops or ends first.
export fn OpenRun.advance(
  edit self,
  until: F64,
  rates: Rates,
  measure: Measure,
  handler: Handler,
) -> Solution fails Misuse | Canceled {
  spec began = old @time()

  // It's refused just if the time is bad or a function has failed, and that changes nothing.
  claim (fails Misuse(_)) == (old @is_abandoned or not (began <= until <= old @run.problem.end))
  claim if fails Misuse(_) { identical(self, old self) }
  claim if fails Canceled {} { @is_abandoned }

  // It never goes back, or beyond its time, and it's only waiting if it got there.
  claim if succeeds { began <= result.time <= until and result.time == @time() }
  claim if succeeds and result.ending is :waiting { result.time == until }
  claim if succeeds and result.ending is :finished { result.time == @run.problem.end }

  // The handler is called in strict order, and never after a stop. The log is just those calls.
  claim before call_handler(event, _, _) { may_handle(event) and event.time <= until }
  claim if succeeds {
    match_the_calls(result.events) and is_in_order(result.events)
  }

  // Only jumps have rounds of their own.
  claim if succeeds { @run.problem.allows_rounds(result.events) }

  // Only an event that was owed, or a jump's, can be from the time that an earlier advance reached.
  claim if succeeds {
    every event in result.events {
      event.time <= result.time
        and (began < event.time or (old @owed).has(event) or @run.problem.may_jump(event))
    }
  }

  // No event is dropped. Those that a stop skips are owed.
  claim if succeeds { @has_kept(old self, result.events + result.skipped) }
  claim if succeeds {
    has_every_event_found(result.events + result.skipped + @coming())
  }

  claim if succeeds {
    identical(@owed, if result.ending is :stopped { result.skipped } else { [] })
  }

  claim if succeeds {
    every event in @coming() { until < event.time }
  }

  // The next output times get one value each, as far as it got, unless they wait for owed events.
  claim if succeeds {
    (times, done) = (@outputs.times, @outputs.done)
    result.values.size == done - old @outputs.done
      and (every i in old @outputs.done..done { times[i] <= result.time })
      and (done == times.size or not (times[done] <= result.time) or not @owed.is_empty())
  }

  // Every ending but a stop is final.
  claim if succeeds and result.ending is not :waiting | :stopped {
    identical(@final_ending, some(result.ending))
  }

  claim if succeeds and old @final_ending is some(ending) {
    identical(result.ending, ending) and result.time == began and result.events.is_empty()
  }

  claim before call_rates(_, _, _, _) { old @final_ending is none }
  claim before call_handler(_, _, _) { old @final_ending is none }

  if @is_abandoned { fail Misuse.abandoned }
  if not (@time() <= until <= @run.problem.end) { fail Misuse.bad_time }

  {
    // If events are owed, their handlers may yet undo a change's jumps.
    if @ahead is none and @owed.is_empty() and @final_ending is none {
      @owed = @run.jumps(:changes, rates, measure)
    }

    @carry_on(until, rates, measure, handler, is_last: false)
  } catch canceled {
    @is_abandoned = true
    fail canceled
  }
}

// Makes a change at the present time. It's no event, but the rules for a handler's jumps apply. The
// next advance finds those of marked watches.
export fn OpenRun.change(edit self, rates: Rates, measure: Measure, change: Change)
    fails Misuse | Canceled {
  // It's refused just if the run has ended or a function has failed, and that changes nothing.
  claim (fails Misuse(_)) == (old @is_abandoned or old @final_ending is not none)
  claim if fails Misuse(_) { identical(self, old self) }
  claim if fails Canceled {} { @is_abandoned }

  // It takes no time and handles no event. What was owed still is, and what was coming isn't.
  claim call_handler never called
  claim if succeeds { @time() == old @time() and @coming().is_empty() }
  claim if succeeds {
    every event in old @owed { @owed.has(event) }
  }

  claim if succeeds { is_finite(@run.state) or @final_ending == :rates_not_finite }

  if @is_abandoned { fail Misuse.abandoned }
  if @final_ending is not none { fail Misuse.ended }

  {
    @pause(rates, measure)
    @run.change(@owed, measure, change)
  } catch canceled {
    @is_abandoned = true
    fail canceled
  }

  if not @run.state.all(x => x.is_finite()) { @final_ending = :rates_not_finite }
}

// Pauses the run at the present time, as it does for events.
fn OpenRun.pause(edit self, rates: Rates, measure: Measure) fails Canceled {
  if @ahead.take() is some(ahead) {
    @owed = @run.rewind(ahead.stride, ahead.time, rates, measure)
    if @run.broken_watch() is some(watch) { @final_ending = :watch_not_finite(watch) }
  } else if @run.problem.start < @run.time {
    @run.note_turns(rates, measure)
  } else {
    @run.start_marks(rates, measure)
  }
}

// If no other advance will follow, an output has no reason to wait for skipped events.
pub fn OpenRun.carry_on(
  edit self,
  until: F64,
  rates: Rates,
  measure: Measure,
  handler: Handler,
  is_last: Bool,
) -> Solution fails Canceled {
  proved require @time() <= until <= @run.problem.end

  var log = EventLog.new(), values = List<List<F64>>()
  ending = @final_ending
    else (@follow(until, edit log, edit values, rates, measure, handler) catch Ending(early) {
      early
    })

  // A change that ended the run may have left events owed.
  skipped = if @final_ending is none { log.skipped } else { copy @owed }
  @owed = if ending is :stopped { skipped } else { [] }
  if ending is not :waiting | :stopped { @final_ending = ending }

  time = @time()
  state = if @ahead is some(ahead) { ahead.stride.step.state_at(time) } else { @run.state }
  if is_last or @owed.is_empty() { @outputs.record_last(time, edit values, state) }
  Solution {
    ending,
    time,
    state,
    values,
    events: log.handled,
    skipped,
    step_count: @run.step_count,
  }
}

// Takes strides until one passes a time. Fails with an Ending if the run stops or can't go on.
fn OpenRun.follow(
  edit self,
  until: F64,
  edit log: EventLog,
  edit values: List<List<F64>>,
  rates: Rates,
  measure: Measure,
  handler: Handler,
) -> Ending {
  proved require @time() <= until <= @run.problem.end and @final_ending is none
  proved require log.handled.is_empty() and log.skipped.is_empty() and values.is_empty()
  spec began = old @time()
  spec done = old @outputs.done

  claim identical(@run.problem, old @run.problem) and identical(@outputs.times, old @outputs.times)
  claim @final_ending is none and @is_abandoned == old @is_abandoned
  claim began <= @time() <= until
  claim if succeeds and @ahead is none { result is :finished and @time() == @run.problem.end }
  claim if @ahead is not none { succeeds and result is :waiting and @time() == until }
  claim never fails Ending.finished
  claim never fails Ending.waiting

  claim before call_handler(event, _, _) { may_handle(event) and event.time <= until }
  claim fails Canceled {} or match_the_calls(log.handled)
  claim every event in log.handled {
    event.time <= @time() and (began < event.time or (old self).may_begin_with(event))
  }

  claim @run.problem.allows_rounds(log.handled + log.skipped)

  claim fails Canceled {} or @has_kept(old self, log.handled + log.skipped)
  claim fails Canceled {} or has_every_event_found(log.handled + log.skipped + @coming())

  claim log.skipped.is_empty() or was_told_to_stop()
  claim is_moment(log.skipped, @run.time)
  claim if fails Ending.stopped { was_told_to_stop() }
  claim not was_told_to_stop()
    or fails Ending.stopped
    or fails Ending.rates_not_finite
    or (fails Canceled {} and @run.problem.has_marks())

  claim if @ahead is none {
    is_finite(@run.state) or fails Ending.rates_not_finite or fails Canceled {}
  }

  claim values.size == @outputs.done - done and every value in values { is_finite(value) }
  claim every i in done..@outputs.done { @outputs.times[i] <= @time() }

  // A stop or a change leaves its moment unfinished, even if no event is owed.
  if @ahead is none {
    owed = replace(edit @owed, [])
    if not owed.is_empty() { @run.reopen_moment(rates, measure) }
    @run.handle(owed, edit log, rates, measure, handler)
  }

  while @ahead is not none or @run.time < @run.problem.end {
    invariant identical(@run.problem, old @run.problem)
      and identical(@outputs.times, old @outputs.times)
    invariant @owed.is_empty() and @final_ending is none and @is_abandoned == old @is_abandoned
    invariant began <= @time() <= until

    // A state that isn't finite ends the run.
    invariant if @ahead is none { is_finite(@run.state) }

    invariant match_the_calls(log.handled)
    invariant every event in log.handled {
      event.time <= @time() and (began < event.time or (old self).may_begin_with(event))
    }

    invariant @run.problem.allows_rounds(log.handled)

    invariant @has_kept(old self, log.handled) and has_every_event_found(log.handled)
    invariant log.skipped.is_empty() and not was_told_to_stop()

    // The run never goes back, so each value stays within it.
    invariant values.size == @outputs.done - done and every value in values { is_finite(value) }
    invariant every i in done..@outputs.done { @outputs.times[i] <= @time() }

    stride = if @ahead.take() is some(ahead) {
      ahead.stride
    } else {
      @run.take_stride(until, rates, measure)
    }

    @outputs.record_before(min(@run.time, until), edit values, time => stride.step.state_at(time))
    if @run.time > until {
      @ahead = Ahead { time: until, stride }
      return :waiting
    }

    if stride.events is some(events) { @run.handle(events, edit log, rates, measure, handler) }
  }

  :finished
}
