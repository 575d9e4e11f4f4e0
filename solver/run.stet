// Carries a problem from its start to its ending. Nothing here or below is given the output times,
// which is why they can't change the steps.

import ./ending { Ending }
import ./events {
  Event, EventLog, Handler, by_priority, are_crossings, call_handler, is_at, is_before, is_moment,
  match_the_calls, may_handle, was_told_to_stop,
}
import ./lookout { Lookout }
import ./model { Canceled, Change, Measure, Rates, is_finite }
import ./pile_up { JumpCrowding, PileUp }
import ./problem { Problem }
import ./step { Point, Step }
import ./stepper { Stepper, meets_tolerance }
import ./watch { Stance }

pub type Run {
  pub readonly problem: Problem,
  lookout: Lookout,
  // There's none at the start, or after a pause for events.
  stepper: Stepper? = none,
  // Where a change has cut a step short, until the run resumes.
  cut: Point? = none,
  // The watches' values before any changes that have been made while events were owed.
  before_changes: List<F64>? = none,
  jump_crowding: JumpCrowding,
  // How far the run has come.
  pub readonly time: F64,
  pub readonly state: List<F64>,
  pub readonly step_count: Int = 0,
}
  claim @problem.start <= @time <= @problem.end and identical(@lookout.end, @problem.end)
  claim if @stepper is some(stepper) {
    stepper.from.time == @time == @lookout.latest.time
      and identical((stepper.end, stepper.options), (@problem.end, @problem.options))
  }

pub fn Run.new(problem: Problem) -> Run {
  proved require problem.start <= problem.end
  claim identical(result.problem, problem) and identical(result.time, problem.start)
  claim identical(result.state, problem.state)

  Run {
    problem,
    lookout: Lookout.new(problem),
    jump_crowding: JumpCrowding.new(problem.least_gap()),
    time: problem.start,
    state: problem.state,
  }
}

pub data Stride {
  step: Step,
  // The events that the run has paused for, if it didn't simply follow the step to its end.
  events: List<Event>?,
  // The lookout as the step began, if the run may have to be rewound.
  lookout: Lookout?,
}

// Whether a stride could be the one that has brought the run to its time.
pub spec fn Run.has_taken(self, stride: Stride) -> Bool {
  (if stride.events is some(events) {
    is_moment(events, @time) and are_crossings(events)
  } else {
    is_finite(@state)
  }) and if stride.lookout is some(lookout) { identical(lookout.end, @problem.end) }
}

// Whether these include each event that the run has paused for so far, and each jump's.
pub spec fn has_every_event_found(events: [Event]) -> Bool {
  has_every_jump_found(events)
    and every Run.take_stride returned stride {
      if stride.events is some(found) {
        every event in found { events.has(event) }
      }
    }
}

spec fn has_every_jump_found(events: [Event]) -> Bool {
  every Run.jumps returned found {
    every event in found { events.has(event) }
  }
}

// Takes one step, as far as its first events. Fails with an Ending if the run can't go on. The end
// of the frame only decides whether to keep what `rewind` needs.
pub fn Run.take_stride(edit self, frame_end: F64, rates: Rates, measure: Measure) -> Stride {
  proved require @time < @problem.end
  claim identical(@problem, old @problem)
  claim if succeeds { @time > old @time } else { identical(@time, old @time) }
  claim if succeeds {
    result.step.start == old @time and meets_tolerance(result.step, @problem.options)
  }

  claim if fails { identical(@state, old @state) }
  claim if succeeds { @has_taken(result) }
  claim never fails Ending.finished
  claim never fails Ending.waiting
  claim never fails Ending.stopped
  claim call_handler never called

  // It starts afresh after a pause, since a handler may have changed the simulator's physics even
  // if it left the state alone.
  var stepper = @stepper.take() else @resume(rates, measure)
  step = stepper.next(@lookout.limit_step(stepper.length), rates)

  // A tie may take the run a little past the end of its step.
  may_pass = frame_end < @problem.end and frame_end < step.end.time + step.length()
  lookout = if may_pass { @lookout.checkpoint() } else { none }
  pause = @lookout.scan(step, measure)
  time = pause else step.end.time
  state = step.state_at(time)
  if pause is none {
    @stepper = stepper
  } else {
    @lookout.note_arrival(Point.new(time, state, rates), measure)
  }

  (@time, @state) = (time, state)
  @step_count += 1
  Stride { step, events: if pause is none { none } else { @lookout.events() }, lookout }
}

fn Run.resume(edit self, rates: Rates, measure: Measure) -> Stepper {
  proved require @stepper is none
  claim @stepper is none
    and identical((@problem, @time, @state), (old @problem, old @time, old @state))
  claim if succeeds {
    result.from.time == @time == @lookout.latest.time
      and identical((result.end, result.options), (@problem.end, @problem.options))
  }

  var from = Point.new(@time, copy @state, rates)
  if @cut.take() is some(cut) { from.carry_remainders(cut) }
  stepper = Stepper.new(from, @problem.end, @problem.options, rates)
  @lookout.resume(from, measure)
  @lookout.check_pace(from, stepper.length, measure)
  @lookout.find_usual_step(length => {
    var trial = copy stepper
    trial.next(length, rates).length()
  })

  stepper
}

// Handles the events that the run has paused for, and then those of the jumps that they make. Fails
// with an Ending if they end it.
pub fn Run.handle(
  edit self,
  events: [Event],
  edit log: EventLog,
  rates: Rates,
  measure: Measure,
  handler: Handler,
) {
  proved require is_moment(events, @time)
  proved require log.skipped.is_empty() and every event in log.handled { event.time < @time }
  claim identical(@problem, old @problem) and identical(@time, old @time)
  claim never fails Ending.finished
  claim never fails Ending.waiting
  claim is_finite(@state) or fails Ending.rates_not_finite or fails Canceled {}

  spec first = (old log.handled).size
  claim before call_handler(event, _, _) { event.time == old @time and may_handle(event) }
  claim first <= log.handled.size and identical(log.handled[..first], old log.handled)
  claim first <= log.handled.size and is_at(log.handled[first..], @time)
  claim fails Canceled {} or match_the_calls(log.handled[first..])
  claim fails Canceled {} or every event in events {
    log.handled.has(event) or (was_told_to_stop() and log.skipped.has(event))
  }

  // These say it again without the calls, so that callers' claims about their results can use it.
  claim fails Canceled {}
    or every event in events { log.handled.has(event) or log.skipped.has(event) }
  claim if succeeds {
    identical(log.skipped, old log.skipped) and every event in events { log.handled.has(event) }
  }

  claim was_told_to_stop() or identical(log.skipped, old log.skipped)
  claim identical(log.skipped, old log.skipped) or is_moment(log.skipped, @time)
  claim every event in log.handled[first..] + log.skipped {
    events.has(event) or (@problem.may_jump(event) and not events.is_empty())
  }

  claim fails Canceled {} or has_every_jump_found(log.handled + log.skipped)
  claim if succeeds { not was_told_to_stop() }
  claim if fails Ending.stopped { was_told_to_stop() }

  // Marked watches are still looked at after a stop, and that may fail.
  claim not was_told_to_stop()
    or fails Ending.stopped
    or fails Ending.rates_not_finite
    or (fails Canceled {} and @problem.has_marks())

  var round = copy events
  loop {
    invariant identical(@problem, old @problem) and identical(@time, old @time)
    invariant first <= log.handled.size and identical(log.handled[..first], old log.handled)
    invariant is_at(log.handled[first..], @time) and match_the_calls(log.handled[first..])
    invariant identical(log.skipped, old log.skipped) and not was_told_to_stop()
    invariant is_moment(round, @time)
      and every event in log.handled { is_before(event, @time, round) }
    invariant every event in events { log.handled.has(event) or round.has(event) }
    invariant has_every_jump_found(log.handled + round)
    invariant every event in log.handled[first..] + round {
      events.has(event) or (@problem.may_jump(event) and not events.is_empty())
    }

    reply = log.handle(@time, round, edit @state, handler, state => {
      @lookout.note_turns(Point.new(@time, state, rates), measure)
    })

    // This comes first, since a stopped or finished run passes for an answer.
    if not @state.all(x => x.is_finite()) { fail Ending.rates_not_finite }

    // A skipped event's handler may yet undo a jump.
    if not log.skipped.is_empty() { fail Ending.stopped }

    round = if round.is_empty() { [] } else { @jumps(:handlers(round[0].round), rates, measure) }
    if reply is :stop {
      log.skip(round)
      fail Ending.stopped
    }

    if round.is_empty() { break }
    @note_turns(rates, measure)
  }

  if @pile_up() is some(pile_up) { fail Ending.piled_up(pile_up) }

  // At any other time, the watches are checked as the run resumes.
  if @problem.start < @time == @problem.end { _ = @lookout.finite_sample(@time, @state, measure) }
}

fn Run.pile_up(self) -> PileUp? { @lookout.crowding.pile_up else @jump_crowding.pile_up }

// What may have made watches jump: changes alone, or the handlers of a round.
pub type Mover = changes | handlers(Size)

// The events of the marked watches that have jumped. There are none once events have piled up.
pub fn Run.jumps(edit self, mover: Mover, rates: Rates, measure: Measure) -> List<Event> {
  claim identical((@problem, @time, @state), (old @problem, old @time, old @state))
  claim succeeds or @problem.has_marks()
  claim if succeeds { is_moment(result, @time) }
  claim if succeeds {
    every event in result {
      @problem.may_jump(event)
        and event.round == (if mover is :handlers(last) { last + 1 } else { 1 })
    }
  }

  if not @problem.has_marks() or @pile_up() is not none { return [] }

  round: Size = if mover is :handlers(last) { last + 1 } else { 1 }
  events = @lookout.jumps(Point.new(@time, @state, rates), round, measure)
  if mover is :changes and not events.is_empty() { @jump_crowding.start_afresh() }
  for event in events { @jump_crowding.note(event.watch, event.time) }
  events
}

// Looks at the marked watches before a change at the start, so that its jumps can be told.
pub fn Run.start_marks(edit self, rates: Rates, measure: Measure) {
  if @problem.has_marks() {
    @lookout.start_marks(Point.new(@time, @state, rates), measure)
  }
}

// Looks at the watches before a moment that was interrupted goes on, as between two handlers.
pub fn Run.note_turns(edit self, rates: Rates, measure: Measure) {
  @lookout.note_turns(Point.new(@time, @state, rates), measure)
}

// Forgets the part of the latest stride that's after a time, and pauses there. Returns the events
// of any crossings that have happened by then.
pub fn Run.rewind(
  edit self,
  take stride: Stride,
  time: F64,
  rates: Rates,
  measure: Measure,
) -> List<Event> {
  proved require @problem.start <= time < @time and @has_taken(stride)
  claim identical(@problem, old @problem)
  claim if succeeds {
    @time == time and is_moment(result, time) and are_crossings(result)
  }

  lookout = take stride.lookout else panic("a stride that passes its frame keeps its lookout")
  (@stepper, @time, @state) = (none, time, stride.step.state_at(time))
  @lookout.rewind(lookout, stride.step, time, measure)
  point = Point.new(time, @state, rates)
  @lookout.note_arrival(point, measure)
  @cut = Point { ..point, remainders: stride.step.remainders_at(time) }
  by_priority(@lookout.events())
}

// The first watch that wasn't finite as the run paused.
pub fn Run.broken_watch(self) -> Int? { @lookout.latest.values.find_where(value => value.is_nan()) }

// Lets the simulator make a change during a pause, at which these events are owed.
pub fn Run.change(edit self, owed: [Event], measure: Measure, change: Change) {
  if not owed.is_empty() and @problem.has_marks() and @before_changes is none {
    @before_changes = @lookout.sample(@time, @state, measure).values
  }

  change(edit @state)
}

// Goes back to a moment whose events are still owed. Any changes' jumps are only found later, along
// with those of its handlers, but they start the count of jumps afresh now. `Track.jump` can't tell
// them apart, since it goes by the side from before this round. So this compares signs.
pub fn Run.reopen_moment(edit self, rates: Rates, measure: Measure) {
  if @before_changes.take() is some(before) {
    for i, value in @lookout.sample(@time, @state, measure).values {
      watch = @problem.watches[i]
      if watch.counts_jumps and watch.trigger.event(Stance.of(before[i]), value) is not none {
        @jump_crowding.start_afresh()
      }
    }
  }

  @note_turns(rates, measure)
}
