// Carries a problem from its start to its ending. Nothing here or below is given the output times,
// which is why they can't change the steps.

import ./ending { Ending }
import ./events { Event, EventLog, Handler, is_moment }
import ./lookout { Lookout }
import ./model { Measure, Rates }
import ./problem { Problem }
import ./step { Point, Step }
import ./stepper { Stepper }

// Is shown each step, and the time up to which the run followed it.
pub type Observer = fn(Step, F64)

pub type Run {
  problem: Problem,
  lookout: Lookout,
  // How far the run has come.
  pub readonly time: F64,
  pub readonly state: List<F64>,
  pub readonly log: EventLog,
  pub readonly step_count: Int = 0,
}

pub fn Run.new(problem: Problem) -> Run {
  Run {
    problem,
    lookout: Lookout.new(problem),
    time: problem.start,
    state: problem.state,
    log: EventLog.new(),
  }
}

// Runs to the end, or else fails with the Ending that came first.
pub fn Run.finish(edit self, rates: Rates, measure: Measure, handler: Handler, observe: Observer) {
  proved require @log.handled.is_empty()

  while @time < @problem.end {
    invariant every event in @log.handled { event.time <= @time }

    events = @advance(rates, measure, observe) else return
    var is_first = true
    reply = @log.handle(@time, events, edit @state, (event, edit state) => {
      if not is_first {
        @lookout.note_turns(Point.new(event.time, state, rates), measure)
      }

      is_first = false
      handler(event, edit state)
    })

    // This comes first, since a stopped or finished run passes for an answer.
    if not @state.all(x => x.is_finite()) { fail Ending.rates_not_finite }
    if reply is :stop { fail Ending.stopped }
    if @lookout.crowding.pile_up is some(pile_up) { fail Ending.piled_up(pile_up) }

    // At any other time, the watches are checked as the run resumes.
    if @time == @problem.end { _ = @lookout.finite_sample(@time, @state, measure) }
  }
}

// Takes steps until the next events and returns them, or until the end. It starts afresh, since a
// handler may have changed the simulator's physics even if it left the state alone.
fn Run.advance(edit self, rates: Rates, measure: Measure, observe: Observer) -> List<Event>? {
  proved require @time < @problem.end
  claim if succeeds and result is some(events) { @time > old @time and is_moment(events, @time) }

  from = Point.new(@time, @state, rates)
  var stepper = Stepper.new(from, @problem.end, @problem.options, rates)
  @lookout.resume(from, measure)

  while @time < @problem.end {
    invariant @lookout.latest.time >= old @time

    step = stepper.next(@lookout.limit_step(stepper.length), rates)
    pause = @lookout.scan(step, measure)
    @step_count += 1
    @time = pause else step.end.time
    @state = step.state_at(@time)
    observe(step, @time)
    if pause is not none {
      @lookout.note_arrival(Point.new(@time, @state, rates), measure)
      return @lookout.events()
    }
  }

  none
}
