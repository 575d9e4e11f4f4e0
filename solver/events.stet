// Hands events to the simulator's handler in order, and keeps the log of them.

import ./model { Canceled }
import ./watch { Direction }

pub data Event {
  time: F64,
  // It's 0 for a crossing. The events of the jumps that one round leaves are the next round.
  round: Size = 0,
  // The watch's position in the problem's list, and its priority.
  watch: Int,
  priority: Int,
  direction: Direction,
}

pub type Reply = proceed | stop

// Is given an event and the state at its time, which it may change.
pub type Handler = fn(Event, edit [F64]) -> Reply fails Canceled

// The order of events: by time, round and higher priority, and then by the order of their watches.
pub spec fn precedes(a: Event, b: Event) -> Bool {
  a.time < b.time
    or (a.time == b.time and a.round < b.round)
    or (a.time == b.time
      and a.round == b.round
      and (a.priority > b.priority or (a.priority == b.priority and a.watch < b.watch)))
}

pub spec fn is_in_order(events: [Event]) -> Bool {
  every i in 1..events.size { precedes(events[i - 1], events[i]) }
}

pub spec fn is_at(events: [Event], time: F64) -> Bool {
  every event in events { event.time == time }
}

// Events at one time and of one round, each from a different watch.
pub spec fn is_moment(events: [Event], time: F64) -> Bool {
  is_at(events, time) and every i in 0..events.size {
    every j in 0..i {
      events[i].watch != events[j].watch and events[i].round == events[j].round
    }
  }
}

pub spec fn are_crossings(events: [Event]) -> Bool {
  every event in events { event.round == 0 }
}

// Whether an event is from before a round of events at a time.
pub spec fn is_before(earlier: Event, time: F64, events: [Event]) -> Bool {
  earlier.time < time
    or (earlier.time == time and every event in events { earlier.round < event.round })
}

pub type EventLog {
  pub readonly handled: List<Event> = [],
  // Events that were still waiting their turn when a handler stopped the run.
  pub readonly skipped: List<Event> = [],
}
  claim is_in_order(@handled)

pub fn EventLog.new() -> EventLog { EventLog {} }

// Whether there are as many of these events as calls of the handler, and each call's is among them.
pub spec fn match_the_calls(events: [Event]) -> Bool {
  call_handler.calls.size == events.size
    and every call_handler(event, _, _) returned _ { events.has(event) }
}

// Whether each call of the handler so far was for an earlier event, and let the run go on.
pub spec fn may_handle(event: Event) -> Bool {
  every call_handler(earlier, _, _) returned reply {
    precedes(earlier, event) and reply is :proceed
  }
}

pub spec fn was_told_to_stop() -> Bool { call_handler returned :stop }

// Handles the events of one moment. Each handler sees the state that the one before it left, and so
// does `between`.
pub fn EventLog.handle(
  edit self,
  time: F64,
  events: [Event],
  edit state: [F64],
  handler: Handler,
  between: fn([F64]) fails Canceled,
) -> Reply {
  proved require is_moment(events, time)
  proved require every event in @handled { is_before(event, time, events) }

  spec first = (old @handled).size

  // The handler is only called for these events, in strict order, so never twice for one.
  claim before call_handler(event, _, _) { events.has(event) and may_handle(event) }

  // Each event is handled and logged, unless a stop comes before its turn.
  claim if succeeds { match_the_calls(@handled[first..]) }
  claim first <= @handled.size and identical(@handled[..first], old @handled)
  claim if succeeds and result is :proceed { is_permutation(@handled[first..], events) }
  claim if succeeds and result is :stop { is_permutation(@handled[first..] + @skipped, events) }
  claim if succeeds { (result is :stop) == (call_handler returned :stop) }
  claim if fails { not was_told_to_stop() }
  claim if fails or result is :proceed { identical(@skipped, old @skipped) }
  claim identical(@skipped, old @skipped) or is_moment(@skipped, time)
  claim every event in @handled[first..] { events.has(event) }
  claim every event in @handled { event.time <= time }
  claim first <= @handled.size and is_at(@handled[first..], time)

  queue = by_priority(events)
  for turn, event in queue {
    invariant call_handler.calls.size == turn
    invariant every call_handler(earlier, _, _) returned reply {
      queue[..turn].has(earlier) and reply is :proceed
    }

    if turn > 0 { between(state) }
    reply = call_handler(event, edit state, handler)
    @handled.push(event)
    if reply is :stop {
      @skipped = queue[turn + 1..]
      return :stop
    }
  }

  :proceed
}

// Sets aside the next round, when the last one's final handler has stopped the run.
pub fn EventLog.skip(edit self, events: [Event]) { @skipped = by_priority(events) }

// Puts the events of one moment in order.
pub fn by_priority(events: [Event]) -> List<Event> {
  claim is_permutation(result, events)
  claim every time: F64 {
    if is_moment(events, time) { is_moment(result, time) and is_in_order(result) }
  }

  var queue = copy events
  queue.sort_with(
    (a, b) => a.priority > b.priority or (a.priority == b.priority and a.watch < b.watch)
  )

  queue
}

// A claim can't name a closure's calls, so they all go through here.
pub fn call_handler(event: Event, edit state: [F64], handler: Handler) -> Reply {
  handler(event, edit state)
}
