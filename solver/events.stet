// Hands events to the simulator's handler in order, and keeps the log of them.

import ./model { Canceled }
import ./watch { Direction }

pub data Event {
  time: F64,
  // The watch's position in the problem's list, and its priority.
  watch: Int,
  priority: Int,
  direction: Direction,
}

pub type Reply = proceed | stop

// Is given an event and the state at its time, which it may change.
pub type Handler = fn(Event, edit [F64]) -> Reply fails Canceled

// The order of events: by time, then by higher priority, and then by the order of their watches.
pub spec fn precedes(a: Event, b: Event) -> Bool {
  a.time < b.time
    or (a.time == b.time
      and (a.priority > b.priority or (a.priority == b.priority and a.watch < b.watch)))
}

pub type EventLog {
  pub readonly handled: List<Event> = [],
  // Events that were still waiting their turn when a handler stopped the run.
  pub readonly skipped: List<Event> = [],
}

pub fn EventLog.new() -> EventLog { EventLog {} }

// Handles the events of one moment. Each handler sees the state that the one before it left.
pub fn EventLog.handle(edit self, events: [Event], edit state: [F64], handler: Handler) -> Reply {
  var queue = copy events
  queue.sort_with(
    (a, b) => a.priority > b.priority or (a.priority == b.priority and a.watch < b.watch)
  )

  for turn, event in queue {
    reply = handler(event, edit state)
    @handled.push(event)
    if reply is :stop {
      @skipped = queue[turn + 1..]
      return :stop
    }
  }

  :proceed
}
