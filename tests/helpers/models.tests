// Small rates, watches and handlers.

import ../../solver/events { Event, Reply }

// The state is a position and a velocity. From [1, 0], the position is cos t.
pub fn spring(_time: F64, state: [F64], edit rates: [F64]) {
  rates[0] = state[1]
  rates[1] = -state[0]
}

pub const gravity = 9.81

// The state is a height and a velocity.
pub fn free_fall(_time: F64, state: [F64], edit rates: [F64]) {
  rates[0] = state[1]
  rates[1] = -gravity
}

// Nothing changes, so the steps grow as fast as they can.
pub fn standstill(_time: F64, _state: [F64], edit rates: [F64]) { rates.fill(0.0) }

pub fn rise(_time: F64, _state: [F64], edit rates: [F64]) { rates.fill(1.0) }

// The state is each part's position and then its velocity, which doesn't change.
pub fn coast(_time: F64, state: [F64], edit rates: [F64]) {
  for i, edit rate in rates {
    rate = if i % 2 == 0 { state[i + 1] } else { 0.0 }
  }
}

// Every watch is the first part of the state.
pub fn position(_time: F64, state: [F64], edit values: [F64]) { values.fill(state[0]) }

pub fn over_one(_time: F64, state: [F64], edit values: [F64]) { values.fill(state[0] - 1.0) }

pub fn two_close_levels(_time: F64, state: [F64], edit values: [F64]) {
  values.copy_from([state[0] - 0.4999, state[0] - 0.5001])
}

pub fn half_second_timer(time: F64, _state: [F64], edit values: [F64]) { values.fill(time - 0.5) }

// The last watches are the parts of the state, and any before those are half-second timers.
pub fn timers_then_parts(time: F64, state: [F64], edit values: [F64]) {
  timers = values.size - state.size
  half_second_timer(time, state, edit values[..timers])
  values[timers..].copy_from(state)
}

pub fn carry_on(_event: Event, edit _state: [F64]) -> Reply { :proceed }

pub fn bounce(_event: Event, edit state: [F64]) -> Reply {
  state[1] *= -0.8
  :proceed
}

pub fn reverse_speed(_event: Event, edit state: [F64]) -> Reply {
  state[1] *= -1.0
  :proceed
}

pub fn jump_across(_event: Event, edit state: [F64]) -> Reply {
  state[0] *= -1.0
  :proceed
}
