// A room whose heater is switched a degree to each side of a dial.

import ../../solver/events { Event, Reply }

// The state is a room's temperature, its rate and the dial. A third watch is a timer.
pub fn room(_time: F64, state: [F64], edit rates: [F64]) { rates.copy_from([state[1], 0.0, 0.0]) }

pub fn set_points(time: F64, state: [F64], edit values: [F64]) {
  values[0] = state[0] - (state[2] + 1.0)
  values[1] = state[0] - (state[2] - 1.0)
  if values.size > 2 { values[2] = time - 0.5 }
}

pub fn switch_heater(event: Event, edit state: [F64]) -> Reply {
  match event.watch {
    0 => state[1] = -1.0
    1 => state[1] = 1.0
    else => state[2] = 17.0
  }

  :proceed
}
