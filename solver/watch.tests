const band = Band.new(0.0, 1e-9)

// The directions of the events that a watch has as it takes these values.
fn events_along(trigger: Trigger, start: Stance, values: [F64]) -> List<Direction> {
  var stance = start, events = List<Direction>()
  for value in values {
    if trigger.event(stance, value) is some(direction) { events.push(direction) }
    stance = stance.after(value)
  }

  events
}

test events_along {
  :rising, :above, [2.0, -1.0, -2.0, 1.0]  => [:rising]
  :falling, :above, [2.0, -1.0, -2.0, 1.0] => [:falling]
  :either, :above, [2.0, -1.0, -2.0, 1.0]  => [:falling, :rising]
  :impact, :above, [2.0, -1.0, -2.0, 1.0]  => [:falling, :rising]
  :falling, :above, [0.0]                  => [:falling]
}

test "leaving zero is an event, but lifting off isn't an impact" {
  expect events_along(:rising, :on_zero, [0.0, 1.0]) == [:rising]
  expect events_along(:falling, :on_zero, [0.0, 1.0]).is_empty()
  expect events_along(:impact, :on_zero, [0.0, 1.0]).is_empty()
  expect events_along(:impact, :on_zero, [0.0, -1.0]) == [:falling]
}

test "noise around a crossing doesn't repeat it" {
  trigger = each(Trigger.rising, :falling, :either, :impact)
  expect events_along(trigger, :passing(:falling, band), [1e-10, -1e-10, 0.0, -1.0]).is_empty()
}

test "turning back is an event for a switch, but not for an impact" {
  expect events_along(:either, :held(:falling, band), [1.0]) == [:rising]
  expect events_along(:impact, :held(:falling, band), [1.0]).is_empty()
  expect events_along(:impact, :passing(:falling, band), [1.0]).is_empty()
}

test "a rebound that's too small to see still ends in an event" {
  trigger = each(Trigger.falling, :either, :impact)
  expect events_along(trigger, :held(:falling, band), [0.0, -1.0]) == [:falling]
}
