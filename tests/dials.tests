// Marked watches, which have events when changes make them jump.

import ../motion { Solution }
import ../solver/events { Reply }
import ../solver/open_run { OpenRun }
import ../solver/problem { Problem }
import ../solver/watch { Direction, Trigger, Watch }
import ./helpers/expectations { expect_events, watches_of }
import ./helpers/heating { room, set_points, switch_heater }
import ./helpers/models { carry_on, jump_across, over_one, rise, standstill, timers_then_parts }
import ./helpers/open_runs { change_nothing, joined }
import ./helpers/problems { marked, unmarked, until_ten }

fn thermostat(dial: F64 = 21.0, counts_jumps: Bool = true) -> OpenRun {
  watches = [Watch { trigger: :rising, counts_jumps }, Watch { trigger: :falling, counts_jumps }]
  OpenRun.new(until_ten([20.0, 1.0, dial], watches), [])
}

fn heat(edit run: OpenRun, until: F64) -> Solution {
  run.advance(until, room, set_points, switch_heater)
}

fn turn_dial(edit run: OpenRun, dial: F64) {
  run.change(room, set_points, (edit state) => { state[2] = dial })
}

fn expect_room(solution: Solution, events: [(Int, Direction, F64)], temperature: F64) {
  expect_events(solution, events)
  expect solution.ending == :waiting and solution.state[0].is_near(temperature, 1e-9)
}

test "a thermostat trips when its dial is turned down" {
  var run = thermostat()
  expect_room(heat(edit run, 0.5), [], 20.5)
  turn_dial(edit run, 17.0)
  expect_room(heat(edit run, 6.0), [(0, :rising, 0.5), (1, :falling, 5.0)], 17.0)
}

test "an unmarked thermostat doesn't trip when its dial is turned down" {
  var run = thermostat(counts_jumps: false)
  _ = heat(edit run, 0.5)
  turn_dial(edit run, 17.0)
  expect_room(heat(edit run, 6.0), [], 26.0)
}

test "an advance to the present time handles a change's jump, and only the first does" {
  var run = thermostat()
  _ = heat(edit run, 0.5)
  turn_dial(edit run, 17.0)
  expect_room(heat(edit run, 0.5), [(0, :rising, 0.5)], 20.5)
  if each(false, true) { turn_dial(edit run, 17.0) }
  expect_room(heat(edit run, 0.5), [], 20.5)
}

test "a change before the first advance can make a jump" {
  var run = thermostat()
  if each(false, true) { _ = heat(edit run, 0.0) }
  turn_dial(edit run, 17.0)
  if each(false, true) { turn_dial(edit run, 17.0) }
  expect_room(heat(edit run, 5.0), [(0, :rising, 0.0), (1, :falling, 4.0)], 17.0)
}

test "a change before the first advance trips a watch that it takes just to zero" {
  var run = thermostat()
  turn_dial(edit run, 19.0)
  expect_room(heat(edit run, 1.0), [(0, :rising, 0.0)], 19.0)
}

test "the start is no jump" {
  var run = thermostat(17.0)
  if each(false, true) { turn_dial(edit run, 17.0) }
  expect_room(heat(edit run, 5.0), [], 25.0)
}

test "a thermostat that starts on its set point trips once, whether it moves off or jumps" {
  var run = thermostat(each(19.0, 19.0 + 4e-15, 19.0 - 4e-15))
  if each(false, true) { _ = heat(edit run, 0.0) }
  if each<F64?>(none, 19.0, 17.0) is some(dial) { turn_dial(edit run, dial) }
  expect_room(heat(edit run, 1.0), [(0, :rising, 0.0)], 19.0)
}

test "a change of a rounding doesn't take a watch off the zero that it starts on" {
  var run = OpenRun.new(until_ten([1.0], [marked(:falling)]), [])
  run.change(rise, over_one, (edit state) => { state[0] -= F64.epsilon() })
  expect run.advance(10.0, rise, over_one, carry_on).events.is_empty()
}

test "a watch that's NaN until a change starts where that leaves it" {
  var run = OpenRun.new(until_ten([-1.0], [marked(:either)]), [])
  run.change(rise, root, (edit state) => { state[0] = 1.0 })
  latest = run.advance(10.0, rise, root, carry_on)
  expect latest.ending == :finished and latest.events.is_empty()
}

fn root(_time: F64, state: [F64], edit values: [F64]) { values.fill(state[0].sqrt()) }

test "a jump that another change undoes is no event" {
  var run = thermostat()
  _ = heat(edit run, 0.5)
  turn_dial(edit run, 17.0)
  turn_dial(edit run, 21.0)
  expect_room(heat(edit run, 3.0), [(0, :rising, 2.0)], 21.0)
}

test "a jump to exactly zero is one event" {
  var run = thermostat()
  _ = heat(edit run, 0.5)
  run.change(room, set_points, (edit state) => { state[0] = 22.0 })
  expect_room(heat(edit run, 2.0), [(0, :rising, 0.5)], 20.5)
}

test "a jump is only an event in a direction that its trigger wants" {
  trigger = each<Trigger>(:rising, :falling, :either)
  var run = OpenRun.new(until_ten([0.0], [marked(trigger)]), [])
  first = run.advance(1.5, rise, over_one, carry_on)
  run.change(rise, over_one, (edit state) => { state[0] = 0.0 })
  expect_events(joined(first, run.advance(3.0, rise, over_one, carry_on)), match trigger {
    :rising => [(0, :rising, 1.0), (0, :rising, 2.5)]
    :falling => [(0, :falling, 1.5)]
    else => [(0, :rising, 1.0), (0, :falling, 1.5), (0, :rising, 2.5)]
  })
}

test "a change in a run that has no length can make a jump, and an output shows its handler" {
  problem = Problem {
    ..until_ten([20.0, 1.0, 21.0], [marked(:rising), unmarked(:rising)]),
    end: 0.0,
  }

  var run = OpenRun.new(problem, [0.0])
  turn_dial(edit run, 17.0)
  latest = heat(edit run, 0.0)
  expect latest.ending == :finished and watches_of(latest) == [0]
  expect latest.values == [[20.0, -1.0, 17.0]]
}

test "a change's jump waits for owed events, whose handlers may undo it" {
  var run =
    OpenRun.new(until_ten([-1.0], [unmarked(:rising), unmarked(:rising), marked(:rising, 1)]), [])
  _ = run.advance(1.0, standstill, timers_then_parts, (_, edit _state) => Reply.stop)
  run.change(standstill, timers_then_parts, (edit state) => { state[0] = 1.0 })
  left = each(-1.0, 2.0)
  latest = run.advance(1.0, standstill, timers_then_parts, (_, edit state) => {
    state[0] = left
    :proceed
  })

  expect watches_of(latest) == if left > 0.0 { [1, 2] } else { [1] }
}

test "a jump that a stop skipped is still owed after a change undoes it" {
  var run = OpenRun.new(until_ten([-1.0], [unmarked(:rising), marked(:either)]), [])
  _ = run.advance(1.0, standstill, timers_then_parts, (_, edit state) => {
    state[0] = 1.0
    :stop
  })

  run.change(standstill, timers_then_parts, (edit state) => { state[0] = -1.0 })
  latest = run.advance(1.0, standstill, timers_then_parts, carry_on)
  expect_events(latest, [(1, :rising, 0.5), (1, :falling, 0.5)])
}

test "a dial can be turned any number of times while the run is paused" {
  var run = thermostat()
  _ = heat(edit run, 0.5)
  for _ in 0..20 {
    turn_dial(edit run, 17.0)
    expect_room(heat(edit run, 0.5), [(0, :rising, 0.5)], 20.5)
    turn_dial(edit run, 25.0)
    expect_room(heat(edit run, 0.5), [(1, :falling, 0.5)], 20.5)
  }
}

test "stops and changes don't hide a pile-up of jumps" {
  var run = OpenRun.new(until_ten([-1.0], [unmarked(:rising), marked(:either)]), [])
  for _ in 0..12 {
    latest = run.advance(1.0, standstill, timers_then_parts, (event, edit state) => {
      _ = jump_across(event, edit state)
      :stop
    })

    expect latest.ending == :stopped and latest.events.size == 1
    change_nothing(edit run, standstill, timers_then_parts)
  }

  last = run.advance(1.0, standstill, timers_then_parts, jump_across)
  expect last.ending is :piled_up(_) and last.events.is_empty() and last.time == 0.5
}

// The state is a temperature, its rate and the dial. The second watch has a set point of its own.
fn dial_and_limit(_time: F64, state: [F64], edit values: [F64]) {
  values.copy_from([state[0] - state[2], state[0] - 21.0])
}

fn advance_and_stop(edit run: OpenRun) -> Solution {
  run.advance(2.0, room, dial_and_limit, (_, edit _state) => Reply.stop)
}

test "a dial can be turned any number of times after a stop has skipped an event" {
  var run = OpenRun.new(until_ten([20.0, 1.0, 21.0], [marked(:either), unmarked(:rising)]), [])
  var whole = advance_and_stop(edit run)
  expect watches_of(whole) == [0] and whole.skipped.size == 1

  var events: List<(Int, Direction, F64)> = [(0, :rising, 1.0), (1, :rising, 1.0)]
  for turn in 0..100 {
    dial = if turn % 2 == 0 { 25.0 } else { 17.0 }
    run.change(room, dial_and_limit, (edit state) => { state[2] = dial })
    whole = joined(whole, advance_and_stop(edit run))
    events.push((0, if dial > 21.0 { :falling } else { :rising }, 1.0))
  }

  while whole.ending is :stopped { whole = joined(whole, advance_and_stop(edit run)) }
  expect_room(whole, events, 22.0)
  expect whole.time == 2.0
}
