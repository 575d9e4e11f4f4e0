// Changes that are made to an open run between its frames.

import ../solver/model { Canceled }
import ../solver/open_run { Misuse, OpenRun }
import ../solver/watch { Trigger }
import ./helpers/expectations { watches_of }
import ./helpers/models {
  bounce, carry_on, coast, free_fall, half_second_timer, over_one, position, reverse_speed, rise,
  spring, standstill, two_close_levels,
}
import ./helpers/open_runs { advance_idly, change_nothing, frame, stop_or_empty, tank }
import ./helpers/problems { close_levels_problem, watched }

test "a change that does nothing doesn't put off a ball's pile-up" {
  var run = OpenRun.new(watched(10.0, [1.0, 0.0], [:barrier]), [])
  for number in 1..244 {
    expect run.advance(frame(number), free_fall, position, bounce).ending == :waiting
    change_nothing(edit run, free_fall, position)
  }

  last = run.advance(frame(244), free_fall, position, bounce)
  expect last.ending is :piled_up(_) and last.time.is_near(4.0637, 1e-4) and last.step_count < 1000
  expect change_nothing(edit run, free_fall, position) fails Misuse.ended
}

test "a change at an event's time doesn't repeat it" {
  trigger = each<Trigger>(:rising, :either, :impact)
  var run = OpenRun.new(watched(each(10.0, 1e300), [], [trigger]), [])
  for number in 1..=60 {
    latest = run.advance(frame(number), standstill, half_second_timer, carry_on)
    expect latest.events.map(event => event.time) == if number == 30 { [0.5] } else { [] }
    change_nothing(edit run, standstill, half_second_timer)
    expect run.advance(frame(number), standstill, half_second_timer, carry_on).events.is_empty()
    change_nothing(edit run, standstill, half_second_timer)
  }
}

test "a change forgets the event that was coming" {
  var run = OpenRun.new(watched(10.0, [0.0], [:rising]), [1.0]), speed = 1.0
  _ = run.advance(0.9, (_, _, edit rates) => rates.fill(speed), over_one, carry_on)
  expect advance_idly(edit run, each(0.8, F64.nan(), 11.0)) fails Misuse.bad_time

  run.change(rise, over_one, (edit _state) => { speed = -1.0 })
  back = run.advance(2.0, (_, _, edit rates) => rates.fill(speed), over_one, carry_on)
  expect back.events.is_empty() and back.state[0].is_near(-0.2, 1e-12)
  expect back.values.size == 1 and back.values[0][0].is_near(0.8, 1e-12)

  run.change((_, _, edit rates) => rates.fill(-1.0), over_one, (edit _state) => { speed = 2.0 })
  on = run.advance(3.0, (_, _, edit rates) => rates.fill(speed), over_one, carry_on)
  expect on.events.size == 1 and on.events[0].time.is_near(2.6, 1e-12)
  expect on.state[0].is_near(1.8, 1e-12)
}

test "a part that a change puts inside a barrier is hit as it goes on" {
  var run = OpenRun.new(watched(10.0, [1.0, -1.0], [:barrier]), [])
  _ = run.advance(0.5, coast, position, carry_on)
  run.change(coast, position, (edit state) => { state[0] = -0.2 })
  latest = run.advance(1.0, coast, position, reverse_speed)
  expect latest.events.size == 1 and 0.5 < latest.events[0].time < 0.5 + 1e-12
  expect latest.state[0].is_near(0.3, 1e-12)
}

test "a change's jump across zero is no event, even at the start" {
  var run = OpenRun.new(watched(10.0, [0.0], [:either]), [])
  if each<F64?>(none, 0.0, 0.5) is some(time) { _ = run.advance(time, rise, over_one, carry_on) }
  run.change(rise, over_one, (edit state) => { state[0] += 2.0 })
  latest = run.advance(3.0, rise, over_one, carry_on)
  expect latest.events.is_empty() and latest.state[0].is_near(5.0, 1e-12)
}

test "a crossing that a tie window was holding is still owed" {
  var run = OpenRun.new(close_levels_problem(), [])
  _ = run.advance(0.5, rise, two_close_levels, carry_on)
  run.change(rise, two_close_levels, (edit state) => { state[0] = 0.0 })
  if each(false, true) { change_nothing(edit run, rise, two_close_levels) }

  latest = run.advance(0.9, rise, two_close_levels, carry_on)
  expect watches_of(latest) == [0] and latest.events[0].time == 0.5
  expect latest.state[0].is_near(0.4, 1e-12)
}

test "a brief dip that a tie window was holding is still owed" {
  var run = OpenRun.new(close_levels_problem(), [])
  _ = run.advance(0.5, rise, dip_and_level, carry_on)
  change_nothing(edit run, rise, dip_and_level)
  latest = run.advance(0.9, rise, dip_and_level, carry_on)
  expect watches_of(latest) == [0, 1] and latest.events[0].time == 0.5
}

fn dip_and_level(_time: F64, state: [F64], edit values: [F64]) {
  values.copy_from([1e-9 - (state[0] - 0.4999).abs(), state[0] - 0.5001])
}

test "an event that a stop skipped is still owed, and sees the change" {
  var run = tank()
  stop = run.advance(2.5, rise, over_one, stop_or_empty)
  run.change(rise, over_one, (edit state) => { state[0] = -3.0 })
  latest = run.advance(2.5, rise, over_one, (_, edit state) => {
    state[0] *= 2.0
    :proceed
  })

  expect latest.events == stop.skipped and latest.state[0].is_near(-4.5, 1e-12)
}

fn timer_at_one(time: F64, _state: [F64], edit values: [F64]) { values.fill(time - 1.0) }

test "a change may come before the first advance, and after a stop at the end" {
  var run = OpenRun.new(watched(1.0, [0.0], [:rising]), [0.0, 1.0])
  run.change(rise, timer_at_one, (edit state) => { state[0] = 2.0 })
  stop = run.advance(1.0, rise, timer_at_one, (_, edit _state) => :stop)
  expect stop.ending == :stopped and stop.time == 1.0 and stop.events.size == 1
  expect stop.values.map(value => value[0].round_to(6)) == [2.0, 3.0]

  run.change(rise, timer_at_one, (edit state) => { state[0] = 7.0 })
  last = run.advance(1.0, rise, timer_at_one, (_, edit _state) => :stop)
  expect last.ending == :finished and last.state == [7.0]
  expect last.events.is_empty() and last.values.is_empty()

  expect advance_idly(edit run, 0.5) fails Misuse.bad_time
  expect change_nothing(edit run, rise, timer_at_one) fails Misuse.ended
  expect advance_idly(edit run, 1.0) == last
}

test "a change that leaves a NaN ends the run" {
  var run = OpenRun.new(watched(10.0, [0.0], [:rising]), [])
  _ = run.advance(0.9, rise, over_one, carry_on)
  left = each(F64.nan(), F64.infinity())
  run.change(rise, over_one, (edit state) => { state[0] = left })

  latest = advance_idly(edit run, each(0.9, 2.0))
  expect latest.ending == :rates_not_finite and latest.time == 0.9
  expect latest.state[0].bits() == left.bits()
  expect change_nothing(edit run, rise, over_one) fails Misuse.ended
}

test "a change that ends the run doesn't drop what was owed in silence" {
  var run = tank()
  stop = run.advance(2.5, rise, over_one, stop_or_empty)
  run.change(rise, over_one, (edit state) => { state[0] = F64.nan() })
  expect advance_idly(edit run, 2.5).skipped == stop.skipped
  expect advance_idly(edit run, 2.5).skipped.is_empty()
}

test "a watch that's only NaN at a change's time ends the run there" {
  var run = OpenRun.new(watched(10.0, [0.0], [:rising]), [])
  expect run.advance(0.9, rise, with_a_hole, carry_on).ending == :waiting
  change_nothing(edit run, rise, with_a_hole)
  latest = advance_idly(edit run, 2.0)
  expect latest.ending == :watch_not_finite(0) and latest.time == 0.9
}

fn with_a_hole(time: F64, _state: [F64], edit values: [F64]) {
  values.fill(if time == 0.9 { F64.nan() } else { -1.0 })
}

test "a run is abandoned once a change fails" {
  var run = tank()
  expect run.change(rise, over_one, (edit _state) => fail Canceled {}) fails Canceled {}
  expect change_nothing(edit run, rise, over_one) fails Misuse.abandoned
  expect advance_idly(edit run, 1.0) fails Misuse.abandoned
}

test "a part that moves less than a rounding in each frame still moves" {
  var run = OpenRun.new(watched(10.0, [1e9], []), [])
  for number in 1..600 {
    _ = run.advance(frame(number), creep, position, carry_on)
    change_nothing(edit run, creep, position)
  }

  expect run.advance(10.0, creep, position, carry_on).state == [1e9 + 1e-5]
}

test "advancing to the present time shows the state just as a change left it" {
  var run = OpenRun.new(watched(10.0, [1.0, 0.0], []), [])
  for number in 1..=100 {
    state = run.advance(F64(number) / 10.0 - 0.01, spring, position, carry_on).state
    run.change(spring, position, (edit seen) => { expect seen == state })
    expect run.advance(F64(number) / 10.0 - 0.01, spring, position, carry_on).state == state
  }
}

fn creep(_time: F64, _state: [F64], edit rates: [F64]) { rates.fill(1e-6) }
