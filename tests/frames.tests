// Runs that are kept open, and advanced a frame at a time.

import ../motion { Solution, solve }
import ../solver/model { Canceled }
import ../solver/open_run { Misuse, OpenRun }
import ../solver/problem { Refusal }
import ./helpers/expectations { watches_of }
import ./helpers/models {
  bounce, carry_on, free_fall, half_second_timer, position, rise, spring, standstill,
  two_close_levels,
}
import ./helpers/open_runs { advance_idly, frame, joined }
import ./helpers/problems { close_levels_problem, grid, watched }

test "a ball that's run by frames bounces and piles up as in a single run" {
  problem = watched(10.0, [1.0, 0.0], [:barrier])
  times = grid(10.0, 70)
  var run = OpenRun.new(problem, times)
  var whole = run.advance(0.0, free_fall, position, bounce)
  for number in 1..=244 {
    latest = run.advance(frame(number), free_fall, position, bounce)
    whole = joined(whole, latest)
    if number <= 27 { expect latest.events.is_empty() }
    if number == 28 {
      expect latest.events.size == 1 and latest.events[0].time.is_near(0.451524, 1e-6)
    }

    if number == 30 { expect latest.state[0].is_near(0.1603, 1e-4) }
    if number < 244 {
      expect latest.ending == :waiting and latest.time == frame(number)
    }
  }

  expect whole.ending is :piled_up(pile_up) and pile_up.watch == 0
  expect whole.time.is_near(4.0637, 1e-4)
  expect whole == solve(problem, times, free_fall, position, bounce)
  expect advance_idly(edit run, frame(245)) == Solution { ..whole, values: [], events: [] }
}

test "an event at the end of a frame is in that frame alone" {
  var run = OpenRun.new(watched(each(10.0, 1e300), [], [:rising]), [])
  for number in 1..=60 {
    latest = run.advance(frame(number), standstill, half_second_timer, carry_on)
    expect latest.events.map(event => event.time) == if number == 30 { [0.5] } else { [] }
    expect advance_idly(edit run, frame(number)) == Solution { ..latest, events: [] }
  }
}

test "a tie window holds an event over the end of a frame" {
  var run = OpenRun.new(close_levels_problem(), [])
  expect run.advance(0.5, rise, two_close_levels, carry_on).events.is_empty()

  latest = run.advance(0.9, rise, two_close_levels, carry_on)
  expect watches_of(latest) == [0, 1]
  for event in latest.events { expect event.time.is_near(0.5001, 1e-12) }
}

test "an ending comes in the frame that reaches its time" {
  var run = OpenRun.new(watched(10.0, [0.0], [:rising]), [])
  for number in 1..=30 {
    latest = run.advance(frame(number), rise, (time, _, edit values) => {
      values.fill(if time < 0.5 { -1.0 } else { F64.nan() })
    }, carry_on)

    expect latest.time == frame(number)
    expect latest.ending == if number < 30 { :waiting } else { :watch_not_finite(0) }
  }
}

test "a run that has no length finishes at its first advance" {
  var run = OpenRun.new(watched(0.0, [3.0], [:rising]), [0.0])
  latest = advance_idly(edit run, 0.0)
  expect latest.ending == :finished and latest.values == [[3.0]]
}

test "a bad problem is refused on opening" {
  expect OpenRun.new(watched(-1.0, [], []), []) fails Refusal.bad_span
  expect OpenRun.new(watched(1.0, [], []), [2.0]) fails Refusal.bad_output_time(0)
}

test "a bad time is refused, and leaves the run as it was" {
  problem = watched(10.0, [1.0, 0.0], [:either])
  var run = OpenRun.new(problem, [])
  first = run.advance(0.9, spring, position, carry_on)
  expect advance_idly(edit run, each(0.8, F64.nan(), 11.0)) fails Misuse.bad_time

  rest = run.advance(10.0, spring, position, carry_on)
  expect joined(first, rest) == solve(problem, [], spring, position, carry_on)
}

test "a run is abandoned once one of its functions fails" {
  var run = OpenRun.new(watched(10.0, [1.0, 0.0], [:either]), [])
  expect run.advance(2.0, spring, position, (_, edit _state) => fail Canceled {}) fails Canceled {}
  expect advance_idly(edit run, 3.0) fails Misuse.abandoned
}
