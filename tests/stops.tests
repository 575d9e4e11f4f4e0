// Open runs that go on after their handlers have stopped them.

import ../motion { solve }
import ../solver/events { Event, Reply }
import ../solver/open_run { OpenRun }
import ./helpers/expectations { watches_of }
import ./helpers/models { bounce, coast, free_fall, half_second_timer, over_one, position, rise }
import ./helpers/open_runs { advance_idly, joined, stop_or_empty, tank }
import ./helpers/problems { grid, watched }

test "skipped events are handled first, at their own time" {
  var run = tank()
  first = run.advance(2.5, rise, over_one, stop_or_empty)
  expect first.ending == :stopped and watches_of(first) == [0]
  expect first.time.is_near(1.0, 1e-12) and first.state[0].is_near(1.0, 1e-12)
  expect first.skipped.map(event => event.watch) == [1]

  second = run.advance(2.5, rise, over_one, stop_or_empty)
  expect second.ending == :stopped and watches_of(second) == [1, 0]
  expect second.events[..1] == first.skipped and second.time.is_near(2.0, 1e-12)
  expect second.skipped.map(event => event.watch) == [1]

  third = run.advance(2.5, rise, over_one, stop_or_empty)
  expect third.ending == :waiting and third.events == second.skipped and third.skipped.is_empty()
  expect third.time == 2.5 and third.state[0].is_near(0.5, 1e-12)
}

test "an output waits for skipped events, which may stop the run again" {
  var run = OpenRun.new(watched(each(0.5, 1.0), [0.0], [:rising, :rising, :rising]), [0.5])
  for turn in 0..3 {
    latest = run.advance(0.5, rise, half_second_timer, (event, edit state) => {
      state[0] = F64(event.watch)
      :stop
    })

    expect latest.ending == :stopped and watches_of(latest) == [turn]
    expect latest.skipped.size == 2 - turn
    expect latest.values == if turn == 2 { [[2.0]] } else { [] }
  }
}

test "a stop that leaves a NaN is final, and returns what it skipped" {
  var run = OpenRun.new(watched(1.0, [0.0], [:rising, :rising]), [0.5])
  latest = run.advance(1.0, rise, half_second_timer, (_, edit state) => {
    state[0] = F64.nan()
    :stop
  })

  expect latest.ending == :rates_not_finite and latest.skipped.size == 1
  expect latest.values.size == 1 and latest.values[0][0].is_nan()
  later = advance_idly(edit run, 1.0)
  expect later.ending == :rates_not_finite and later.time == 0.5
  expect later.events.is_empty() and later.skipped.is_empty() and later.values.is_empty()
}

test "a stop at every bounce only puts off the pile-up" {
  problem = watched(10.0, [1.0, 0.0], [:barrier])
  var run = OpenRun.new(problem, [])
  var whole = run.advance(0.0, free_fall, position, bounce)
  while whole.ending is :waiting | :stopped {
    whole = joined(whole, run.advance(10.0, free_fall, position, (event, edit state) => {
      _ = bounce(event, edit state)
      :stop
    }))
  }

  expect whole == solve(problem, [], free_fall, position, bounce)
}

// Four balls are in a row between two walls. Whole-number speeds make many of their hits tied.
type Speed = Int where -2 <= it <= 2

fn gaps(_time: F64, state: [F64], edit values: [F64]) {
  places = [0.0, state[0], state[2], state[4], state[6], 5.0]
  for i, edit value in values { value = places[i + 1] - places[i] - 0.5 }
}

fn collide(event: Event, edit state: [F64]) -> Reply {
  match event.watch {
    0 => state[1] = state[1].abs()
    4 => state[7] = -state[7].abs()
    else => state.swap(2 * event.watch - 1, 2 * event.watch + 1)
  }

  :proceed
}

test "no frames or stops change a run" (speeds: [Speed; 4], cuts: List<u8>, stops: u16) {
  state = [0, 1, 2, 3].flat_map(i => [F64(i + 1), F64(speeds[i])])
  problem = watched(2.0, state, [:barrier, :falling, :barrier, :impact, :barrier])
  times = grid(2.0, 16)
  single = solve(problem, times, coast, gaps, collide)

  var run = OpenRun.new(problem, times), count = 0
  var whole = run.advance(0.0, coast, gaps, collide)
  for until in cuts.sorted().map(cut => F64(cut) / 128.0) + [2.0] {
    loop {
      whole = joined(whole, run.advance(until, coast, gaps, (event, edit balls) => {
        _ = collide(event, edit balls)
        count += 1
        if ((stops >> (count % 16)) & 1) == 1 { :stop } else { :proceed }
      }))

      if whole.ending is not :stopped { break }
    }

    expect whole.events == single.events.filter(event => event.time <= until)
    expect whole.values.size == times.count(time => time <= whole.time)
  }

  expect whole == single
}
