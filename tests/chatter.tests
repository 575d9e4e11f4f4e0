// Changes between frames neither hide a pile-up nor make one.

import ../motion { solve }
import ../solver/events { Event, Reply }
import ../solver/open_run { OpenRun }
import ../solver/problem { Options, Problem }
import ../solver/watch { Trigger }
import ./helpers/models { carry_on, coast, free_fall, position, spring }
import ./helpers/open_runs { change_nothing, solve_with_changes }
import ./helpers/problems { watched }

fn coarse_position(_time: F64, state: [F64], edit values: [F64]) {
  values.fill(5e-5 * ((state[0] / 5e-5).floor() + 0.5))
}

fn stop_dead(_event: Event, edit state: [F64]) -> Reply {
  state[1] = 0.0
  :proceed
}

test "changes don't space out the hits of a part that's pressed into its floor" {
  problem = watched(1.0, [0.01, 0.0], [each<Trigger>(:barrier, :falling, :impact)])
  single = solve(problem, [], free_fall, coarse_position, stop_dead)
  changed =
    solve_with_changes(problem, each(1.0 / 60.0, 1e-3, 2e-4), free_fall, coarse_position, stop_dead)

  expect single.ending is :piled_up(_) and changed.ending is :piled_up(_)
  expect changed.events.size == single.events.size
}

test "changes don't crowd the events of a faint swing that takes many steps" {
  problem = watched(40.0, [0.005, 0.0], [:either])
  single = solve(problem, [], spring, coarse_position, carry_on)
  changed = solve_with_changes(problem, 0.05, spring, coarse_position, carry_on)

  expect single.ending == :finished and single.events.size == 13
  expect changed.ending == :finished and changed.events.size == 13
}

test "a resting part that changes keep pushing into its floor is hit each time" {
  var run = OpenRun.new(watched(10.0, [0.0, 0.0], [each<Trigger>(:barrier, :falling)]), [])
  looks_first = each(false, true)
  for push in 1..=30 {
    time = F64(push) / 4.0
    _ = run.advance(time, coast, position, stop_dead)
    run.change(coast, position, (edit state) => { state[1] = -1.0 })
    if looks_first {
      expect run.advance(time, coast, position, stop_dead).events.is_empty()
      change_nothing(edit run, coast, position)
    }

    latest = run.advance(time + 0.125, coast, position, stop_dead)
    expect latest.ending == :waiting and latest.events.size == 1 and latest.state[0] > -1e-12
    change_nothing(edit run, coast, position)
  }
}

test "a change after a stop doesn't clear the pile-up that it put off" {
  problem = Problem { ..watched(1.0, [0.0, 0.0], [:barrier]), options: Options { max_step: 0.1 } }
  single = solve(problem, [], free_fall, position, stop_dead)
  var run = OpenRun.new(problem, [])
  for _ in single.events {
    latest = run.advance(1.0, free_fall, position, (_, edit state) => {
      state[1] = 0.0
      :stop
    })

    expect latest.ending == :stopped
    change_nothing(edit run, free_fall, position)
  }

  run.change(free_fall, position, (edit state) => { state[0] = 5.0 })
  last = run.advance(1.0, free_fall, position, stop_dead)
  expect last.ending == single.ending and last.time == single.time
}
