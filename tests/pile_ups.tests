import ../motion { Solution, explain_ending, solve }
import ../solver/problem { Options, Problem }
import ../solver/watch { Trigger }
import ./helpers/models { carry_on, standstill }
import ./helpers/problems { watched }

// Runs a timer until t = 3. It's first due at 1, and `gap_after` says how long to wait after so
// many events. The state is that count and the next due time.
fn run_timer(options: Options, gap_after: fn(F64) -> F64) -> Solution {
  solve(
    Problem { ..watched(3.0, [0.0, 1.0], [:rising]), options },
    [],
    standstill,
    (time, state, edit values) => values.fill(time - state[1]),
    (_, edit state) => {
      state[0] += 1.0
      state[1] += gap_after(state[0])
      :proceed
    },
  )
}

test "events whose gaps keep halving end the run at their limit, with an explanation" {
  solution = run_timer(Options {}, count => (-count).exp2())

  expect solution.ending is :piled_up(_) and solution.time.is_near(2.0, 1e-9)
  expect explain_ending(solution.ending, 2.0).starts_with("Events pile up at t = 2: watch 0 ")
}

test "min_event_gap says how close is too close" {
  solution = run_timer(Options { min_event_gap: 0.01 }, count => (-count).exp2())

  // The gap before the eighth event is the first that's under 0.01.
  expect solution.ending is :piled_up(pile_up) and pile_up.gap == F64(-16).exp2()
  expect solution.events.size == 17
}

test "a pile-up is caught before time runs out of floats, however fast its gaps shrink" {
  ratio = each(0.6, 0.5, 0.1, 1e-2, 1e-4)
  options = Options { min_event_gap: if each(true, false) { 0.0 } else { none } }
  solution = run_timer(options, count => ratio.pow(count))

  expect solution.ending is :piled_up(_) and solution.time.is_near(1.0 / (1.0 - ratio), 1e-9)
}

test "brief rattles and quick but steady events aren't pile-ups" {
  rattles = run_timer(Options {}, count => if count.floor_mod(10.0) == 0.0 { 0.3 } else { 1e-11 })
  expect rattles.ending == :finished and rattles.events.size == 70

  steady = run_timer(Options {}, _ => F64(-9).exp2())
  expect steady.ending == :finished and steady.events.size == 1025
}

test "many watches that trip one just after another aren't a pile-up" {
  problem = watched(2.0, [], List.filled(30, :rising))
  solution = solve(problem, [], standstill, (time, _, edit values) => {
    for i, edit value in values { value = time - (1.0 + F64(i) * 1e-12) }
  }, carry_on)

  expect solution.ending == :finished and solution.events.size == 30
}

test "a thermostat with one set point chatters, however its watches are set up" {
  set_point = each(0.0, 20.0, 293.15)
  rate = each(1e-6, 1.0)
  lead = each(0.0, 5.0)
  triggers: List<Trigger> = if each(true, false) { [:either] } else { [:rising, :falling] }
  solution = solve(
    watched(10.0, [set_point - lead * rate, rate], triggers),
    [],
    (_, state, edit rates) => rates.copy_from([state[1], 0.0]),
    (_, state, edit values) => {
      for i, edit value in values { value = F64(1 + 2 * i) * (state[0] - set_point) }
    },
    (event, edit state) => {
      state[1] = if event.direction is :rising { -2.0 * rate } else { rate }
      :proceed
    },
  )

  expect solution.ending is :piled_up(_) and solution.time.is_near(lead, 1e-3)
}

test "a thermostat whose one watch depends on its mode chatters only without a dead band" {
  band = each(0.0, 1.0)
  solution = solve(
    watched(2.0, [19.0, 1.0], [each(Trigger.falling, :either)]),
    [],
    (_, state, edit rates) => rates.copy_from([20.0 + 10.0 * state[1] - state[0], 0.0]),
    (_, state, edit values) => values.fill(band + state[1] * (20.0 - state[0])),
    (_, edit state) => {
      state[1] = -state[1]
      :proceed
    },
  )

  if band == 0.0 {
    expect solution.ending is :piled_up(_) and solution.time.is_near(F64(1.1).ln(), 1e-7)
  } else {
    expect solution.ending == :finished and solution.events.size == 9
  }
}
