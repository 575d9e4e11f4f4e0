// Watches that close on zero and then draw away.

import ../motion { Solution, solve }
import ../solver/watch { Trigger }
import ./helpers/expectations { expect_event_times }
import ./helpers/models { carry_on, coast }
import ./helpers/problems { watched }

// Slides a puck from x = 0 at speed 1, and only logs the events of a watch of its x.
fn slide(end: F64, trigger: Trigger, watch: fn(F64) -> F64) -> Solution {
  solution = solve(watched(end, [0.0, 1.0], [trigger]), [], coast, (_, state, edit values) => {
    values.fill(watch(state[0]))
  }, carry_on)

  expect solution.ending == :finished
  solution
}

test "a puck hits a round post" {
  expect_event_times(slide(20.0, :falling, x => (x - 10.0).hypot(0.0) - 0.1), [9.9], 1e-9)
  expect_event_times(slide(20.0, :rising, x => 0.1 - (x - 10.0).abs()), [9.9], 1e-9)
  expect_event_times(slide(2000.0, :falling, x => (x - 1000.0).abs() - 0.001), [999.999], 1e-9)
}

test "a puck that clips a post goes in and comes out" {
  solution = slide(20.0, :either, x => (x - 10.0).hypot(0.06) - 0.1)

  expect_event_times(solution, [9.92, 10.08], 1e-9)
  expect solution.events.map(event => event.direction) == [:falling, :rising]
}

test "a puck that misses a post has no event" {
  offset = each(0.11, 0.1 + 1e-12)
  expect slide(20.0, :either, x => (x - 10.0).hypot(offset) - 0.1).events.is_empty()
}

test "a watch that levels off just after its dip still has its event" {
  center = 1.0 + 149.0 / 255.0
  solution = slide(5.0, :falling, x => Gauge.capped.read(x - center, 0.0, 1e-3))
  expect_event_times(solution, [center - 1e-3], 1e-12)
}

// Ways to say how near a post is. Each is negative just within its radius.
type Gauge = distance | squared | root | leveling | rippled | lopsided(Bool) | capped

// The puck is `ahead` past the post's center, and passes `aside` from it.
fn Gauge.read(self, ahead: F64, aside: F64, radius: F64) -> F64 {
  distance = ahead.hypot(aside)
  gap = distance - radius
  match self {
    :distance => gap
    :squared => distance * distance - radius * radius
    :root => distance.sqrt() - radius.sqrt()
    :leveling => gap.atan()
    :rippled => gap * (2.0 + (5.0 * ahead).sin())
    :lopsided(is_steep_first) => if (ahead < 0.0) == is_steep_first { 1e3 * gap } else { gap }
    :capped => if ahead < 0.0 { gap } else { min(1e3 * gap, 0.02) }
  }
}

type Digits = Int where 2 <= it <= 9
type Eighths = Int where 0 <= it <= 12

// A post between x = 1 and 2. The puck misses it if it's more than eight eighths of a radius aside.
data Post { place: u8, digits: Digits, aside: Eighths } where aside != 8

// What else happens near the post.
type Company = nothing | event_before | event_inside | end_after

test "every post that's hit has its events, and no other does" (
  post: Post,
  gauge: Gauge,
  is_negated: Bool,
  company: Company,
) {
  trigger = each(Trigger.rising, :falling, :either, :impact)
  center = 1.0 + F64(post.place) / 255.0
  radius = F64(10).powi(-post.digits)
  aside = radius * F64(post.aside) / 8.0
  due = match company {
    :event_before => center - 1.01 * radius
    :event_inside => center
    :nothing | :end_after => 9.0
  }

  end = if company is :end_after { center + 1.01 * radius } else { 5.0 }
  sign = if is_negated { -1.0 } else { 1.0 }
  problem = watched(end, [0.0, 1.0], [trigger, :rising])
  solution = solve(problem, [], coast, (time, state, edit values) => {
    values.copy_from([sign * gauge.read(state[0] - center, aside, radius), time - due])
  }, carry_on)

  var times = List<F64>()
  if aside < radius {
    half_chord = (radius * radius - aside * aside).sqrt()
    (way_in, way_out): (Trigger, Trigger) = if is_negated {
      (:rising, :falling)
    } else {
      (:falling, :rising)
    }

    if trigger != way_out { times.push(center - half_chord) }
    if trigger != way_in { times.push(center + half_chord) }
  }

  expect solution.ending == :finished
  events = solution.events.filter(event => event.watch == 0)
  expect_event_times(Solution { ..solution, events }, times, 1e-12)
}

// Slides a puck past a post, as `slide` does, but stops it at its first event.
fn slide_to_barrier(watch: fn(F64) -> F64) -> Solution {
  solve(
    watched(5.0, [0.0, 1.0], [:barrier]),
    [],
    coast,
    (_, state, edit values) => { values.fill(watch(state[0])) },
    (_, edit _state) => :stop,
  )
}

test "a barrier's dips are found at whatever depth it was left" (post: Post, gauge: Gauge) {
  depth = each(0.0, 2.0, 100.0)
  center = 1.0 + F64(post.place) / 255.0
  radius = F64(10).powi(-post.digits)
  aside = radius * F64(post.aside) / 8.0

  // It starts at that depth, and comes a little way out before it meets the post.
  solution = slide_to_barrier(x => min(x, gauge.read(x - center, aside, radius) / 200.0) - depth)

  rounding = 100.0 * F64.epsilon() * (1.0 + depth)
  if aside >= radius {
    expect solution.events.is_empty()
  } else if gauge.read(0.0, aside, radius) / 200.0 < -rounding {
    ahead = solution.state[0] - center
    expect solution.events.size == 1 and ahead < 0.0

    // A steep watch is rounded by more, so this allows for the time's rounding too.
    expect gauge.read(ahead, aside, radius) / 200.0 < rounding
    expect gauge.read(ahead - 1e-13, aside, radius) / 200.0 > -rounding
  }
}

test "a barrier that comes out only briefly is hit as it gets back to zero" {
  width = each(0.1, 1e-4, 1e-9)
  expect_event_times(slide_to_barrier(x => width - (x - 3.0).abs()), [3.0 + width], 1e-12)
}

test "a barrier that swings far inside is hit when it first goes lower than it began" {
  // Only its seventh trough, near x = 0.44, is that low.
  solution = slide_to_barrier(x => {
    1.0 - (100.0 * x).cos() + x * ((x - 0.44).powi(2) - 1e-3) - 1000.0
  })

  expect_event_times(solution, [0.44], 1e-3)
}
