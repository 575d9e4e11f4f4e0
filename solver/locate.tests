// Finds where a function reaches zero from below, between 0 and 4. Returns the bracket, and how
// many samples that took.
fn find_rise(f: fn(F64) -> F64) -> (Bracket, Int) {
  wide = Bracket {
    before: Sample { time: 0.0, values: [f(0.0)] },
    after: Sample { time: 4.0, values: [f(4.0)] },
  }

  var count = 0
  bracket = narrow(
    wide,
    time => {
      count += 1
      [f(time)]
    },
    sample => sample.values[0] >= 0.0,
    ends => ends.before.values[0] / (ends.before.values[0] - ends.after.values[0]),
  )

  expect bracket.before.values[0] < 0.0 and bracket.after.values[0] >= 0.0
  (bracket, count)
}

test "a timer is located exactly, in a few samples" (ticks: u16) {
  due = F64(Int(ticks) + 1) / 17000.0
  (bracket, count) = find_rise(time => time - due)
  expect bracket.after.time == due and count <= 10
}

test "a curve is located to neighboring floats, far faster than by bisection" {
  (bracket, count) = find_rise(time => time.exp() - 3.0)
  expect bracket.before.time.nextafter(4.0) == bracket.after.time and count <= 20
}

test "a leap, a flat spot and a coarsely rounded value are all located" {
  (leap, _) = find_rise(time => if time < 1.3 { -1e-9 } else { 1e9 })
  (flat, _) = find_rise(time => (time - 1.3).powi(9))
  (coarse, _) = find_rise(time => (1e6 + time) - (1e6 + 1.3))

  expect leap.after.time == 1.3 and flat.after.time == 1.3
  expect coarse.after.time.is_near(1.3, 2e-10)
}

test "a crossing just after 0 isn't chased through the tiny floats" {
  (bracket, count) = find_rise(time => if time > 0.0 { 1.0 } else { -1.0 })
  expect 0.0 < bracket.after.time < 1e-30 and count <= 140
}
